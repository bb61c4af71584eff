// The steps of a work order.
import ./row { Phase, Rack, Reading }
import ./searched { Searched }

// A server's change of phase. `rack` and `server` are positions, in the row and in that rack.
pub data Change { rack: Size, server: Size, draw: Reading, from: Phase, to: Phase }

// A change takes one move, or else an unplug and a later plug.
pub table Action | takes_off: Bool | puts_on: Bool {
  move           | true            | true
  unplug         | true            | false
  plug           | false           | true
}

pub data Step { action: Action, change: Change }

// The step that takes this one back.
pub fn Step.reversed(self) -> Step {
  action: Action = match @action {
    :move => :move
    :unplug => :plug
    :plug => :unplug
  }

  Step { action, change: Change { ..@change, from: @change.to, to: @change.from } }
}

// The changes that turn the one row into the other, rack by rack.
pub fn changes_between(before: [Rack], after: [Rack]) -> List<Change> {
  var changes = List<Change>()
  for rack, each in before {
    for at, server in each.servers {
      to = after[rack].servers[at].phase
      if to == server.phase { continue }
      changes.push(Change { rack, server: at, draw: server.draw, from: server.phase, to })
    }
  }

  changes
}

// A phase for each server that may move, in the row's order, once the changes are made.
pub fn phases_after(searches: [Searched], changes: [Change]) -> List<Phase> {
  var servers = searches.map(search => search.rack.servers)
  for change in changes { servers[change.rack][change.server].phase = change.to }

  var phases = List<Phase>()
  for at, search in searches {
    phases.extend(servers[at].filter(server => search.may_move(server)).map(server => server.phase))
  }

  phases
}

// A server that may move, and the phase that it's on before the work.
pub data Movable { rack: Size, server: Size, draw: Reading, home: Phase }

pub fn Movable.change_to(self, to: Phase) -> Change {
  Change { rack: @rack, server: @server, draw: @draw, from: @home, to }
}

// The largest draw comes first. Moving a server that draws nothing could only waste an outage.
pub fn worth_moving(searches: [Searched]) -> List<Movable> {
  var servers = List<Movable>()
  for rack, search in searches {
    for at, server in search.rack.servers {
      if not search.may_move(server) or server.draw == 0 { continue }
      servers.push(Movable { rack, server: at, draw: server.draw, home: server.phase })
    }
  }

  servers.sort_by_int(server => -server.draw.units)
  servers
}
