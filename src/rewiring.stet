// What the searches over a whole row share. Each looks for an allowed wiring that meets the limits,
// and answers with the changes that lead to it. last_resort.stet and fewest.stet say which runs
// when.
import ./load { Load }
import ./row { Phase, Rack, Reading, Wiring }
import ./searched { Searched }

// A row is small, and is searched in full, if no more of its servers than this may move.
pub const max_exact = 12

// A server that may move, and the phase that it's on before the work. `rack` and `server` are
// positions, in the row and in that rack.
pub data Movable { rack: Size, server: Size, draw: Reading, home: Phase }

// A server's change of phase.
pub data Change { rack: Size, server: Size, draw: Reading, from: Phase, to: Phase }

pub fn Movable.change_to(self, to: Phase) -> Change {
  Change { rack: @rack, server: @server, draw: @draw, from: @home, to }
}

// The change that takes this one back.
pub fn Change.reversed(self) -> Change { Change { ..self, from: @to, to: @from } }

// What the change adds to its rack's load, and to the row's.
pub fn Change.effect(self) -> Load { Load.on(@to, @draw) - Load.on(@from, @draw) }

// Every server that may move, in the row's order.
pub fn movable(searches: [Searched]) -> List<Movable> {
  var servers = List<Movable>()
  for rack, search in searches {
    for at, server in search.rack.servers {
      if not search.may_move(server) { continue }
      servers.push(Movable { rack, server: at, draw: server.draw, home: server.phase })
    }
  }

  servers
}

// The largest draw comes first. Moving a server that draws nothing could only waste an outage.
pub fn worth_moving(searches: [Searched]) -> List<Movable> {
  var servers = movable(searches)
  servers.retain(server => server.draw > 0)
  servers.sort_by_int(server => -server.draw.units)
  servers
}

// The changes that put each of the servers on the phase at its position.
pub fn changes_to(servers: [Movable], phases: [Phase]) -> List<Change> {
  require phases.size == servers.size

  List
    .filled_by(servers.size, at => servers[at].change_to(phases[at]))
    .filter(change => change.to != change.from)
}

// The changes that turn the one row into the other, rack by rack.
pub fn changes_between(before: [Rack], after: [Rack]) -> List<Change> {
  var changes = List<Change>()
  for rack, each in before {
    for at, server in each.servers {
      to = after[rack].servers[at].phase
      if to == server.phase { continue }
      changes.push(Change { rack, server: at, draw: server.draw, from: server.phase, to })
    }
  }

  changes
}

// The row once the changes are made. The searches aren't proved, so this checks that it's allowed.
pub fn racks_after(searches: [Searched], changes: [Change]) -> List<Rack> {
  claim searched.all_allow(searches, result)

  var wirings = searches.map(search => search.rack.wiring())
  for change in changes { wirings[change.rack][change.server] = change.to }
  List.filled_by(searches.size, at => rewire(searches[at], wirings[at]))
}

fn rewire(search: Searched, wiring: Wiring) -> Rack {
  claim search.allows(result)

  var rack = copy search.rack
  for at, server in search.rack.servers {
    if search.may_move(server) { rack.servers[at].phase = wiring[at] }
  }

  if rack.peak() > search.rack.peak() { panic("the plan overloads a rack") }
  rack
}
