// The steps of a work order.
import ./row { Phase, Rack, Reading }

// A server's change of phase. `rack` and `server` are positions, in the row and in that rack.
pub data Change { rack: Size, server: Size, draw: Reading, from: Phase, to: Phase }

// A change takes one move, or else an unplug and a later plug.
pub table Action | takes_off: Bool | puts_on: Bool {
  move           | true            | true
  unplug         | true            | false
  plug           | false           | true
}

pub data Step { action: Action, change: Change }

// The changes that turn the one row into the other, rack by rack.
pub fn changes_between(before: [Rack], after: [Rack]) -> List<Change> {
  var changes = List<Change>()
  for rack, each in before {
    for at, server in each.servers {
      to = after[rack].servers[at].phase
      if to == server.phase { continue }
      changes.push(Change { rack, server: at, draw: server.draw, from: server.phase, to })
    }
  }

  changes
}
