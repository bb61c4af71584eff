// The moves that take a rack from one wiring to another, as the electrician reads them.
import ./row { Phase, Rack, Reading, Server }

// `server` is the name as it's printed, since that's all that the electrician has to go by.
pub data Move { server: Text, draw: Reading, from: Phase, to: Phase }

// Where a server ends up once the electrician has worked down the list.
spec fn phase_after(server: Server, moves: [Move]) -> Phase {
  last = moves.last() else return server.phase
  if last.server == row.printed(server.name) {
    last.to
  } else {
    phase_after(server, moves[..moves.size - 1])
  }
}

// The move is for a server that may move, has that draw, and is on the phase that it's to leave.
spec fn is_sound(move: Move, rack: Rack) -> Bool {
  move.from != move.to and any server in rack.servers {
    row.printed(server.name) == move.server
      and not server.is_fixed
      and server.draw == move.draw
      and server.phase == move.from
  }
}

// Each move is sound, no server has two, and making them turns the one rack into the other.
pub spec fn lead(moves: [Move], before: Rack, after: Rack) -> Bool {
  (every move in moves { is_sound(move, before) })
    and (every at, move in moves {
      every earlier in 0..at { moves[earlier].server != move.server }
    })
    and row.keeps_servers(before, after)
    and every at, server in before.servers { phase_after(server, moves) == after.servers[at].phase }
}

pub fn between(before: Rack, after: Rack) -> List<Move> {
  require after.servers.size == before.servers.size
  claim if row.has_distinct_servers(before) and row.keeps_servers(before, after) {
    lead(result, before, after)
  }

  claim if after == before { result.is_empty() }

  var moves = List<Move>()
  for at, server in before.servers {
    spec is_valid = row.has_distinct_servers(before) and row.keeps_servers(before, after)

    invariant if is_valid {
      every move in moves {
        every later in at..before.servers.size {
          row.printed(before.servers[later].name) != move.server
        }
      }
    }

    invariant if is_valid {
      every other, each in before.servers {
        phase_after(each, moves) == if other < at { after.servers[other].phase } else { each.phase }
      }
    }

    to = after.servers[at].phase
    if to == server.phase { continue }
    moves.push(Move { server: row.printed(server.name), draw: server.draw, from: server.phase, to })
  }

  moves
}

pub spec fn line_for(move: Move) -> [u8] {
  "  move ".bytes
    + move.server.bytes
    + " (".bytes
    + fixed_point_text(move.draw.units, 3)
    + " A) from phase ".bytes
    + [letter(move.from)]
    + " to ".bytes
    + [letter(move.to)]
    + ['\n']
}

spec fn letter(phase: Phase) -> u8 {
  match phase {
    :a => 'A'
    :b => 'B'
    :c => 'C'
  }
}

pub fn Move.line(self) -> Text {
  claim result.bytes == line_for(self)

  "  move {@server} ({@draw} A) from phase {@from.label} to {@to.label}\n"
}

// A line can be read in only one way, even if the server's name looks like the rest of a line.
pub proof fn line_is_unambiguous(one: Move, other: Move) {
  require line_for(one) == line_for(other)
  claim one.server == other.server and one.from == other.from and one.to == other.to
}
