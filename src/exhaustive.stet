// Tries every allowed wiring of a small row. It counts in whole milliamps, and not in the searches'
// floats, so that it can be proved to miss none.
import ./limits { Limits }
import ./rewiring { Change }
import ./row { Phase, Rack, Server }
import ./searched { Searched }

data Sums { a: Int = 0, b: Int = 0, c: Int = 0 }

// One way to wire some of the servers. `phases` has a phase for each of them that may move.
data Way { sums: Sums = Sums {}, moves: Int = 0, phases: List<Phase> = [] }

// One of the ways puts just these loads on the phases.
spec fn reaches(ways: [Way], a: Int, b: Int, c: Int) -> Bool {
  any way in ways { way.sums.a == a and way.sums.b == b and way.sums.c == c }
}

// Of the allowed wirings that meet the limits, this leads to the one with the fewest moves, and
// then the smallest spread.
pub fn best_changes(searches: [Searched], breaker: Limits) -> List<Change>? {
  claim if result is none { breaker.are_out_of_reach(searches) }

  fitting = row_ways(searches).filter(way => {
    way.sums.heaviest() <= breaker.rating.units and way.sums.spread() <= breaker.balance.units
  })

  best = try fitting.min_by(way => (way.moves, way.sums.spread()))
  rewiring.changes_to(rewiring.movable(searches), best.phases)
}

// What has no choice is added up apart, here and in a rack, so that it costs next to nothing.
fn row_ways(searches: [Searched]) -> List<Way> {
  claim every after: List<Rack> {
    if searched.all_allow(searches, after) {
      reaches(
        result,
        limits.carried(after, :a),
        limits.carried(after, :b),
        limits.carried(after, :c),
      )
    }
  }

  var ways: List<Way> = [Way {}], settled = Sums {}
  for at, search in searches {
    invariant every after: List<Rack> {
      if searched.all_allow(searches, after) {
        reaches(
          ways,
          limits.carried(after[..at], :a) - settled.a,
          limits.carried(after[..at], :b) - settled.b,
          limits.carried(after[..at], :c) - settled.c,
        )
      }
    }

    choices = rack_ways(search)
    if choices is [only] and only.phases.is_empty() {
      settled = settled.plus(only.sums)
    } else {
      ways = pairs(ways, choices)
    }
  }

  pairs(ways, [Way { sums: settled }])
}

fn rack_ways(search: Searched) -> List<Way> {
  claim every after: Rack {
    if search.allows(after) {
      reaches(
        result,
        row.milliamps_on(after, :a),
        row.milliamps_on(after, :b),
        row.milliamps_on(after, :c),
      )
    }
  }

  var ways: List<Way> = [Way {}], settled = Sums {}
  for at, server in search.rack.servers {
    invariant every after: Rack {
      if search.allows(after) {
        reaches(
          ways,
          drawn(after.servers[..at], :a) - settled.a,
          drawn(after.servers[..at], :b) - settled.b,
          drawn(after.servers[..at], :c) - settled.c,
        )
      }
    }

    if search.may_move(server) {
      ways = pairs(ways, Phase.all.map(phase => way_for(server, phase)))
    } else {
      settled = settled.plus(way_for(server, server.phase).sums)
    }
  }

  peak = search.rack.peak().units
  pairs(ways, [Way { sums: settled }]).filter(way => way.sums.heaviest() <= peak)
}

spec fn drawn(servers: [Server], phase: Phase) -> Int {
  servers.sum(server => if server.phase == phase { server.draw.units } else { 0 })
}

fn way_for(server: Server, phase: Phase) -> Way {
  sums = match phase {
    :a => Sums { a: server.draw.units }
    :b => Sums { b: server.draw.units }
    :c => Sums { c: server.draw.units }
  }

  Way { sums, moves: Int(phase != server.phase), phases: [phase] }
}

// Each way to wire some servers, with each way to wire those that come next.
fn pairs(firsts: [Way], seconds: [Way]) -> List<Way> {
  claim every first in firsts {
    every second in seconds {
      reaches(
        result,
        first.sums.a + second.sums.a,
        first.sums.b + second.sums.b,
        first.sums.c + second.sums.c,
      )
    }
  }

  firsts.flat_map(first => seconds.map(second => Way {
    sums: first.sums.plus(second.sums),
    moves: first.moves + second.moves,
    phases: first.phases + second.phases,
  }))
}

fn Sums.plus(self, other: Sums) -> Sums {
  Sums { a: @a + other.a, b: @b + other.b, c: @c + other.c }
}

fn Sums.heaviest(self) -> Int { max(@a, max(@b, @c)) }
fn Sums.spread(self) -> Int { @heaviest() - min(@a, min(@b, @c)) }
