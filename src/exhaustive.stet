// Tries every allowed wiring of a small row. It counts in exact amps, and not in the other
// searches' floats, so that it can be proved to miss none.
import ./limits { Limits }
import ./rewiring { Change }
import ./row { Phase, Rack, Server, Totals }
import ./searched { Searched }

// One way to wire some of the servers. `phases` has a phase for each of them that may move.
data Way { totals: Totals = Totals {}, moves: Int = 0, phases: List<Phase> = [] }

// One of the ways puts just these loads on the phases.
spec fn reaches(ways: [Way], a: Int, b: Int, c: Int) -> Bool {
  any way in ways {
    way.totals.a.units == a and way.totals.b.units == b and way.totals.c.units == c
  }
}

// Of the allowed wirings that meet the limits, this leads to the one with the fewest moves, and
// then the smallest spread.
pub fn best_changes(searches: [Searched], breaker: Limits) -> List<Change>? {
  claim if result is none { breaker.are_out_of_reach(searches) }

  fitting = row_ways(searches).filter(way => breaker.admit(way.totals))
  best = try fitting.min_by(way => (way.moves, way.totals.spread()))
  rewiring.changes_to(rewiring.movable(searches), best.phases)
}

// What has no choice is added up apart, here and in a rack, so that it costs next to nothing.
fn row_ways(searches: [Searched]) -> List<Way> {
  claim every after: List<Rack> {
    if searched.all_allow(searches, after) {
      reaches(
        result,
        limits.carried(after, :a),
        limits.carried(after, :b),
        limits.carried(after, :c),
      )
    }
  }

  var ways: List<Way> = [Way {}], settled = Totals {}
  for at, search in searches {
    invariant every after: List<Rack> {
      if searched.all_allow(searches, after) {
        reaches(
          ways,
          limits.carried(after[..at], :a) - settled.a.units,
          limits.carried(after[..at], :b) - settled.b.units,
          limits.carried(after[..at], :c) - settled.c.units,
        )
      }
    }

    choices = rack_ways(search)
    if choices is [only] and only.phases.is_empty() {
      settled = settled.plus(only.totals)
    } else {
      ways = pairs(ways, choices)
    }
  }

  pairs(ways, [Way { totals: settled }])
}

fn rack_ways(search: Searched) -> List<Way> {
  claim every after: Rack {
    if search.allows(after) {
      reaches(
        result,
        row.milliamps_on(after, :a),
        row.milliamps_on(after, :b),
        row.milliamps_on(after, :c),
      )
    }
  }

  var ways: List<Way> = [Way {}], settled = Totals {}
  for at, server in search.rack.servers {
    invariant every after: Rack {
      if search.allows(after) {
        reaches(
          ways,
          drawn(after.servers[..at], :a) - settled.a.units,
          drawn(after.servers[..at], :b) - settled.b.units,
          drawn(after.servers[..at], :c) - settled.c.units,
        )
      }
    }

    if search.may_move(server) {
      ways = pairs(ways, Phase.all.map(phase => way_for(server, phase)))
    } else {
      settled = settled.plus(way_for(server, server.phase).totals)
    }
  }

  peak = search.rack.peak()
  pairs(ways, [Way { totals: settled }]).filter(way => way.totals.heaviest() <= peak)
}

spec fn drawn(servers: [Server], phase: Phase) -> Int {
  servers.sum(server => if server.phase == phase { server.draw.units } else { 0 })
}

fn way_for(server: Server, phase: Phase) -> Way {
  var totals = Totals {}
  totals.add(phase, server.draw)
  Way { totals, moves: Int(phase != server.phase), phases: [phase] }
}

// Each way to wire some servers, with each way to wire those that come next.
fn pairs(firsts: [Way], seconds: [Way]) -> List<Way> {
  claim every first in firsts {
    every second in seconds {
      reaches(
        result,
        first.totals.a.units + second.totals.a.units,
        first.totals.b.units + second.totals.b.units,
        first.totals.c.units + second.totals.c.units,
      )
    }
  }

  firsts.flat_map(first => seconds.map(second => Way {
    totals: first.totals.plus(second.totals),
    moves: first.moves + second.moves,
    phases: first.phases + second.phases,
  }))
}
