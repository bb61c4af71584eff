import random
import ./exhaustive
import ./model { expect_sound, loads_of }
import ./row { Rack, Server }
import ./samples { idle, limits_of, rack_of, reading }

// Some servers are fixed, some draw nothing, and some searches fail.
fn random_row(edit rng: random.Rng, racks: Int, servers: Int) -> List<Searched> {
  step = rng.choice([1, 137, 1_000_000]) else panic("there are scales")
  var searches = List<Searched>()
  for _ in 0..racks {
    rack = Rack {
      name: "r",
      servers: List.filled_by(servers, at => Server {
        name: "s{at}",
        draw: reading(rng.below(12) * step),
        phase: Phase.all[rng.below(3)],
        is_fixed: rng.below(6) == 0,
      }),
    }

    searches.push(idle(rack, :exited(Int(rng.below(8) == 0))))
  }

  searches
}

fn random_limits(edit rng: random.Rng, searches: [Searched]) -> Limits {
  total = loads_of(searches.map(search => search.rack)).sum()
  limits_of(total / 3 + rng.below(total / 4 + 1), rng.below(total / 4 + 1))
}

test "a row with few loads to keep gets the fewest moves, and none only if none fit" (seed: u64) {
  var rng = random.new(seed)
  (racks, servers) = each((1, 7), (2, 4), (4, 2))
  searches = random_row(edit rng, racks, servers)
  breaker = random_limits(edit rng, searches)
  if breaker.are_met_by(searches.map(search => search.rack)) { return }

  best = exhaustive.best_changes(searches, breaker) else {
    expect best_changes(searches, breaker) is none
    return
  }

  fewest = best.size
  changes = best_changes(searches, breaker, max_moves: each(fewest, 99)) else panic("some fit")
  expect changes.size == fewest
  _ = expect_sound(searches, changes, breaker)
  expect best_changes(searches, breaker, max_moves: fewest - 1) is none
}

test "whatever is found, however hastily, is allowed and meets the limits" (seed: u64) {
  var rng = random.new(seed)
  (racks, servers) = (rng.between(1, 6), rng.between(1, 12))
  searches = random_row(edit rng, racks, servers)
  breaker = random_limits(edit rng, searches)
  if best_changes(searches, breaker, budget: each(0, 300, 5000)) is some(changes) {
    _ = expect_sound(searches, changes, breaker)
  }
}

test "a row with nothing worth moving gets no plan" {
  expect best_changes([idle(rack_of("1A! 0A 0B"))], Limits { rating: 1, balance: 0 }) is none
}
