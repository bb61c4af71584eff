import random
import ./exhaustive
import ./jobs { loads_of }
import ./row { Rack, Server }
import ./samples { idle, limits_of, peak, rack_of, reading, spread }

// Some servers are fixed, some draw nothing, and some searches fail.
fn random_row(edit rng: random.Rng, racks: Int, servers: Int) -> List<Searched> {
  step = rng.choice([1, 137, 1_000_000]) else panic("there are scales")
  var searches = List<Searched>()
  for _ in 0..racks {
    rack = Rack {
      name: "r",
      servers: List.filled_by(servers, at => Server {
        name: "s{at}",
        draw: reading(rng.below(12) * step),
        phase: Phase.all[rng.below(3)],
        is_fixed: rng.below(6) == 0,
      }),
    }

    searches.push(idle(rack, :exited(Int(rng.below(8) == 0))))
  }

  searches
}

fn random_limits(edit rng: random.Rng, searches: [Searched]) -> Limits {
  total = loads_of(searches.map(search => search.rack)).sum()
  limits_of(total / 3 + rng.below(total / 4 + 1), rng.below(total / 4 + 1))
}

// Checks that the changes are allowed and meet the limits.
fn expect_sound(searches: [Searched], changes: [Change], breaker: Limits) {
  var racks = searches.map(search => search.rack)
  for change in changes {
    edit server = racks[change.rack].servers[change.server]
    expect searches[change.rack].outcome is :proposed(_) and not server.is_fixed
    expect change.from == server.phase and change.to != server.phase and change.draw == server.draw
    server.phase = change.to
  }

  for at, search in searches {
    expect peak(loads_of([racks[at]])) <= peak(loads_of([search.rack]))
  }

  expect peak(loads_of(racks)) <= breaker.rating.units
  expect spread(loads_of(racks)) <= breaker.balance.units
}

test "a row with few loads to keep gets the fewest moves, and none only if none fit" (seed: u64) {
  var rng = random.new(seed)
  (racks, servers) = each((1, 7), (2, 4), (4, 2))
  searches = random_row(edit rng, racks, servers)
  breaker = random_limits(edit rng, searches)
  if breaker.are_met_by(searches.map(search => search.rack)) { return }

  best = exhaustive.best_changes(searches, breaker) else {
    expect best_changes(searches, breaker) is none
    return
  }

  fewest = best.size
  changes = best_changes(searches, breaker, max_moves: each(fewest, 99)) else panic("some fit")
  expect changes.size == fewest
  expect_sound(searches, changes, breaker)
  expect best_changes(searches, breaker, max_moves: fewest - 1) is none
}

test "whatever is found, however hastily, is allowed and meets the limits" (seed: u64) {
  var rng = random.new(seed)
  (racks, servers) = (rng.between(1, 6), rng.between(1, 12))
  searches = random_row(edit rng, racks, servers)
  breaker = random_limits(edit rng, searches)
  if best_changes(searches, breaker, budget: each(0, 300, 5000)) is some(changes) {
    expect_sound(searches, changes, breaker)
  }
}

test "a row with nothing worth moving gets no plan" {
  expect best_changes([idle(rack_of("1A! 0A 0B"))], Limits { rating: 1, balance: 0 }) is none
}
