import random
import ./exhaustive
import ./model { expect_sound, loads_of }
import ./random_rows { Mix, random_row }
import ./samples { idle, limits_of, rack_of }

// There are few draws, on one of several scales.
fn random_mix(edit rng: random.Rng) -> Mix {
  step = rng.choice([1, 137, 1_000_000]) else panic("there are scales")
  Mix { step, most: 11, fixed: 6, failed: 8, failure: :exited(1) }
}

fn random_limits(edit rng: random.Rng, searches: [Searched]) -> Limits {
  total = loads_of(searches.map(search => search.rack)).sum()
  limits_of(total / 3 + rng.below(total / 4 + 1), rng.below(total / 4 + 1))
}

test "a row with few loads to keep gets the fewest moves, and none only if none fit" (seed: u64) {
  var rng = random.new(seed)
  (racks, servers) = each((1, 7), (2, 4), (4, 2))
  mix = random_mix(edit rng)
  searches = random_row(edit rng, racks, servers, mix)
  breaker = random_limits(edit rng, searches)
  if breaker.are_met_by(searches.map(search => search.rack)) { return }

  best = exhaustive.best_changes(searches, breaker) else {
    expect best_changes(searches, breaker) is none
    return
  }

  fewest = best.size
  changes = best_changes(searches, breaker, max_moves: each(fewest, 99)) else panic("some fit")
  expect changes.size == fewest
  _ = expect_sound(searches, changes, breaker)
  expect best_changes(searches, breaker, max_moves: fewest - 1) is none
}

test "whatever is found, however hastily, is allowed and meets the limits" (seed: u64) {
  var rng = random.new(seed)
  (racks, servers) = (rng.between(1, 6), rng.between(1, 12))
  mix = random_mix(edit rng)
  searches = random_row(edit rng, racks, servers, mix)
  breaker = random_limits(edit rng, searches)
  if best_changes(searches, breaker, budget: each(0, 300, 5000)) is some(changes) {
    _ = expect_sound(searches, changes, breaker)
  }
}

test "a row with nothing worth moving gets no plan" {
  expect best_changes([idle(rack_of("1A! 0A 0B"))], Limits { rating: 1, balance: 0 }) is none
}
