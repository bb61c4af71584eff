import ./exhaustive
import ./model { expect_sound }
import ./random_rows { Mix, random_row }
import ./samples { idle, limits_of, rack_of, timed_out }

// The racks have servers of 0.6 to 3 A, and are beside one that's uneven and whose search failed.
fn lopsided_row(edit rng: random.Rng, racks: Int, servers: Int) -> List<Searched> {
  mix = Mix { step: 100, least: 6, most: 30, off: 8, fixed: 5 }
  random_row(edit rng, racks, servers, mix) + [timed_out("{racks}A 1B")]
}

test "whatever is found, however hastily, is allowed and meets the limits" (seed: u64) {
  var rng = random.new(seed)
  (racks, servers) = (rng.between(1, 6), rng.between(1, 8))
  searches = lopsided_row(edit rng, racks, servers)
  total = searches.sum(search => search.rack.servers.sum(server => server.draw.units))
  breaker = limits_of(total / 3 + rng.below(2000), rng.below(3000))

  if best_changes(searches, breaker, tries_per_stage: 3) is some(changes) {
    _ = expect_sound(searches, changes, breaker)
  }
}

test "a row that's small enough to try in full gets as good a plan" {
  var rng = random.new(u64(each(0..20)))
  searches = lopsided_row(edit rng, 3, 4)
  breaker = Limits { rating: 100, balance: 0.5 }
  found = best_changes(searches, breaker, tries_per_stage: 300)
  best = exhaustive.best_changes(searches, breaker)
  expect found.map(changes => expect_sound(searches, changes, breaker))
    == best.map(changes => expect_sound(searches, changes, breaker))
}

test "a row with nothing worth moving gets no plan" {
  expect best_changes([idle(rack_of("1A! 0A 0B"))], Limits { rating: 1, balance: 0 }) is none
}
