import ./exhaustive
import ./model { expect_sound }
import ./row { Rack, Server }
import ./samples { idle, limits_of, rack_of, reading, timed_out }

// A row of racks whose searches propose no moves. A fifth of the servers are fixed, and some are
// off.
fn random_row(edit rng: random.Rng, racks: Size, servers: Size) -> List<Searched> {
  var searches = List<Searched>()
  for _ in 0..racks {
    var rack = Rack { name: "r", servers: [] }
    for at in 0..servers {
      draw = reading(if rng.below(8) == 0 { 0 } else { 100 * rng.between(6, 30) })
      phase = Phase.all[rng.below(3)]
      rack.servers.push(Server { name: "s{at}", draw, phase, is_fixed: rng.below(5) == 0 })
    }

    searches.push(idle(rack))
  }

  searches + [timed_out("{racks}A 1B")]
}

test "whatever is found, however hastily, is allowed and meets the limits" (seed: u64) {
  var rng = random.new(seed)
  (racks, servers) = (rng.between(1, 6), rng.between(1, 8))
  searches = random_row(edit rng, racks, servers)
  total = searches.sum(search => search.rack.servers.sum(server => server.draw.units))
  breaker = limits_of(total / 3 + rng.below(2000), rng.below(3000))

  if best_changes(searches, breaker, tries_per_stage: 3) is some(changes) {
    _ = expect_sound(searches, changes, breaker)
  }
}

test "a row that's small enough to try in full gets as good a plan" {
  var rng = random.new(u64(each(0..20)))
  searches = random_row(edit rng, 3, 4)
  breaker = Limits { rating: 100, balance: 0.5 }
  found = best_changes(searches, breaker, tries_per_stage: 300)
  best = exhaustive.best_changes(searches, breaker)
  expect found.map(changes => expect_sound(searches, changes, breaker))
    == best.map(changes => expect_sound(searches, changes, breaker))
}

test "a row with nothing worth moving gets no plan" {
  expect best_changes([idle(rack_of("1A! 0A 0B"))], Limits { rating: 1, balance: 0 }) is none
}
