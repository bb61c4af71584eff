import ./exhaustive
import ./row { Rack, Server }
import ./samples { idle, limits_of, peak, rack_of, reading, spread, timed_out, totals }

// A row of racks whose searches propose no moves. A fifth of the servers are fixed, and some are
// off.
fn random_row(edit rng: random.Rng, racks: Size, servers: Size) -> List<Searched> {
  var searches = List<Searched>()
  for _ in 0..racks {
    var rack = Rack { name: "r", servers: [] }
    for at in 0..servers {
      draw = reading(if rng.below(8) == 0 { 0 } else { 100 * rng.between(6, 30) })
      phase = Phase.all[rng.below(3)]
      rack.servers.push(Server { name: "s{at}", draw, phase, is_fixed: rng.below(5) == 0 })
    }

    searches.push(idle(rack))
  }

  searches + [timed_out("{racks}A 1B")]
}

// Checks that the changes are allowed and meet the limits, and returns their moves and their
// spread.
fn judge(searches: [Searched], changes: [Change], breaker: Limits) -> (Int, Int) {
  var loads = [0; 3], moves = 0
  for rack, search in searches {
    var wiring = search.rack.wiring()
    for change in changes.filter(each => each.rack == rack) {
      server = search.rack.servers[change.server]
      expect not server.is_fixed and search.outcome is not :timed_out and server.draw > 0
      wiring[change.server] = change.to
    }

    after = totals(search.rack, wiring)
    expect peak(after) <= peak(totals(search.rack, search.rack.wiring()))
    for at, load in after { loads[at] += load }
    moves += samples.move_count(search.rack, wiring)
  }

  expect moves == changes.size
  expect peak(loads) <= breaker.rating.units and spread(loads) <= breaker.balance.units
  (moves, spread(loads))
}

test "whatever is found, however hastily, is allowed and meets the limits" (seed: u64) {
  var rng = random.new(seed)
  (racks, servers) = (rng.between(1, 6), rng.between(1, 8))
  searches = random_row(edit rng, racks, servers)
  total = searches.sum(search => search.rack.servers.sum(server => server.draw.units))
  breaker = limits_of(total / 3 + rng.below(2000), rng.below(3000))

  if best_changes(searches, breaker, tries_per_stage: 3) is some(changes) {
    _ = judge(searches, changes, breaker)
  }
}

test "a row that's small enough to try in full gets as good a plan" {
  var rng = random.new(u64(each(0..20)))
  searches = random_row(edit rng, 3, 4)
  breaker = Limits { rating: 100, balance: 0.5 }
  found = best_changes(searches, breaker, tries_per_stage: 300)
  best = exhaustive.best_changes(searches, breaker)
  expect found.map(changes => judge(searches, changes, breaker))
    == best.map(changes => judge(searches, changes, breaker))
}

test "a row with nothing worth moving gets no plan" {
  expect best_changes([idle(rack_of("1A! 0A 0B"))], Limits { rating: 1, balance: 0 }) is none
}
