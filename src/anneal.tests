import ./exhaustive
import ./protocol
import ./row { Amps, Rack, Server }
import ./samples { peak, rack_of, spread, totals }

// A row of racks whose searches propose no moves. A fifth of the servers are fixed, and some are
// off.
fn random_row(edit rng: random.Rng, racks: Size, servers: Size) -> List<Searched> {
  var searches = List<Searched>()
  for _ in 0..racks {
    var rack = Rack { name: "r", servers: [] }
    for at in 0..servers {
      draw = Reading(Amps.units(if rng.below(8) == 0 { 0 } else { 100 * rng.between(6, 30) }))
      phase = Phase.all[rng.below(3)]
      rack.servers.push(Server { name: "s{at}", draw, phase, is_fixed: rng.below(5) == 0 })
    }

    searches.push(Searched(rack, :exited(0), protocol.write_plans([rack.wiring()])))
  }

  searches + [Searched(rack_of("{racks}A 1B"), :timed_out, "")]
}

// Checks that the phases are allowed and meet the limits, and returns their moves and their spread.
fn judge(searches: [Searched], phases: [Phase], breaker: Limits) -> (Int, Int) {
  var loads = [0; 3], used = 0, moves = 0
  for search in searches {
    var wiring = search.rack.wiring()
    for at, server in search.rack.servers {
      if server.is_fixed or search.outcome is :timed_out { continue }
      wiring[at] = phases[used]
      used += 1
      expect wiring[at] == server.phase or server.draw > 0
    }

    after = totals(search.rack, wiring)
    expect peak(after) <= peak(totals(search.rack, search.rack.wiring()))
    for at, load in after { loads[at] += load }
    moves += samples.move_count(search.rack, wiring)
  }

  expect used == phases.size
  expect peak(loads) <= breaker.rating.units and spread(loads) <= breaker.balance.units
  (moves, spread(loads))
}

test "whatever is found, however hastily, is allowed and meets the limits" (seed: u64) {
  var rng = random.new(seed)
  (racks, servers) = (rng.between(1, 6), rng.between(1, 8))
  searches = random_row(edit rng, racks, servers)
  total = searches.sum(search => search.rack.servers.sum(server => server.draw.units))
  breaker = Limits {
    rating: Reading(Amps.units(total / 3 + rng.below(2000))),
    balance: Reading(Amps.units(rng.below(3000))),
  }

  if best_phases(searches, breaker, tries_per_stage: 3) is some(phases) {
    _ = judge(searches, phases, breaker)
  }
}

test "a row that's small enough to try in full gets as good a plan" {
  var rng = random.new(u64(each(0..20)))
  searches = random_row(edit rng, 3, 4)
  breaker = Limits { rating: 100, balance: 0.5 }
  found = best_phases(searches, breaker, tries_per_stage: 300)
  best = exhaustive.best_phases(searches, breaker)
  expect found.map(phases => judge(searches, phases, breaker))
    == best.map(phases => judge(searches, phases, breaker))
}

test "a row with nothing worth moving gets no plan" {
  rack = rack_of("1A! 0A 0B")
  search = Searched(rack, :exited(0), protocol.write_plans([rack.wiring()]))
  expect best_phases([search], Limits { rating: 1, balance: 0 }) is none
}
