import random
import ./model { every_wiring, fits, move_count, peak, spread, totals }
import ./samples { Sample, SmallDraw, limits_of, rack_from, rack_of, wiring_of }

type SmallRack = List<Sample> where it.size <= 7

// Those that leave the rack no worse off.
fn harmless_wirings(rack: Rack) -> List<Wiring> {
  now = totals(rack, rack.wiring())
  every_wiring(rack).filter(wiring => {
    after = totals(rack, wiring)
    peak(after) <= peak(now) and spread(after) <= spread(now)
  })
}

fn expect_best(rack: Rack, tolerance: Amps) {
  harmless = harmless_wirings(rack)
  found = best_wiring(rack, Goal { tolerance }).wiring
  expect harmless.has(found)
  found_rank = rank(rack, found, tolerance)
  expect harmless.all(wiring => found_rank <= rank(rack, wiring, tolerance))
}

fn rank(rack: Rack, wiring: Wiring, tolerance: Amps) -> (Int, Int) {
  (max(spread(totals(rack, wiring)), tolerance.units), move_count(rack, wiring))
}

fn rack_on_one_phase(size: Int, seed: u64) -> Rack {
  var rng = random.new(seed), servers = ""
  for _ in 0..size { servers.add("{Amps.units(500 + rng.below(4000))}A ") }
  rack_of(servers)
}

test "a small rack gets the best wiring of all" (servers: SmallRack, tolerance: SmallDraw) {
  expect_best(rack_from(servers), Amps(tolerance))
}

test "so does a rack of 12 movable servers" {
  set_time_limit(120s)
  expect_best(rack_on_one_phase(12, 1), 0)
}

test "a rack is only moved until it's within the tolerance" {
  rack = rack_of("2A 2A 2A! 1A 1B 1C")
  expect best_wiring(rack, Goal { tolerance: 6 }).wiring == wiring_of("AAAABC")
  expect best_wiring(rack, Goal { tolerance: 4 }).wiring == wiring_of("BAAABC")
  expect best_wiring(rack, Goal {}).wiring == wiring_of("BCAABC")
}

test "a full rack that's all on one phase ends within a tenth of an amp" {
  rack = rack_on_one_phase(48, each(u64(1), u64(2), u64(3)))
  expect spread(totals(rack, best_wiring(rack, Goal { tolerance: 0.1 }).wiring)) <= 100
}

test "the fallbacks put a rack's odd server on each other phase" {
  expect propose(rack_of("5A 5A 5B 5C"), 0, 0)
    == [wiring_of("AABC"), wiring_of("BABC"), wiring_of("CABC")]
}

test "the closest balance is a fallback when the first plan stops short of it" {
  expect propose(rack_of("2A 2A 2A! 1A 1B 1C"), 4, 8).first_items(2)
    == [wiring_of("BAAABC"), wiring_of("BCAABC")]
}

test "no plan moves a fixed server or leaves its rack worse off" (
  servers: SmallRack,
  tolerance: SmallDraw,
  headroom: SmallDraw,
) {
  rack = rack_from(servers)
  now = totals(rack, rack.wiring())
  for plan in propose(rack, Amps(tolerance), Amps(headroom)) {
    after = totals(rack, plan)
    expect rack.allows(plan) and peak(after) <= peak(now) and spread(after) <= spread(now)
  }
}

test "a lone rack is offered a plan for any limits that it can meet without harm" (seed: u64) {
  var rng = random.new(seed)

  // With these draws, about one rack in 40 has to trade balance for a lower peak.
  for _ in 0..10 {
    var servers = "{rng.below(200)}A! {rng.below(200)}B! {rng.below(200)}C!"
    for _ in 0..3 { servers.add(" {100 + rng.below(100)}A") }
    rack = rack_of(servers)
    loads = harmless_wirings(rack).map(wiring => totals(rack, wiring))
    lowest = loads.min_by(each => (peak(each), spread(each))) else panic("it may stay as it is")

    for target in [lowest, loads[rng.below(loads.size)]] {
      limits = limits_of(peak(target), spread(target))
      plans = propose(rack, limits.rack_tolerance([rack]), limits.rack_headroom([rack]))
      expect plans.any(plan => fits(totals(rack, plan), limits))
    }
  }
}
