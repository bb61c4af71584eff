import random
import ./jobs { Job, loads_of }
import ./protocol
import ./row { Amps, Reading, Server }
import ./samples { every_wiring, peak, rack_of, spread }

// A search that proposes no moves, so that its plans are no help.
fn idle(rack: Rack) -> Searched {
  Searched(rack, :exited(0), protocol.write_plans([rack.wiring()]))
}

// Each draw is from 0 to `most` steps of so many milliamps. Some servers are fixed, and some
// searches fail.
fn random_row(
  edit rng: random.Rng,
  racks: Int,
  servers: Int,
  most: Int,
  step: Int,
) -> List<Searched> {
  var searches = List<Searched>()
  for _ in 0..racks {
    rack = Rack {
      name: "r",
      servers: List.filled_by(servers, at => Server {
        name: "s{at}",
        draw: Reading(Amps.units(rng.between(0, most) * step)),
        phase: Phase.all[rng.below(3)],
        is_fixed: rng.below(6) == 0,
      }),
    }

    searches.push(if rng.below(8) == 0 { Searched(rack, :timed_out, "") } else { idle(rack) })
  }

  searches
}

fn is_allowed(search: Searched, rack: Rack) -> Bool {
  (search.outcome is :proposed(_) or rack == search.rack)
    and search.rack.allows(rack.wiring())
    and peak(loads_of([rack])) <= peak(loads_of([search.rack]))
}

fn allowed_rows(searches: [Searched]) -> List<List<Rack>> {
  var rows: List<List<Rack>> = [[]]
  for search in searches {
    racks = every_wiring(search.rack)
      .map(wiring => search.rack.rewired(wiring))
      .filter(rack => is_allowed(search, rack))
    rows = rows.flat_map(earlier => racks.map(rack => earlier + [rack]))
  }

  rows
}

fn fits(racks: [Rack], breaker: Limits) -> Bool {
  peak(loads_of(racks)) <= breaker.rating.units and spread(loads_of(racks)) <= breaker.balance.units
}

// The limits are right at the loads of these racks.
fn limits_at(racks: [Rack]) -> Limits {
  loads = loads_of(racks)
  Limits { rating: Reading(Amps.units(peak(loads))), balance: Reading(Amps.units(spread(loads))) }
}

fn moves_in(searches: [Searched], racks: [Rack]) -> Int {
  List.filled_by(racks.size, at => samples.move_count(searches[at].rack, racks[at].wiring())).sum()
}

// The ticket's order of preference.
fn rank_of(searches: [Searched], after: [Rack], breaker: Limits) -> (Int, Int, Int, Int) {
  job = Job { before: searches.map(search => search.rack), after, rating: breaker.rating }
  (waits, draw) = job.least_waiting()
  (moves_in(searches, after), waits, spread(loads_of(after)), draw)
}

fn planned(searches: [Searched], breaker: Limits) -> Plan {
  improve(merge.merge(searches, breaker), searches, breaker)
}

test "a small row gets the best allowed wiring, and NO PLAN only if there's none" (seed: u64) {
  var rng = random.new(seed)
  (racks, servers) = each((1, 6), (2, 3), (3, 2))
  step = rng.choice([1, 500, 8_333_333]) else panic("there are scales")
  searches = random_row(edit rng, racks, servers, 12, step)
  rows = allowed_rows(searches)

  // Tight limits are the likeliest to need a swap.
  edge =
    limits_at(rows.sorted_by(after => spread(loads_of(after)))[rng.below(rows.size.ceil_div(8))])
  for breaker in [
    edge,
    Limits { ..edge, rating: 1_000_000 },
    Limits { ..edge, balance: 1_000_000 },
    Limits { ..edge, balance: Reading(max(edge.balance - 0.001, 0)) },
  ] {
    plan = planned(searches, breaker)
    fitting = rows.filter(after => fits(after, breaker))
    fewest = fitting.map(after => moves_in(searches, after)).min() else {
      expect plan == Plan { verdict: :impossible, racks: searches.map(search => search.rack) }
      continue
    }

    expect plan.verdict == :within_limits and fitting.has(plan.racks)
    expect rank_of(searches, plan.racks, breaker)
      == fitting
        .filter(after => moves_in(searches, after) == fewest)
        .map(after => rank_of(searches, after, breaker))
        .min()
  }
}
