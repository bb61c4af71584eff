import random
import ./safe_steps { Job }
import ./model { allowed_racks, fits, is_allowed, loads_of, peak, spread }
import ./random_rows { Mix, random_row }
import ./row { Phase, Reading, Server }
import ./samples { idle, limits_of, rack_of, reading }

fn mix_of(most: Int, step: Int = 1) -> Mix { Mix { step, most, fixed: 6, failed: 8 } }

fn allowed_rows(searches: [Searched]) -> List<List<Rack>> {
  var rows: List<List<Rack>> = [[]]
  for search in searches {
    racks = allowed_racks(search)
    rows = rows.flat_map(earlier => racks.map(rack => earlier + [rack]))
  }

  rows
}

// The limits are right at the loads of these racks.
fn limits_at(racks: [Rack]) -> Limits {
  loads = loads_of(racks)
  limits_of(peak(loads), spread(loads))
}

fn moves_in(searches: [Searched], racks: [Rack]) -> Int {
  List.filled_by(racks.size, at => model.move_count(searches[at].rack, racks[at].wiring())).sum()
}

// What a work order has as little of as it can, in order: moves, waits, spread and draw waiting.
fn rank_of(searches: [Searched], after: [Rack], breaker: Limits) -> (Int, Int, Int, Int) {
  job = Job { before: searches.map(search => search.rack), after, rating: breaker.rating }
  (waits, draw) = job.least_waiting()
  (moves_in(searches, after), waits, spread(loads_of(after)), draw)
}

// Each search gets this fraction of its usual budget.
fn share_of_budget(parts: Int, whole: Int) -> Budget {
  Budget {
    move_set_steps: default_budget.move_set_steps * parts / whole,
    trim_steps: default_budget.trim_steps * parts / whole,
    sweep_tries: default_budget.sweep_tries * parts / whole,
    retrim_steps: default_budget.retrim_steps * parts / whole,
  }
}

const no_budget = share_of_budget(0, 1)

// A small row needs no budget.
fn planned(searches: [Searched], breaker: Limits) -> Plan {
  improve(merge.merge(searches, breaker), searches, breaker, no_budget)
}

test "a small row gets the best allowed wiring, and NO PLAN only if there's none" (seed: u64) {
  var rng = random.new(seed)
  (racks, servers) = each((1, 6), (2, 3), (3, 2))
  step = rng.choice([1, 500, 8_333_333]) else panic("there are scales")
  searches = random_row(edit rng, racks, servers, mix_of(12, step))
  rows = allowed_rows(searches)

  // Tight limits are the likeliest to need a swap.
  edge =
    limits_at(rows.sorted_by(after => spread(loads_of(after)))[rng.below(rows.size.ceil_div(8))])
  for breaker in [
    edge,
    Limits { ..edge, rating: 1_000_000 },
    Limits { ..edge, balance: 1_000_000 },
    Limits { ..edge, balance: Reading(max(edge.balance - 0.001, 0)) },
  ] {
    plan = planned(searches, breaker)
    fitting = rows.filter(after => fits(loads_of(after), breaker))
    fewest = fitting.map(after => moves_in(searches, after)).min() else {
      expect plan == Plan { verdict: :impossible, racks: searches.map(search => search.rack) }
      continue
    }

    expect plan.verdict == :within_limits and fitting.has(plan.racks)
    expect rank_of(searches, plan.racks, breaker)
      == fitting
        .filter(after => moves_in(searches, after) == fewest)
        .map(after => rank_of(searches, after, breaker))
        .min()
  }
}

// Every allowed row that's one move away from this one.
fn one_move_from(searches: [Searched], racks: [Rack]) -> List<List<Rack>> {
  var rows = List<List<Rack>>()
  for position, rack in racks {
    for at, server in rack.servers {
      for to in Phase.all.filter(phase => phase != server.phase) {
        var after = copy racks
        after[position].servers[at].phase = to
        if is_allowed(searches[position], after[position]) { rows.push(after) }
      }
    }
  }

  rows
}

// What the merge leaves when it finds nothing for a large row.
fn no_plan(searches: [Searched]) -> Plan {
  Plan { verdict: :gave_up, racks: searches.map(search => search.rack) }
}

test "a large row gets its best single move whenever one would do, with no budget" (seed: u64) {
  var rng = random.new(seed)
  searches = random_row(edit rng, 5, 6, mix_of(3000))
  merged = no_plan(searches)
  rows = one_move_from(searches, merged.racks)
  breaker = limits_at(rng.choice(rows) else return)
  if fits(loads_of(merged.racks), breaker) { return }

  plan = improve(merged, searches, breaker, no_budget)
  fitting = rows.filter(after => fits(loads_of(after), breaker))
  expect plan.verdict == :within_limits and fitting.has(plan.racks)
  expect fitting.all(other => spread(loads_of(plan.racks)) <= spread(loads_of(other)))
}

test "a large row that needs few moves avoids a wait, at the price of a wider spread" {
  // Swapping the first rack's two servers gives a spread of 0, but one of them would have to wait.
  racks: [Str] = ["5A 4B", "2.9A 5.8C!", "2B 2C!", "2.9A! 2.8B! 2C!"]
  searches = racks.map(rack => idle(rack_of(rack))) + List.filled(4, idle(rack_of("20A 20B 20C")))
  breaker = Limits { rating: 100, balance: 0.2 }
  plan = improve(no_plan(searches), searches, breaker)
  expect rank_of(searches, plan.racks, breaker) == (2, 0, 200, 0)
}

// Limits that are met by making many moves at random, and the plan that makes them.
fn wasteful_plan(edit rng: random.Rng, searches: [Searched]) -> (Plan, Limits) {
  var racks = searches.map(search => search.rack)
  for _ in 0..30 {
    rows = one_move_from(searches, racks)
    racks = rng.sample(rows, min(rows.size, 3)).min_by(after => spread(loads_of(after))) else break
  }

  (Plan { verdict: :within_limits, racks }, limits_at(racks))
}

test "however hastily a large row is improved, its plan is allowed, and no worse" (seed: u64) {
  var rng = random.new(seed)
  (racks, servers, most) = each((2, 10, 3000), (8, 3, 4))
  searches = random_row(edit rng, racks, servers, mix_of(most))
  (merged, breaker) = wasteful_plan(edit rng, searches)
  plan = improve(merged, searches, breaker, share_of_budget(rng.below(5000), 80_000_000))
  expect plan.verdict == :within_limits and fits(loads_of(plan.racks), breaker)
  for at, search in searches { expect is_allowed(search, plan.racks[at]) }
  expect moves_in(searches, plan.racks) <= moves_in(searches, merged.racks)
}

test "trimming a wasteful plan comes to as few moves as trying every set" {
  var rng = random.new(u64(each(0..20)))
  searches = random_row(edit rng, 3, 4, mix_of(30, step: 100))
  (merged, breaker) = wasteful_plan(edit rng, searches)
  current = searches.map(search => search.rack)
  if fits(loads_of(current), breaker) { return }

  var best = Ranking(current, breaker)
  best.offer(rewiring.changes_between(current, merged.racks), F64(spread(loads_of(merged.racks))))
  fewest = moves_in(searches, planned(searches, breaker).racks)
  trim.improve(edit best, rewiring.worth_moving(searches), breaker, 1_000_000)
  expect best.best_changes().map(changes => changes.size) == fewest
}

// A rack of thirty servers in two close sizes. It's uneven, but has no room for any single move.
fn full_rack(edit rng: random.Rng) -> Rack {
  loop {
    smaller = 500 * rng.between(4, 9)
    servers = List.filled_by(30, at => Server {
      name: "s{at}",
      draw: reading(smaller + 500 * rng.below(2)),
      phase: Phase.all[at % 3],
      is_fixed: false,
    })

    rack = Rack { name: "r", servers }
    if 1000 <= spread(loads_of([rack])) < smaller { return rack }
  }
}

// The fewest moves that give each set of loads.
type Reached = Map<(Int, Int, Int), Int>

fn combined(firsts: Reached, seconds: Reached) -> Reached {
  var both = Map<(Int, Int, Int), Int>()
  for (a, b, c), moves in firsts {
    for (x, y, z), more in seconds {
      edit fewest = both.get_or_insert((a + x, b + y, c + z), moves + more)
      fewest = min(fewest, moves + more)
    }
  }

  both
}

// What the allowed wirings of a row of these racks give. Nothing is rounded or left out.
fn reached_by(rack: Rack, count: Int) -> Reached {
  var one: Reached = Map.of_pairs([((0, 0, 0), 0)]), all = copy one
  for server in rack.servers {
    draw = server.draw.units
    loads = [(draw, 0, 0), (0, draw, 0), (0, 0, draw)]
    one = combined(one, Map.of(Phase.all, to => (loads[Int(to)], Int(to != server.phase))))
  }

  one.retain((loads, _) => peak([loads.0, loads.1, loads.2]) <= peak(loads_of([rack])))
  for _ in 0..count { all = combined(all, one) }
  all
}

test "twelve like racks that have little room get at most two moves more than the fewest" {
  set_time_limit(120s)
  var rng = random.new(u64(each(0..12)))
  rack = full_rack(edit rng)
  searches = List.filled(12, idle(rack))

  // The limit is between the row's spread and the smallest that it could have.
  ends = reached_by(rack, 12).map((loads, moves) => (spread([loads.0, loads.1, loads.2]), moves))
  (least, _) = ends.min() else panic("it may stay as it is")
  balance = least + (12 * spread(loads_of([rack])) - least) * rng.between(1, 6) / 10
  breaker = Limits { rating: 1000, balance: reading(balance) }
  fewest = ends.filter(end => end.0 <= balance).map(end => end.1).min() else panic("the least fits")

  plan = improve(merge.merge(searches, breaker), searches, breaker, share_of_budget(1, 10))
  expect plan.verdict == :within_limits and moves_in(searches, plan.racks) <= fewest + 2
}
