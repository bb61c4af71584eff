import random
import ./model { allowed_racks, fits, move_count, peak, spread, totals }
import ./random_rows { Mix, careless_plans, random_rack, random_search }
import ./row { Amps, Reading }
import ./samples { Sample, limits_of, printing, proposing, rack_from, timed_out, wiring_of }
import ./search

// The verdict and each rack's phases, as in "within_limits AB CC".
fn merged(searches: [Searched], rating: Reading, balance: Reading) -> Text {
  plan = merge(searches, Limits { rating, balance })
  wirings = plan.racks.map(rack => rack.servers.map(server => server.phase.label).join(""))
  "{plan.verdict.name} {wirings.join(" ")}"
}

test "every rack's moves are kept when they fit together" {
  searches = [proposing("4A 4A", ["AB"]), proposing("4A 4A", ["CC", "AC"])]
  expect merged(searches, 8, 4) == "within_limits AB CC"
}

test "a rack's moves are dropped when the row can't take them all" {
  searches = [proposing("5A 5A", ["AB"]), proposing("3C 4C", ["BC"]), timed_out("2B")]
  expect merged(searches, 10, 6) == "within_limits AB BC B"
  expect merged(searches, 9.999, 6) == "within_limits AB CC B"
  expect merged(searches, 10, 5.999) == "within_limits AB CC B"
}

test "a fallback is tried before a rack's moves are dropped" {
  searches = [proposing("1A 1A 1A", ["AAB", "AAC"]), timed_out("3B"), proposing("1A 1A", ["CC"])]
  expect merged(searches, 3, 3) == "within_limits AAC B CC"
}

test "a plan that loads its rack's heaviest phase more is passed over" {
  plans: [Str] = ["BB", "CB"]
  expect merged([proposing("0.001A 2B!", plans), timed_out("1A")], 3, 1.999) == "within_limits CB A"

  // As much as before is allowed, even on another phase.
  expect merged([proposing("2A 1B", ["CB"]), timed_out("1A")], 2, 1) == "within_limits CB A"
}

test "nothing moves when no choice meets the limits" {
  searches = [proposing("5A 5A", ["AB"]), timed_out("1C")]
  expect merged(searches, 4.999, 10) == "impossible AA C"
  expect merged(searches, 10, 3.999) == "impossible AA C"
}

test "a row that's fine as it is stays so when every search fails" {
  expect merged([timed_out("1A"), timed_out("1B 1C")], 1, 0) == "within_limits A BC"
}

test "a row that's right at both limits is left alone, and one that's a milliamp over isn't" {
  searches = [proposing("2A 2A", ["AB"]), proposing("1B 1B", ["BC"])]
  expect merged(searches, 4, 4) == "within_limits AA BB"
  expect merged(searches, 3.999, 4) == "within_limits AB BC"
  expect merged(searches, 4, 3.999) == "within_limits AB BC"
}

test "a merge that runs out of room says so, and moves nothing" {
  // The even draws can't be split into 9, 9 and 9 beside these.
  searches = List.filled(13, proposing("2A", ["B"])) + [timed_out("1A")]
  expect merge(searches, Limits { rating: 9, balance: 9 }, budget: 1)
    == Plan { verdict: :gave_up, racks: searches.map(search => search.rack) }
}

test "a large row that draws more than three phases can carry is known to have no plan" {
  searches = List.filled(14, proposing("2A", ["B"]))
  expect merge(searches, Limits { rating: 9, balance: 9 }).verdict == :impossible
}

test "a small row gets its plan even if the picker runs out of room" {
  searches = [4, 4, 4, 2, 2, 2].map(amps => proposing("{amps}A", ["B"]))
  expect merge(searches, Limits { rating: 9, balance: 9 }, budget: 1).verdict == :within_limits
}

test "twelve servers that may move are tried in full, however many others there are" {
  set_time_limit(120s)

  // Each draw is more than twice all the smaller ones, so no two wirings give the same loads.
  draws = List.filled_by(12, at => Amps.units(3.pow(at)))
  movable = proposing(draws.map(draw => "{draw}A ").join(""), ["A".repeat(12)])
  var searches: List<Searched> = [movable, timed_out("300A 34.28B 300C")]
  for _ in 0..500 {
    searches.extend([timed_out("1A 1B 1C"), proposing("1A! 1B! 1C!", ["ABC"])])
  }

  plan = merge(searches, Limits { rating: 1300, balance: 0 })
  expect plan.verdict == :within_limits and plan.racks[0].wiring() == wiring_of("B".repeat(12))
  expect merge(searches, Limits { rating: 1299.999, balance: 9 }).verdict == :impossible
}

data SampleRack { servers: FewServers, search_fails: Bool }
type FewServers = List<Sample> where it.size <= 5
type SampleRow = List<SampleRack> where 1 <= it.size <= 4
type Slack = Int where 0 <= it <= 12

fn plus(x: [Int; 3], y: [Int; 3]) -> [Int; 3] { [x[0] + y[0], x[1] + y[1], x[2] + y[2]] }

test "with real searches, the plan is a choice of their plans whenever one fits" (
  sample: SampleRow,
  headroom: Slack,
  balance: Slack,
) {
  total = sample.sum(rack => rack.servers.sum(server => server.amps))
  limits = Limits { rating: Reading(total / 3 + headroom), balance: Reading(balance) }
  racks = sample.map(rack => rack_from(rack.servers))

  var searches = List<Searched>()
  var offers = List<List<Wiring>>()
  var reachable: List<[Int; 3]> = [[0; 3]]
  for at, rack in racks {
    plans = search.propose(rack, limits.rack_tolerance(racks), limits.rack_headroom(racks))
    code = if sample[at].search_fails { 1 } else { 0 }
    searches.push(printing(rack, plans, :exited(code)))

    var offered: List<Wiring> = [rack.wiring()]
    if code == 0 { offered.append(plans) }
    reachable = reachable.flat_map(loads => offered.map(plan => plus(loads, totals(rack, plan))))
    offers.push(offered)
  }

  plan = merge(searches, limits)
  if not reachable.any(loads => fits(loads, limits)) {
    return expect_best_allowed(plan, searches, limits)
  }

  var after = [0; 3]
  for at, rack in plan.racks {
    expect offers[at].has(rack.wiring())
    after = plus(after, totals(racks[at], rack.wiring()))
  }

  expect plan.verdict == :within_limits and fits(after, limits)
}

// One way to wire the whole row, as the test's own brute force sees it.
data Candidate {
  wirings: List<Wiring> = [],
  loads: [Int; 3] = [0; 3],
  dropped: Int = 0,
  moves: Int = 0,
}

fn Candidate.rank(self) -> (Int, Int, Int) { (@dropped, @moves, spread(@loads)) }

// The first candidate has every rack's first plan.
fn every_candidate(searches: [Searched]) -> List<Candidate> {
  var candidates: List<Candidate> = [Candidate {}]
  for search in searches {
    rack = search.rack
    var offered = List<Wiring>()
    if search.outcome is :proposed(plans) { offered.extend(plans) }
    offered.push(rack.wiring())
    offered.retain(wiring => peak(totals(rack, wiring)) <= peak(totals(rack, rack.wiring())))

    candidates = candidates.flat_map(earlier => offered.map(wiring => Candidate {
      wirings: earlier.wirings + [wiring],
      loads: plus(earlier.loads, totals(rack, wiring)),
      dropped: earlier.dropped + Int(wiring == rack.wiring() and wiring != offered[0]),
      moves: earlier.moves + move_count(rack, wiring),
    }))
  }

  candidates
}

// There are few draws, on one of several scales.
fn random_mix(edit rng: random.Rng) -> Mix {
  step = rng.choice([1, 100, 16_666_667]) else panic("there are scales")
  Mix { step, most: 5, fixed: 5, failed: 5, failure: :exited(1) }
}

test "whatever the searches offer, the plan is the best choice of whole plans" (seed: u64) {
  var rng = random.new(seed)
  mix = random_mix(edit rng)
  var searches = List<Searched>()
  for _ in 0..=rng.below(4) {
    // With no plans, its reply is malformed.
    rack = random_rack(edit rng, 1 + rng.below(3), mix)
    searches.push(printing(rack, careless_plans(edit rng, rack)))
  }

  candidates = every_candidate(searches)

  // The limits are right at one candidate's loads, or a milliamp too tight for it.
  target = candidates[rng.below(candidates.size)].loads
  (under_rating, under_balance) = each((0, 0), (1, 0), (0, 1))
  limits = limits_of(max(peak(target) - under_rating, 0), max(spread(target) - under_balance, 0))

  fitting = candidates.filter(candidate => fits(candidate.loads, limits))
  plan = merge(searches, limits)
  wirings = plan.racks.map(rack => rack.wiring())
  chosen = fitting.first_where(candidate => candidate.wirings == wirings)
  is_fine_now = fits(candidates[candidates.size - 1].loads, limits)
  if is_fine_now {
    expect plan == Plan { verdict: :within_limits, racks: searches.map(search => search.rack) }
  } else if fitting.is_empty() {
    expect_best_allowed(plan, searches, limits)
  } else if fits(candidates[0].loads, limits) {
    expect plan.verdict == :within_limits and wirings == candidates[0].wirings
  } else {
    expect plan.verdict == :within_limits
    expect chosen is some(best) and fitting.all(other => best.rank() <= other.rank())
  }

  // With almost no room the picker may give up, but that doesn't change the verdict.
  expect merge(searches, limits, budget: 1).verdict == plan.verdict
}

// The row's loads under every allowed wiring, each with its number of moves.
fn allowed_loads(searches: [Searched]) -> List<([Int; 3], Int)> {
  var ends: List<([Int; 3], Int)> = [([0; 3], 0)]
  for search in searches {
    wirings = allowed_racks(search).map(rack => rack.wiring())
    ends = Set.of(ends.flat_map(((loads, moves)) => wirings.map(wiring => {
      (plus(loads, totals(search.rack, wiring)), moves + move_count(search.rack, wiring))
    }))).keys()
  }

  ends
}

// What a row has to get when no choice among its racks' plans fits.
fn expect_best_allowed(plan: Plan, searches: [Searched], limits: Limits) {
  fitting = allowed_loads(searches).filter(((loads, _)) => fits(loads, limits))

  // Only a small row is promised the best.
  open = searches.filter(search => search.outcome is :proposed(_))
  if open.sum(search => search.rack.servers.count(server => not server.is_fixed)) > 12 {
    expect fitting.is_empty() or plan.verdict != :impossible
    return
  }

  best = fitting.map(((loads, moves)) => (moves, spread(loads))).min() else {
    expect plan == Plan { verdict: :impossible, racks: searches.map(search => search.rack) }
    return
  }

  expect plan.verdict == :within_limits
  var loads = [0; 3], moves = 0
  for at, search in searches {
    wiring = plan.racks[at].wiring()
    expect allowed_racks(search).has(plan.racks[at])
    loads = plus(loads, totals(search.rack, wiring))
    moves += move_count(search.rack, wiring)
  }

  expect fits(loads, limits) and (moves, spread(loads)) == best
}

test "a small row gets the best allowed wiring, and NO PLAN only if there's none" (seed: u64) {
  var rng = random.new(seed)
  mix = random_mix(edit rng)
  var searches = List<Searched>()
  for _ in 0..=rng.below(4) {
    searches.push(random_search(edit rng, 1 + rng.below(3), mix))
  }

  // The limits are right at an allowed wiring's loads, or a milliamp too tight for it.
  allowed = allowed_loads(searches).map(((loads, _)) => loads)
  evenest = allowed.min_by(loads => spread(loads)) else panic("it may stay as it is")
  for target in [evenest, allowed[rng.below(allowed.size)]] {
    for (under_rating, under_balance) in [(0, 0), (1, 0), (0, 1)] {
      limits =
        limits_of(max(peak(target) - under_rating, 0), max(spread(target) - under_balance, 0))

      expect_best_allowed(merge(searches, limits), searches, limits)
    }
  }
}
