import ./protocol
import ./row { Reading }
import ./samples { Sample, peak, rack_from, rack_of, spread, totals, wiring_of }
import ./search

fn proposing(servers: Str, plans: [Str]) -> Searched {
  Searched(rack_of(servers), :exited(0), protocol.write_plans(plans.map(plan => wiring_of(plan))))
}

fn timed_out(servers: Str) -> Searched { Searched(rack_of(servers), :timed_out, "") }

// The verdict and each rack's phases, as in "within_limits AB CC".
fn merged(searches: [Searched], rating: Reading, balance: Reading) -> Text {
  plan = merge(searches, Limits { rating, balance })
  wirings = plan.racks.map(rack => rack.servers.map(server => server.phase.label).join(""))
  "{plan.verdict.name} {wirings.join(" ")}"
}

test "every rack's moves are kept when they fit together" {
  searches = [proposing("4A 4A", ["AB"]), proposing("4A 4A", ["CC", "AC"])]
  expect merged(searches, 8, 4) == "within_limits AB CC"
}

test "a rack's moves are dropped when the row can't take them all" {
  searches = [proposing("5A 5A", ["AB"]), proposing("3C 4C", ["BC"]), timed_out("2B")]
  expect merged(searches, 10, 6) == "within_limits AB BC B"
  expect merged(searches, 9.999, 6) == "within_limits AB CC B"
  expect merged(searches, 10, 5.999) == "within_limits AB CC B"
}

test "a fallback is tried before a rack's moves are dropped" {
  searches = [proposing("1A 1A 1A", ["AAB", "ACC"]), timed_out("3B")]
  expect merged(searches, 3, 3) == "within_limits ACC B"
}

test "nothing moves when no choice meets the limits" {
  searches = [proposing("5A 5A", ["AB"]), timed_out("1C")]
  expect merged(searches, 4.999, 10) == "impossible AA C"
  expect merged(searches, 10, 3.999) == "impossible AA C"
}

test "a row that's fine as it is stays so when every search fails" {
  expect merged([timed_out("1A"), timed_out("1B 1C")], 1, 0) == "within_limits A BC"
}

data SampleRack { servers: FewServers, search_fails: Bool }
type FewServers = List<Sample> where it.size <= 5
type SampleRow = List<SampleRack> where 1 <= it.size <= 4
type Slack = Int where 0 <= it <= 12

fn fits(loads: [Int; 3], limits: Limits) -> Bool {
  peak(loads) <= limits.rating.units and spread(loads) <= limits.balance.units
}

fn plus(x: [Int; 3], y: [Int; 3]) -> [Int; 3] { [x[0] + y[0], x[1] + y[1], x[2] + y[2]] }

test "with real searches, a plan is found just when some choice of their plans fits" (
  sample: SampleRow,
  headroom: Slack,
  balance: Slack,
) {
  total = sample.sum(rack => rack.servers.sum(server => server.amps))
  limits = Limits { rating: Reading(total / 3 + headroom), balance: Reading(balance) }
  racks = sample.map(rack => rack_from(rack.servers))

  var searches = List<Searched>()
  var offers = List<List<Wiring>>()
  var reachable: List<[Int; 3]> = [[0; 3]]
  for at, rack in racks {
    plans = search.propose(rack, limits.rack_tolerance(racks))
    code = if sample[at].search_fails { 1 } else { 0 }
    searches.push(Searched(rack, :exited(code), protocol.write_plans(plans)))

    var offered: List<Wiring> = [rack.wiring()]
    if code == 0 { offered.append(plans) }
    reachable = reachable.flat_map(loads => offered.map(plan => plus(loads, totals(rack, plan))))
    offers.push(offered)
  }

  plan = merge(searches, limits)
  if not reachable.any(loads => fits(loads, limits)) {
    expect plan == Plan { verdict: :impossible, racks }
    return
  }

  var after = [0; 3]
  for at, rack in plan.racks {
    expect offers[at].has(rack.wiring())
    after = plus(after, totals(racks[at], rack.wiring()))
  }

  expect plan.verdict == :within_limits and fits(after, limits)
}
