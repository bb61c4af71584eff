import exec
import random
import ./electrician
import ./random_rows { careless_plans }
import ./samples { idle, limits_of, printing, proposing, rack_of, wiring_of }

const breaker = Limits { rating: 20, balance: 2.5 }

test "the report has the moves, the loads, the failures and the verdict" {
  searches = [
    proposing("10.5A 10A 9C!", ["ABC"], "r1"),
    Searched(rack_of("0.25C", "r2"), :killed(11), ""),
  ]

  expect Report(searches, merge.merge(searches, breaker), breaker).text() == """
    Rack r1: 1 move
      move s2 (10.000 A) from phase A to B
      amps    phase A  phase B  phase C  spread
      before   20.500    0.000    9.000  20.500
      after    10.500   10.000    9.000   1.500

    Rack r2: no moves, as its search failed
      amps    phase A  phase B  phase C  spread
      before    0.000    0.000    0.250   0.250
      after     0.000    0.000    0.250   0.250

    Row: rating 20.000 A, balance limit 2.500 A
      amps    phase A  phase B  phase C  spread
      before   20.500    0.000    9.250  20.500
      after    10.500   10.000    9.250   1.250

    Failed searches:
      r2 crashed (signal 11)

    OK: with 1 move, the row is within both limits.

    """
}

test "a rack's heading says what became of its plan" {
  rack = rack_of("1A 1A")
  search = proposing("1A 1A", ["AB", "CB"])
  expect summary(search, rack, :by_rack) == "no moves (1 proposed, but left out)"
  expect summary(search, rack_of("1C 1B"), :by_rack) == "2 moves (a fallback plan, to suit the row)"
  expect summary(idle(rack), rack, :by_rack) == "no moves"
}

// The report's last line, when the plan moves nothing.
fn last_line(searches: [Searched], verdict: Verdict, listing: Listing = :by_rack) -> Text {
  plan = Plan { verdict, racks: searches.map(search => search.rack) }
  Report(searches, plan, breaker, listing).text().lines().last() else panic("it has lines")
}

test "giving up is told apart from ruling every wiring out" {
  searches = [proposing("30A", ["B"])]
  expect last_line(searches, :impossible)
    == "NO PLAN: no allowed wiring meets both limits. Keep the current wiring."
  expect last_line(searches, :gave_up)
    == "NO PLAN: there are too many wirings to try them all, and none that was tried meets both "
      + "limits. Keep the current wiring."
}

test "with no plan, a search that failed in any way is the reason given" {
  (status, output): (exec.ExitStatus, Str) = each(
    (:timed_out, ""),
    (:exited(1), ""),
    (:killed(9), ""),
    (:not_runnable, ""),
    (:exited(0), "?"),
  )
  searches = [proposing("30A", ["B"]), Searched(rack_of(each("1A", "1A!")), status, output)]
  expect last_line(searches, each(:impossible, :gave_up), each(Listing.all))
    == "NO PLAN: none was found, but a search failed, so another run may find one. Keep the "
      + "current wiring."
}

test "a name can't forge a line of the report" {
  var rack = rack_of("1A", "r\nOK")
  rack.servers[0].name = "s\n  move db"
  searches = [printing(rack, [wiring_of("B")]), Searched(rack, :timed_out, "")]
  plan = Plan { verdict: :within_limits, racks: [rack.rewired([:b]), rack] }
  report = Report(searches, plan, breaker).text()
  expect report.count("\nOK") == 1 and report.count("\n  move") == 1
}

test "carrying out the printed moves gives the plan and the printed loads" (seed: u64) {
  var rng = random.new(seed), searches = List<Searched>(), failed = List<Int>()
  racks = electrician.awkward_row(edit rng)
  for at, rack in racks {
    plans = careless_plans(edit rng, rack)
    if plans.is_empty() { failed.push(at) }
    searches.push(printing(rack, plans, if plans.is_empty() { :timed_out } else { :exited(0) }))
  }

  (rating, balance) = electrician.limits_for(edit rng, racks)
  limits = limits_of(rating, balance)
  plan = merge.merge(searches, limits)
  listing = each(Listing.all)
  report = Report(searches, plan, limits, listing).text()
  expect electrician.carry_out(report, racks, rating, balance, listing)
    == electrician.Outcome { racks: plan.racks, failed, is_ok: plan.verdict is :within_limits }
}
