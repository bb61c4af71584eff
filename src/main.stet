// rebalance plan FILE --rating AMPS --balance-limit AMPS [--timeout DURATION] [--jobs N]
//   [--work-order [--back-out]]
//
// `plan` starts a copy of this program as `rebalance search` for each rack.
import cli
import io
import unix
import ./fewest
import ./inventory
import ./last_resort
import ./limits { Limits }
import ./merge
import ./protocol
import ./report { Listing, Report }
import ./row { Rack, Reading }
import ./runner
import ./search
import ./searched { Searched }

// Plans new phases for the servers in a data-center row.
type Command =
  | plan(file: cli.File, Options)  // plan the moves for the row in a CSV file
  | search                         // search one rack (plan runs this for you)

data Options {
  rating: Reading,         // the most that a phase of the row's breaker may carry
  balance_limit: Reading,  // the most that the row's heaviest and lightest phases may differ by
  timeout: Timeout = 10s,  // the time limit for each rack's search
  jobs: runner.Jobs?,      // how many searches to run at once (default: one for each CPU)
  work_order: Bool,        // take the fewest moves, and list them as steps that are safe in order
  back_out: Bool,          // with --work-order, also list the steps that would undo the work
} where work_order or not back_out, "--back-out needs --work-order"

type Timeout = Duration where it > 0s, "has to be more than 0s"

Command is cli.Cli

Options is cli.Cli {
  rating as "--rating AMPS"
  balance_limit as "--balance-limit AMPS"
  timeout as "--timeout DURATION"
}

fn Options.listing(self) -> Listing {
  if @back_out { :work_order_and_back_out } else if @work_order { :work_order } else { :by_rack }
}

// The report is true of the file's racks, and keeps every rule.
spec fn is_true_of(report: Report, racks: [Rack], searches: [Searched], after: [Rack]) -> Bool {
  searches.map(search => search.rack) == racks
    and report.describes(racks, after)
    and (report.verdict is :within_limits) == report.limits.hold_for(after)
    and searched.all_allow(searches, after)
    and report.failures.is_empty() == not searched.any_failed(searches)
    and (report.verdict is not :impossible or report.limits.are_out_of_reach(searches))
    and (report.verdict is not :gave_up or searched.movable_in(searches) > 12)
    and if report.verdict is not :within_limits or report.limits.hold_for(racks) {
      after == racks and every section in report.sections { section.moves.is_empty() }
    }
}

fn plan_row(file: cli.File, options: Options) -> u8 {
  // What's printed is a true report on the operator's file, under the operator's limits.
  claim before io.write_stdout(output) {
    last io.read_text(path, _) returned text
      and path == file.path()
      and last inventory.parse(parsed) returned racks
      and parsed == text
      and last runner.search_all(_, _) returned searches
      and last Report.new(_, plan, _, _) returned _
      and last Report.text(printed) returned laid_out
      and output == laid_out.bytes
      and printed.limits == Limits { rating: options.rating, balance: options.balance_limit }
      and (printed.guidance is :work_order(_, _)) == options.work_order
      and (printed.guidance is :work_order(_, some(_))) == options.back_out
      and is_true_of(printed, racks, searches, plan.racks)
      and if not options.work_order and last_resort.find never called {
        every at, search in searches { merge.is_on_offer(search, plan.racks[at]) }
      }
  }

  // The exit code is 0 just when an OK was printed, and 1 just when a NO PLAN was.
  claim (result == 0 or result == 1) == io.write_stdout returned _
  claim if result <= 1 {
    last Report.text(printed) returned _ and (result == 0) == (printed.verdict is :within_limits)
  }

  claim io.write_stdout.calls.size <= 1
  claim never uses Stdout except [io.write_stdout]

  text = io.read_text(file.path()) catch e { return io.report(2, "rebalance: {e}") }
  racks = inventory.parse(text) catch e { return io.report(2, "rebalance: {file}: {e}") }
  breaker = Limits { rating: options.rating, balance: options.balance_limit }

  searches = runner.search_all(racks, runner.Options {
    tolerance: breaker.rack_tolerance(racks),
    headroom: breaker.rack_headroom(racks),
    time_limit: options.timeout,
    jobs: options.jobs else Process.cpu_count(),
  })

  var plan = merge.merge(searches, breaker)
  if options.work_order { plan = fewest.improve(plan, searches, breaker) }
  io.write_stdout(Report(searches, plan, breaker, options.listing()).text()) catch e {
    return io.report(3, "rebalance: the report is incomplete: {e}")
  }

  if plan.verdict is :within_limits { 0 } else { 1 }
}

fn search_rack() -> u8 {
  request = protocol.read_request(io.read_stdin()) catch e {
    return io.report(2, "rebalance search: {e}")
  }

  plans = search.propose(request.rack, request.tolerance, request.headroom)
  Console.print(protocol.write_plans(plans))
  0
}

fn main() -> u8 {
  command = cli.read<Command>("rebalance") catch e { return cli.report(e) }
  match command {
    :plan(file, options) => plan_row(file, options)
    :search => search_rack()
  }
}
