import exec { FakeExec, FakeStreams, Script, Scripts }
import system { FakeLog }
import ./samples { rack_of, wiring_of }
import ./searched { Outcome }

with Exec, Scripts = FakeExec.new(), Net = FakeStreams.new(), Log = FakeLog.new()

const move_to_b = `{"plans":[["b"]]}`
const move_to_c = `{"plans":[["c"]]}`

fn replies(output: Str, after: Duration = 0s, code: Int = 0) -> Script {
  Script { steps: [:read_to_end, :sleep(after), :stdout(output)], code }
}

fn moved_to(letter: Str) -> Outcome { :proposed([wiring_of(letter)]) }

// Searches a one-server rack for each script, with a limit of 10 seconds.
fn outcomes_of(scripts: [Script], jobs: Jobs) -> List<Outcome> {
  for script in scripts { Exec.register_once("/proc/self/exe", script) }
  racks = List.filled_by(scripts.size, at => rack_of("1A", "r{at + 1}"))
  results = search_all(racks, Options { tolerance: 0.5, headroom: 2, time_limit: 10s, jobs })
  expect results.map(result => result.rack) == racks
  results.map(result => result.outcome)
}

test "each search is sent its own rack" {
  _ = outcomes_of([replies(move_to_b), replies(move_to_b)], 2)
  expect protocol.read_request(Exec.stdin_of(1))
    == protocol.Request { rack: rack_of("1A", "r2"), tolerance: 0.5, headroom: 2 }
}

test "a search that fails doesn't disturb those beside it, and each is logged" {
  hangs_after_printing = Script { steps: [:stdout(move_to_b), :sleep(24h)], ignores_signals: true }
  scripts = [
    hangs_after_printing,
    replies(move_to_b, after: 1s, code: 101),
    replies("oops", after: 2s),
    replies(move_to_c, after: 3s),
    Script { runnable: false },
  ]

  expect outcomes_of(scripts, 5) == [
    :timed_out,
    :crashed(:exit_code(101)),
    :malformed(:unreadable),
    moved_to("C"),
    :crashed(:could_not_run("it isn't a program")),
  ]
  expect Log.lines == [
    `info: search started rack="r1"`,
    `info: search started rack="r2"`,
    `info: search started rack="r3"`,
    `info: search started rack="r4"`,
    `info: search started rack="r5"`,
    `warn: search crashed rack="r5" reason="couldn't run: it isn't a program"`,
    `warn: search crashed rack="r2" reason="exit code 101"`,
    `warn: plan malformed rack="r3" reason="it isn't a list of plans"`,
    `info: plan accepted rack="r4"`,
    `warn: search timed out rack="r1"`,
  ]
}

test "a search that the system can't start is listed as crashed, and the next one runs" {
  Exec.spawn.answer_next(:failed(:busy))
  outcomes = outcomes_of([replies(move_to_b), replies(move_to_b)], 1)
  expect outcomes[0] is :crashed(:could_not_run(_)) and outcomes[1] == moved_to("B")
}

test "replies that arrive in pieces at the same time aren't mixed up" {
  first = Script { steps: [:stdout(`{"plans":[[`), :sleep(3s), :stdout(`"b"]]}`)] }
  second = Script { steps: [:sleep(1s), :stdout(`{"plans":[["c`), :sleep(1s), :stdout(`"]]}`)] }
  expect outcomes_of([first, second], 2) == [moved_to("B"), moved_to("C")]
}

test "searches run side by side up to the limit, and waiting isn't counted against them" {
  (jobs, seconds) = each((1, 36), (2, 18), (3, 18), (4, 9), (100, 9))
  began = Clock.monotonic()
  outcomes = outcomes_of(List.filled(4, replies(move_to_b, after: 9s)), jobs)
  expect outcomes == List.filled(4, moved_to("B"))
  expect (Clock.monotonic() - began).seconds() == seconds
}

type Behavior = works | hangs | crashes | babbles

test "every rack gets its own search's outcome, in whatever order they end" (
  searches: List<(Behavior, u8)>,
  jobs: Jobs,
) {
  var scripts = List<Script>(), expected = List<Outcome>()
  for (behavior, delay) in searches {
    after = Duration.from_ms(Int(delay) * 30)
    (script, outcome): (Script, Outcome) = match behavior {
      :works => (replies(move_to_b, after), moved_to("B"))
      :hangs => (replies(move_to_b, after + 11s), :timed_out)
      :crashes => (replies(move_to_b, after, code: 1), :crashed(:exit_code(1)))
      :babbles => (replies(`{"plans":[[]]}`, after), :malformed(:wrong_size))
    }

    scripts.push(script)
    expected.push(outcome)
  }

  expect outcomes_of(scripts, jobs) == expected
}
