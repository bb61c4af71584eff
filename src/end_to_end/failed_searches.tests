// What `plan` prints when a rack's search times out, crashes or returns a malformed plan.
import exec { Script }
import server/scenarios { run_command }
import ../samples { rack_of }
import ./machine { like_racks, lines_for, moves_in, with_row }

fn forty_servers() -> Text {
  servers: [Str] = [
    "1.466B 0.922C 2.461A 0.869A 0.581C 2.750B 0.741A 2.631B 1.633A 0.934B 1.378A 3.124B",
    "1.613A 1.175B 1.686B 0.855B 3.251C 2.572A 1.228A 2.439B 0.865B 0.529B 2.844B 2.582A",
    "2.195C 2.953B 2.265C 1.160A 1.749B 0.677A 0.689C 3.065B 2.625C 3.370B 1.094A 0.772C",
    "1.330C 1.631A 1.957C 2.911B",
  ]

  lines_for([rack_of(servers.join(" "), "r1")])
}

test "a rack whose search fails stays as it is, and the rest are planned" with scenarios {
  (script, failure) = each(
    (Script { steps: [:sleep(3s)] }, "timed out"),
    (Script { code: 101 }, "crashed (exit code 101)"),
    (Script {}, "returned a malformed plan (it isn't a list of plans)"),
  )

  with_row(like_racks, () => {
    Exec.register_once("/proc/self/exe", script)
    run = run_command("plan row.csv --rating 10 --balance-limit 10 --timeout 2s --jobs 2")
    expect run.exit_code == 0 and moves_in(run).size == 1
    expect run.stdout.starts_with("Rack r1: no moves, as its search failed\n")
    expect run.stdout.contains("Failed searches:\n  r1 {failure}\n\n")
  })
}

test "a row isn't called hopeless when its search only timed out" with scenarios {
  with_row(forty_servers(), () => {
    Exec.register_once("/proc/self/exe", Script { steps: [:sleep(1s)] })
    run = run_command("plan row.csv --rating 32 --balance-limit 5 --timeout 1ms")
    expect run.exit_code == 1 and run.stdout == """
      Rack r1: no moves, as its search failed
        amps    phase A  phase B  phase C  spread
        before   19.639   35.346   16.587  18.759
        after    19.639   35.346   16.587  18.759

      Row: rating 32.000 A, balance limit 5.000 A
        amps    phase A  phase B  phase C  spread
        before   19.639   35.346   16.587  18.759
        after    19.639   35.346   16.587  18.759

      Failed searches:
        r1 timed out

      NO PLAN: none was found, but a search failed, so another run may find one. Keep the current wiring.

      """
  })
}

test "a row that's fine gets its OK even when its search timed out" with scenarios {
  with_row(forty_servers(), () => {
    Exec.register_once("/proc/self/exe", Script { steps: [:sleep(1s)] })
    run = run_command("plan row.csv --rating 36 --balance-limit 19 --timeout 1ms")
    expect run.exit_code == 0 and run.stdout == """
      Rack r1: no moves, as its search failed
        amps    phase A  phase B  phase C  spread
        before   19.639   35.346   16.587  18.759
        after    19.639   35.346   16.587  18.759

      Row: rating 36.000 A, balance limit 19.000 A
        amps    phase A  phase B  phase C  spread
        before   19.639   35.346   16.587  18.759
        after    19.639   35.346   16.587  18.759

      Failed searches:
        r1 timed out

      OK: with no moves, the row is within both limits.

      """
  })
}
