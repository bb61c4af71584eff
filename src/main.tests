// These tests run the real main on a simulated machine, and its searches as processes there.
import exec { Script }
import random
import server/scenarios { CommandResult, run_command, start_command }
import ./electrician { amps_text }
import ./row { Amps }
import ./samples { limits_of, printing, rack_of, reading }

// Runs a test's commands on a machine that has this text in row.csv.
fn with_file(file: Str, scene: fn()) {
  files: [(Str, [u8])] = [("row.csv", file.bytes)]
  scenarios.run(main, autostart: false, files: files, other_programs: _ => main(), scene)
}

fn with_row(servers: Str, scene: fn()) {
  with_file("rack,server,amps,phase,fixed\n{servers}\n", scene)
}

// Each rack is as even as it can be, but all three have their odd server on phase A.
const like_racks = "r1,web,5,A,no\nr2,web,5,A,no\nr3,web,5,A,yes"

fn moves_in(run: CommandResult) -> List<Str> {
  run.stdout.lines().filter(line => line.starts_with("  move"))
}

test "like racks share their odd servers among the phases" with scenarios {
  with_row(like_racks, () => {
    run = run_command("plan row.csv --rating 5 --balance-limit 0")
    expect run.exit_code == 0 and moves_in(run).size == 2
    expect run.stdout.contains("Rack r3: no moves\n")
    expect run.stdout.ends_with("""
      Row: rating 5.000 A, balance limit 0.000 A
        amps    phase A  phase B  phase C  spread
        before   15.000    0.000    0.000  15.000
        after     5.000    5.000    5.000   0.000

      Failed searches: none

      OK: with 2 moves, the row is within both limits.

      """)
    expect run.stderr.count("search started") == 3 and run.stderr.count("plan accepted") == 3
  })
}

test "an untidy file is planned, with its racks in the order that it names them" with scenarios {
  lines: [Str] = [
    "\u{feff}Fixed, Server ,Owner,PHASE,Amps,Rack",
    "No,web,ops,a,3,r2",
    "YES, web ,ops,A,1.25,r1",
    "",
    "yes,db,,A,3.000, r2",
    "yes,db,ops,b,1.250,r1",
    "yes,san,ops,c,3.0,r2",
    "no,spare,ops,B,0,r1",
  ]

  with_file(lines.join("\n"), () => {
    run = run_command("plan row.csv --rating 10 --balance-limit 2")
    expect run.exit_code == 0 and run.stdout == """
      Rack r2: 1 move
        move web (3.000 A) from phase A to B
        amps    phase A  phase B  phase C  spread
        before    6.000    0.000    3.000   6.000
        after     3.000    3.000    3.000   0.000

      Rack r1: no moves
        amps    phase A  phase B  phase C  spread
        before    1.250    1.250    0.000   1.250
        after     1.250    1.250    0.000   1.250

      Row: rating 10.000 A, balance limit 2.000 A
        amps    phase A  phase B  phase C  spread
        before    7.250    1.250    3.000   6.000
        after     4.250    4.250    3.000   1.250

      Failed searches: none

      OK: with 1 move, the row is within both limits.

      """
  })
}

test "a rack whose closest balance is over the rating gets a plan that isn't" with scenarios {
  // The closest balance is 25, 20 and 20 A, but 24, 23 and 18 A meets both limits.
  with_row([7, 8, 9, 11, 12, 18].map(amps => "r1,s{amps},{amps},A,no").join("\n"), () => {
    expect run_command("plan row.csv --rating 24 --balance-limit 6").exit_code == 0
  })
}

test "a row that can't meet the limits is left as it is" with scenarios {
  with_row(like_racks, () => {
    run = run_command("plan row.csv --rating 4.999 --balance-limit 20")
    expect run.exit_code == 1 and moves_in(run).is_empty()
    expect run.stdout.ends_with("meets both limits. Keep the current wiring.\n")
  })
}

test "a row that has too many wirings to try isn't called hopeless" with scenarios {
  set_time_limit(120s)
  with_row(lines_for([rack_of("2A ".repeat(13) + "1A!", "r1")]), () => {
    run = run_command("plan row.csv --rating 9 --balance-limit 9")
    expect run.exit_code == 1 and run.stdout == """
      Rack r1: no moves (9 proposed, but left out)
        amps    phase A  phase B  phase C  spread
        before   27.000    0.000    0.000  27.000
        after    27.000    0.000    0.000  27.000

      Row: rating 9.000 A, balance limit 9.000 A
        amps    phase A  phase B  phase C  spread
        before   27.000    0.000    0.000  27.000
        after    27.000    0.000    0.000  27.000

      Failed searches: none

      NO PLAN: there are too many wirings to try them all, and none that was tried meets both limits. Keep the current wiring.

      """
  })
}

// The report's headings, moves and verdict. The electrician checks the rest of it.
fn outline_for(racks: [Rack], rating: Reading, balance: Reading) -> Text {
  var outline = ""
  with_row(lines_for(racks), () => {
    run = run_command("plan row.csv --rating {rating} --balance-limit {balance}")
    outcome = electrician.carry_out(run.stdout, racks, rating.units, balance.units)
    expect run.exit_code == if outcome.is_ok { 0 } else { 1 }
    outline = run.stdout.lines()
      .filter(line => ["Rack", "  move", "OK", "NO PLAN"].any(start => line.starts_with(start)))
      .join("\n")
  })

  outline
}

test "a rack's moves may offset another rack" with scenarios {
  expect outline_for([rack_of("6A!", "store"), rack_of("2B 3B 3.4B 4.2B!", "web")], 7, 2) == """
    Rack store: no moves
    Rack web: 2 moves (a fallback plan, to suit the row)
      move s2 (3.000 A) from phase B to C
      move s3 (3.400 A) from phase B to C
    OK: with 2 moves, the row is within both limits.
    """
}

test "a rack's spread may widen, and another phase may match its heaviest" with scenarios {
  expect outline_for([rack_of("4A!", "store"), rack_of("2A 2A! 6B! 4C!", "web")], 6, 0) == """
    Rack store: no moves
    Rack web: 1 move (a fallback plan, to suit the row)
      move s1 (2.000 A) from phase A to C
    OK: with 1 move, the row is within both limits.
    """
}

test "a rack's heaviest phase can't grow by a milliamp, even to save the row" with scenarios {
  expect outline_for([rack_of("4A!", "store"), rack_of("2A 2A! 6B! 4.001C!", "web")], 7, 1) == """
    Rack store: no moves
    Rack web: no moves
    NO PLAN: no allowed wiring meets both limits. Keep the current wiring.
    """
}

test "two racks may share the work of offsetting a third" with scenarios {
  racks = [
    rack_of("10A!", "store"),
    rack_of("2A 2.6A 7B! 3C!", "r1"),
    rack_of("2.2A 3A 3B! 7C!", "r2"),
  ]
  expect outline_for(racks, 15, 2.5) == """
    Rack store: no moves
    Rack r1: 1 move (a fallback plan, to suit the row)
      move s2 (2.600 A) from phase A to C
    Rack r2: 1 move (a fallback plan, to suit the row)
      move s2 (3.000 A) from phase A to B
    OK: with 2 moves, the row is within both limits.
    """
}

test "twelve movable servers get the fewest moves that offset a fixed rack" with scenarios {
  racks = [
    rack_of("9.8A!", "store"),
    rack_of("4.6A 3.8B 3.7B 1.7A", "r1"),
    rack_of("1.3A 5.7B 4.8B 4.8A", "r2"),
    rack_of("4.4C 4.7B 3A 1.7B", "r3"),
  ]

  expect outline_for(racks, 19, 1) == """
    Rack store: no moves
    Rack r1: 2 moves (a fallback plan, to suit the row)
      move s1 (4.600 A) from phase A to C
      move s4 (1.700 A) from phase A to C
    Rack r2: 2 moves (a fallback plan, to suit the row)
      move s1 (1.300 A) from phase A to B
      move s2 (5.700 A) from phase B to C
    Rack r3: 1 move (a fallback plan, to suit the row)
      move s4 (1.700 A) from phase B to C
    OK: with 5 moves, the row is within both limits.
    """
}

// Neither move helps alone: the large server only fits on B once all the small ones have left.
test "a large server may trade places with a whole phase of small ones" with scenarios {
  set_time_limit(120s)
  webs = each("1B ".repeat(16), "0.6B 0.75B 0.9B 0.97B 1.04B 1.1B 1.23B 1.4B ".repeat(2))
  racks = [rack_of("16A 8C! {webs}", "r1"), rack_of("8A!", "store")]
  (listing, option): (Listing, Str) = each((:by_rack, ""), (:work_order, " --work-order"))
  with_row(lines_for(racks), () => {
    run = run_command("plan row.csv --rating 20 --balance-limit 10{option}")
    _ = electrician.carry_out(run.stdout, racks, 20_000, 10_000, listing)
    expect run.exit_code == 0
    expect run.stdout.ends_with("\nOK: with 17 moves, the row is within both limits.\n")
  })
}

test "that's found even when it's the only wiring that fits" with scenarios {
  set_time_limit(120s)
  racks = [rack_of("16A 15.5C! " + "1B ".repeat(13), "r1"), rack_of("8A!", "store")]
  webs = List.filled_by(13, at => "  move s{at + 3} (1.000 A) from phase B to A\n")
  expect outline_for(racks, 23, 10)
    == "Rack r1: 14 moves (a fallback plan, to suit the row)\n"
      + "  move s1 (16.000 A) from phase A to B\n"
      + webs.join("")
      + "Rack store: no moves\nOK: with 14 moves, the row is within both limits."
}

test "a row that already meets both limits gets no moves, however uneven its racks" with scenarios {
  servers = "r1,a-1,3,A,no\nr1,a-2,4,A,no\nr2,b-1,3,B,no\nr2,b-2,3,B,no\n"
  with_row(servers + "r3,c-1,2,C,no\nr3,c-2,3,C,no", () => {
    run = run_command("plan row.csv --rating 7 --balance-limit 2")
    expect run.exit_code == 0 and moves_in(run).is_empty()
    expect run.stdout.count(": no moves (1 proposed, but left out)\n") == 3
    expect run.stdout.ends_with("\nOK: with no moves, the row is within both limits.\n")

    Exec.register_once("/proc/self/exe", Script { code: 101 })
    rerun = run_command("plan row.csv --rating 7 --balance-limit 2")
    expect rerun.exit_code == 0 and moves_in(rerun).is_empty()
    expect rerun.stdout.contains("Failed searches:\n  r1 crashed (exit code 101)\n\n")
  })
}

test "a row that needs moves gets each rack's first plan, though fewer would do" with scenarios {
  servers = "r1,a-1,3,A,no\nr1,a-2,3,A,yes\nr1,a-3,3,C,yes\n"
  with_row(servers + "r2,b-1,1,A,no\nr2,b-2,1,A,yes\nr2,b-3,1,B,yes", () => {
    run = run_command("plan row.csv --rating 10 --balance-limit 2")
    expect run.exit_code == 0
      and moves_in(run)
        == ["  move a-1 (3.000 A) from phase A to B", "  move b-1 (1.000 A) from phase A to C"]
  })
}

test "moves that would overload the breaker partway come with a caution" with scenarios {
  // Each phase will have 8 A, but a move onto A or B, made first, puts more than that on it.
  with_row("r1,a,4,A,no\nr1,b,4,A,no\nr1,c,4,C,yes\nr2,a,4,B,no\nr2,b,4,B,no\nr2,c,4,B,no", () => {
    run = run_command("plan row.csv --rating 8 --balance-limit 0")
    expect run.exit_code == 0 and moves_in(run).size == 3
    expect run.stdout.ends_with("""
      Failed searches: none

      CAUTION: partway through these moves, the breaker could be over its rating.
        phase A could carry 12.000 A
        phase B could carry 16.000 A
      To avoid that, take every listed server off its old phase before putting any on its new one.

      OK: with 3 moves, the row is within both limits.

      """)
  })
}

// Racks r1, r2 and so on, with servers named a-1, a-2 and so on in the first, and b-1 in the next.
fn lettered(racks: [Str]) -> List<Rack> {
  var wired = List<Rack>()
  for at, servers in racks {
    var rack = rack_of(servers, "r{at + 1}")
    for number, edit server in rack.servers { server.name = "{Char("abcd"[at])}-{number + 1}" }
    wired.push(rack)
  }

  wired
}

// The report's headings, and all that follows the failed searches. The electrician checks the rest.
fn work_order_for(racks: [Str], rating: Reading, balance: Reading) -> Text {
  wired = lettered(racks)
  var outline = ""
  with_row(lines_for(wired), () => {
    run = run_command("plan row.csv --rating {rating} --balance-limit {balance} --work-order")
    outcome = electrician.carry_out(run.stdout, wired, rating.units, balance.units, :work_order)
    expect run.exit_code == if outcome.is_ok { 0 } else { 1 }
    (tables, some(rest)) = run.stdout.cut_text("Failed searches: none\n") else panic("none failed")
    outline =
      tables.lines().filter(line => line.starts_with("Rack")).join("\n") + "\n" + rest.trim_end()
  })

  outline
}

test "a work order goes rack by rack if that's safe" with scenarios {
  expect work_order_for(["2A 5B!", "2.5B 2A 6A!"], 7, 2) == """
    Rack r1: 1 move
    Rack r2: 2 moves

    Work order: do these steps in order.
    Step 1, rack r1
      move a-1 (2.000 A) from phase A to C
      row then: A 8.000, B 7.500, C 2.000
    Step 2, rack r2
      move b-1 (2.500 A) from phase B to C
      row then: A 8.000, B 5.000, C 4.500
    Step 3, rack r2
      move b-2 (2.000 A) from phase A to C
      row then: A 6.000, B 5.000, C 6.500

    OK: with 3 moves, the row is within both limits.
    """
}

test "a work order goes back to a rack once the row has room" with scenarios {
  expect work_order_for(["2B 3B", "3C! 5A! 5.5A"], 9, 1.5) == """
    Rack r1: 2 moves
    Rack r2: 1 move

    Work order: do these steps in order.
    Step 1, rack r1
      move a-2 (3.000 A) from phase B to C
      row then: A 10.500, B 2.000, C 6.000
    Step 2, rack r2
      move b-3 (5.500 A) from phase A to B
      row then: A 5.000, B 7.500, C 6.000
    Step 3, rack r1
      move a-1 (2.000 A) from phase B to A
      row then: A 7.000, B 5.500, C 6.000

    OK: with 3 moves, the row is within both limits.
    """
}

test "a move is put off until its rack has room" with scenarios {
  expect work_order_for(["1A 4B", "5A! 2B!"], 7, 2) == """
    Rack r1: 2 moves
    Rack r2: no moves

    Work order: do these steps in order.
    Step 1, rack r1
      move a-2 (4.000 A) from phase B to C
      row then: A 6.000, B 2.000, C 4.000
    Step 2, rack r1
      move a-1 (1.000 A) from phase A to B
      row then: A 5.000, B 3.000, C 4.000

    OK: with 2 moves, the row is within both limits.
    """
}

test "a server waits when no move has room" with scenarios {
  expect work_order_for(["1B! 5B 3.5B", "4.5A 3.5A"], 8, 2) == """
    Rack r1: 2 moves
    Rack r2: 1 move

    Work order: do these steps in order.
    Step 1, rack r1
      move a-2 (5.000 A) from phase B to C
      row then: A 8.000, B 4.500, C 5.000
    Step 2, rack r1
      unplug a-3 (3.500 A) from phase B, and leave it off
      row then: A 8.000, B 1.000, C 5.000
    Step 3, rack r2
      move b-1 (4.500 A) from phase A to B
      row then: A 3.500, B 5.500, C 5.000
    Step 4, rack r1
      plug a-3 (3.500 A) into phase A
      row then: A 7.000, B 5.500, C 5.000

    OK: with 3 moves, the row is within both limits.
    """
}

test "a work order prefers no waits to a smaller spread" with scenarios {
  expect work_order_for(["1B 5A! 6A", "1.5B! 7A"], 8, 3) == """
    Rack r1: 2 moves
    Rack r2: 1 move

    Work order: do these steps in order.
    Step 1, rack r1
      move a-1 (1.000 A) from phase B to C
      row then: A 18.000, B 1.500, C 1.000
    Step 2, rack r1
      move a-3 (6.000 A) from phase A to B
      row then: A 12.000, B 7.500, C 1.000
    Step 3, rack r2
      move b-2 (7.000 A) from phase A to C
      row then: A 5.000, B 7.500, C 8.000

    OK: with 3 moves, the row is within both limits.
    """
}

test "a large row gets a single move when one would do" with scenarios {
  racks: [Str] = [
    "2.4C 1.3A 2.9B 1.9A 2.4A!",
    "2.7B 1.7C 1.9B 0.8C 2.1A!",
    "1.1B 1.4C 0.8B 0.9B 2.8B!",
    "2.2A 2.6C 1A 1.7A 1.9B!",
  ]
  expect work_order_for(racks, 16, 2) == """
    Rack r1: 1 move
    Rack r2: no moves
    Rack r3: no moves
    Rack r4: no moves

    Work order: do these steps in order.
    Step 1, rack r1
      move a-3 (2.900 A) from phase B to C
      row then: A 12.600, B 12.100, C 11.800

    OK: with 1 move, the row is within both limits.
    """
}

test "a row that's fine gets no work order" with scenarios {
  expect work_order_for(["3A 4A", "3B 3B", "2C 3C"], 7, 2) == """
    Rack r1: no moves
    Rack r2: no moves
    Rack r3: no moves

    OK: with no moves, the row is within both limits.
    """
}

test "a row with no plan gets no work order" with scenarios {
  expect work_order_for(["5A 5A", "1B 1C!"], 6, 2) == """
    Rack r1: no moves
    Rack r2: no moves

    NO PLAN: no allowed wiring meets both limits. Keep the current wiring.
    """
}

test "a work order takes the place of the racks' lists and the caution" with scenarios {
  with_row("r1,a,4,A,no\nr1,b,4,A,no\nr1,c,4,C,yes\nr2,a,4,B,no\nr2,b,4,B,no\nr2,c,4,B,no", () => {
    run = run_command("plan row.csv --rating 8 --balance-limit 0 --work-order")
    expect run.exit_code == 0 and not run.stdout.contains("CAUTION")
    (above, some(order)) = run.stdout.cut_text("\n\nWork order: ") else panic("there's one")
    expect above.ends_with("Failed searches: none") and not above.contains("  move")
    expect order.starts_with("do these steps in order.\nStep 1, rack r")
  })
}

test "a work order has room for the largest draws, and replaces a tab in a name" with scenarios {
  with_row("r1,big\tone,1000000,A,no\nr1,b,1000000,A,yes\nr1,c,1000000,C,yes", () => {
    run = run_command("plan row.csv --rating 1000000 --balance-limit 0 --work-order")
    expect run.exit_code == 0 and run.stdout == """
      Rack r1: 1 move
        amps        phase A      phase B      phase C       spread
        before  2000000.000        0.000  1000000.000  2000000.000
        after   1000000.000  1000000.000  1000000.000        0.000

      Row: rating 1000000.000 A, balance limit 0.000 A
        amps        phase A      phase B      phase C       spread
        before  2000000.000        0.000  1000000.000  2000000.000
        after   1000000.000  1000000.000  1000000.000        0.000

      Failed searches: none

      Work order: do these steps in order.
      Step 1, rack r1
        move big\u{fffd}one (1000000.000 A) from phase A to B
        row then: A 1000000.000, B 1000000.000, C 1000000.000

      OK: with 1 move, the row is within both limits.

      """
  })
}

test "a work order leaves a failed rack alone, though one move there would do" with scenarios {
  with_row("r1,a,4,A,no\nr1,b,4,B,yes\nr2,a,2,A,no\nr2,b,2,A,no", () => {
    command = "plan row.csv --rating 4 --balance-limit 0 --work-order"
    expect moves_in(run_command(command)) == ["  move a (4.000 A) from phase A to C"]

    Exec.register_once("/proc/self/exe", Script { code: 101 })
    run = run_command(command)
    expect run.exit_code == 0 and moves_in(run).size == 2
    expect run.stdout.starts_with("Rack r1: no moves, as its search failed\n")
    expect run.stdout.contains("  r1 crashed (exit code 101)\n\nWork order: ")
  })
}

fn back_out_for(racks: [Str], rating: Reading, balance: Reading) -> Text {
  added_by_back_out(lettered(racks), rating, balance)
}

// What --back-out adds above the verdict. All else has to be just as it is without the option.
fn added_by_back_out(racks: [Rack], rating: Reading, balance: Reading) -> Text {
  var added = ""
  with_row(lines_for(racks), () => {
    command = "plan row.csv --rating {rating} --balance-limit {balance} --work-order"
    (plain, run) = (run_command(command), run_command("{command} --back-out"))
    verdict = (plain.stdout.lines().last() else panic("there's a verdict")) + "\n"
    above = plain.stdout.trim_suffix(verdict)
    expect run.exit_code == plain.exit_code
    expect run.stdout.starts_with(above) and run.stdout.ends_with(verdict)
    _ = electrician.carry_out(
      run.stdout, racks, rating.units, balance.units, :work_order_and_back_out,
    )
    added = run.stdout[above.size..run.stdout.size - verdict.size]
  })

  added
}

test "a back-out moves a server back to its old phase" with scenarios {
  expect back_out_for(["5.5A 4B 5.5A!"], 12, 3) == """
    Back-out: to undo the work, start at the last step that you did.
    Undo step 1, rack r1
      move a-1 (5.500 A) from phase C to A
      row then: A 11.000, B 4.000, C 0.000


    """
}

test "a back-out goes last first, and keeps the steps' numbers" with scenarios {
  expect back_out_for(["5.5B 2B!", "3A 2.5A!"], 16, 3) == """
    Back-out: to undo the work, start at the last step that you did.
    Undo step 2, rack r2
      move b-1 (3.000 A) from phase B to A
      row then: A 5.500, B 2.000, C 5.500
    Undo step 1, rack r1
      move a-1 (5.500 A) from phase C to B
      row then: A 5.500, B 7.500, C 0.000


    """
}

test "a back-out unplugs what was plugged, and plugs what was unplugged" with scenarios {
  expect back_out_for(["5B 4.5A 3.5C 2B!"], 8, 2) == """
    Back-out: to undo the work, start at the last step that you did.
    Undo step 3, rack r1
      unplug a-3 (3.500 A) from phase B, and leave it off
      row then: A 4.500, B 2.000, C 5.000
    Undo step 2, rack r1
      move a-1 (5.000 A) from phase C to B
      row then: A 4.500, B 7.000, C 0.000
    Undo step 1, rack r1
      plug a-3 (3.500 A) into phase C
      row then: A 4.500, B 7.000, C 3.500


    """
}

test "a back-out goes back through the racks while a server waits" with scenarios {
  expect back_out_for(["1C 4B 4.5B", "6A 1C 1A!"], 9, 1) == """
    Back-out: to undo the work, start at the last step that you did.
    Undo step 4, rack r1
      unplug a-3 (4.500 A) from phase A, and leave it off
      row then: A 1.000, B 6.000, C 6.000
    Undo step 3, rack r2
      move b-1 (6.000 A) from phase B to A
      row then: A 7.000, B 0.000, C 6.000
    Undo step 2, rack r1
      plug a-3 (4.500 A) into phase B
      row then: A 7.000, B 4.500, C 6.000
    Undo step 1, rack r1
      move a-2 (4.000 A) from phase C to B
      row then: A 7.000, B 8.500, C 2.000


    """
}

test "a row that's fine, or has no plan, gets no back-out" with scenarios {
  expect back_out_for(["5.5A 4B 5.5A!"], 12, 11) == ""
  expect back_out_for(["5.5A 4B 5.5A!"], each(12, 10), 1) == ""
}

test "a row that starts over the rating is told why it has no back-out" with scenarios {
  expect back_out_for(["5.5A 4B 5.5A!"], 11, 3).starts_with("Back-out: ")
  expect back_out_for(["5.5A 4B 5.5A!"], 10.999, 3)
    == "No back-out: undoing the work would put the breaker back over its rating.\n\n"
}

test "such a row still gets its work order" with scenarios {
  with_row("r1,a-1,6,A,no\nr1,a-2,5,A,yes\nr1,a-3,4.5,B,yes", () => {
    run = run_command("plan row.csv --rating 8 --balance-limit 2 --work-order --back-out")
    expect run.exit_code == 0 and run.stdout.ends_with("""
      Work order: do these steps in order.
      Step 1, rack r1
        move a-1 (6.000 A) from phase A to C
        row then: A 5.000, B 4.500, C 6.000

      No back-out: undoing the work would put the breaker back over its rating.

      OK: with 1 move, the row is within both limits.

      """)
  })
}

test "for any file, --back-out changes nothing else" (seed: u64) with scenarios {
  var rng = random.new(seed)
  racks = electrician.awkward_row(edit rng)
  (rating, balance) = electrician.limits_for(edit rng, racks)
  _ = added_by_back_out(racks, reading(rating), reading(balance))
}

test "a rack whose search fails stays as it is, and the rest are planned" with scenarios {
  (script, failure) = each(
    (Script { steps: [:sleep(3s)] }, "timed out"),
    (Script { code: 101 }, "crashed (exit code 101)"),
    (Script {}, "returned a malformed plan (it isn't a list of plans)"),
  )

  with_row(like_racks, () => {
    Exec.register_once("/proc/self/exe", script)
    run = run_command("plan row.csv --rating 10 --balance-limit 10 --timeout 2s --jobs 2")
    expect run.exit_code == 0 and moves_in(run).size == 1
    expect run.stdout.starts_with("Rack r1: no moves, as its search failed\n")
    expect run.stdout.contains("Failed searches:\n  r1 {failure}\n\n")
  })
}

fn forty_servers() -> Text {
  servers: [Str] = [
    "1.466B 0.922C 2.461A 0.869A 0.581C 2.750B 0.741A 2.631B 1.633A 0.934B 1.378A 3.124B",
    "1.613A 1.175B 1.686B 0.855B 3.251C 2.572A 1.228A 2.439B 0.865B 0.529B 2.844B 2.582A",
    "2.195C 2.953B 2.265C 1.160A 1.749B 0.677A 0.689C 3.065B 2.625C 3.370B 1.094A 0.772C",
    "1.330C 1.631A 1.957C 2.911B",
  ]

  lines_for([rack_of(servers.join(" "), "r1")])
}

test "a row isn't called hopeless when its search only timed out" with scenarios {
  with_row(forty_servers(), () => {
    Exec.register_once("/proc/self/exe", Script { steps: [:sleep(1s)] })
    run = run_command("plan row.csv --rating 32 --balance-limit 5 --timeout 1ms")
    expect run.exit_code == 1 and run.stdout == """
      Rack r1: no moves, as its search failed
        amps    phase A  phase B  phase C  spread
        before   19.639   35.346   16.587  18.759
        after    19.639   35.346   16.587  18.759

      Row: rating 32.000 A, balance limit 5.000 A
        amps    phase A  phase B  phase C  spread
        before   19.639   35.346   16.587  18.759
        after    19.639   35.346   16.587  18.759

      Failed searches:
        r1 timed out

      NO PLAN: none was found, but a search failed, so another run may find one. Keep the current wiring.

      """
  })
}

test "a row that's fine gets its OK even when its search timed out" with scenarios {
  with_row(forty_servers(), () => {
    Exec.register_once("/proc/self/exe", Script { steps: [:sleep(1s)] })
    run = run_command("plan row.csv --rating 36 --balance-limit 19 --timeout 1ms")
    expect run.exit_code == 0 and run.stdout == """
      Rack r1: no moves, as its search failed
        amps    phase A  phase B  phase C  spread
        before   19.639   35.346   16.587  18.759
        after    19.639   35.346   16.587  18.759

      Row: rating 36.000 A, balance limit 19.000 A
        amps    phase A  phase B  phase C  spread
        before   19.639   35.346   16.587  18.759
        after    19.639   35.346   16.587  18.759

      Failed searches:
        r1 timed out

      OK: with no moves, the row is within both limits.

      """
  })
}

// The racks take turns, so that no rack's lines are all together.
fn lines_for(racks: [Rack]) -> Text {
  var lines = List<Text>()
  for turn in 0..racks.sum(rack => rack.servers.size) {
    for rack in racks {
      server = rack.servers.get(turn) else continue
      names = [rack.name, server.name].map(name => "\"{name.replace("\"", "\"\"")}\"").join(",")
      fixed = if server.is_fixed { "yes" } else { "no" }
      lines.push("{names},{amps_text(server.draw.units)},{server.phase.label},{fixed}")
    }
  }

  lines.join("\n")
}

test "for any file, carrying out what's printed gives the merged plan" (seed: u64) with scenarios {
  var rng = random.new(seed)
  racks = electrician.awkward_row(edit rng)
  (rating, balance) = electrician.limits_for(edit rng, racks)
  hung = min(rng.below(3), racks.size)
  options =
    "--rating {amps_text(rating)} --balance-limit {amps_text(balance)} --jobs {1 + rng.below(4)}"

  breaker = limits_of(rating, balance)
  searches = List.filled_by(racks.size, at => {
    plans = search.propose(racks[at], breaker.rack_tolerance(racks), breaker.rack_headroom(racks))
    printing(racks[at], plans, if at < hung { :timed_out } else { :exited(0) })
  })

  plan = merge.merge(searches, breaker)
  with_row(lines_for(racks), () => {
    for _ in 0..hung {
      Exec.register_once("/proc/self/exe", Script { steps: [:sleep(1h)] })
    }

    run = run_command("plan row.csv {options} --timeout 2s")
    outcome = electrician.carry_out(run.stdout, racks, rating, balance)
    expect outcome.racks == plan.racks and outcome.failed == List.filled_by(hung, at => at)
    expect run.exit_code == if outcome.is_ok { 0 } else { 1 }
  })
}

test "a file that's missing or wrong is refused" with scenarios {
  with_row("r1,web,1,D,no", () => {
    expect run_command("plan x --rating 1 --balance-limit 1")
      == CommandResult { exit_code: 2, stderr: "rebalance: \"x\": no such file or folder\n" }
    expect run_command("plan row.csv --rating 1 --balance-limit 1") == CommandResult {
      exit_code: 2,
      stderr: "rebalance: row.csv: line 2: phase has to be A, B or C\n",
    }
  })
}

fn expect_refused(file: Str, message: Str) {
  with_file(file, () => {
    expect run_command("plan row.csv --rating 16 --balance-limit 4")
      == CommandResult { exit_code: 2, stderr: "rebalance: row.csv: {message}\n" }
  })
}

test "a mistake in a server's line is refused in its own words" with scenarios {
  (servers, message) = each(
    ("", "line 1: there are no servers"),
    ("r1,,3,A,no", "line 2: the rack and the server each need a name"),
    ("r1,a,3,A,", "line 2: fixed has to be yes or no"),
    (
      "r1,a,3,A,no\n\nr1,b,2.0005,B,no",
      "line 4: amps has to be a number from 0 to 1000000, with at most 3 decimal places",
    ),
    (
      "r1,db,3,A,yes\nr2,db,3,B,no\nr1, db ,3,C,no",
      "line 4: this rack already has a server of that name",
    ),
    (
      "r1,db,3,A,yes\nr1,db\u{200b},3,A,no",
      "line 3: a name differs from an earlier one only in ways that can't be seen",
    ),
  )
  expect_refused("rack,server,amps,phase,fixed\n{servers}\n", message)
}

test "so is a mistake in the header" with scenarios {
  expect_refused(
    "rack,server,amps,phase\n",
    "line 1: the first line has to name the columns rack, server, amps, phase and fixed",
  )
  expect_refused(
    "rack,server,amps,phase,fixed,Rack\n",
    `"two columns have the same name, on line 1"`,
  )
}

test "a mistake in the CSV itself is refused in quotes, with its line last" with scenarios {
  (servers, message) = each(
    ("r1,a,3,A,no\nr1,b,3,B", "a row has a different number of cells than the header, on line 3"),
    (
      "r1,19\" db,3,A,no",
      "an unquoted cell contains a quote, on line 2 (put the whole cell in quotes, and double any quote inside it)",
    ),
    (
      "r1,\"19\" db,3,A,no",
      "there's text after a cell's closing quote, on line 2 (a quote inside a quoted cell has to be doubled)",
    ),
    (
      "r1,a,3,A,no\rr1,b,3,B,no",
      "a CR isn't followed by an LF, on line 2 (a line has to end in LF or CRLF)",
    ),
  )
  expect_refused("rack,server,amps,phase,fixed\n{servers}\n", "\"{message}\"")
}

test "a line break inside quotes is refused, at the line where they open" with scenarios {
  (servers, line) = each(
    ("r1,a,3,A,no,\nr1,b,3,B,no,\"\nr1,c,30,A,no\"\n", 3),
    ("r1,a,3,A,no,\nr1,b,3,B,no,\"\rr1,c,30,A,no,\"\n", 3),
    ("r1,a,3,A,no,\"new in May\nsee the log\"\nr1,b,3,B,no,\n", 2),
  )

  with_file("rack,server,amps,phase,fixed,notes\n{servers}", () => {
    expect run_command("plan row.csv --rating 16 --balance-limit 4") == CommandResult {
      exit_code: 2,
      stderr: "rebalance: row.csv: line {line}: a quote has to close before any line break, as "
        + "each record is one line\n",
    }
  })
}

test "quotes within a line are read, and servers may differ only in case" with scenarios {
  lines: [Str] = [
    "rack,server,amps,phase,fixed,notes",
    `r1,db,3,A,no,"was on B, then C, 19"" deep"`,
    `"r1",DB,3,B,no,""`,
    `r1,web,2,C,yes,"A,B"`,
  ]

  with_file(lines.join("\r\n") + "\r\n", () => {
    run = run_command("plan row.csv --rating 16 --balance-limit 4")
    expect run.exit_code == 0 and run.stdout == """
      Rack r1: no moves
        amps    phase A  phase B  phase C  spread
        before    3.000    3.000    2.000   1.000
        after     3.000    3.000    2.000   1.000

      Row: rating 16.000 A, balance limit 4.000 A
        amps    phase A  phase B  phase C  spread
        before    3.000    3.000    2.000   1.000
        after     3.000    3.000    2.000   1.000

      Failed searches: none

      OK: with no moves, the row is within both limits.

      """
  })
}

test "a rack that's typed as both r1 and R1 is refused" with scenarios {
  others = "r2,c,5,A,yes\nr2,d,5,C,yes\nr3,e,5,A,yes\nr3,f,5,C,yes"
  with_row("r1,a,5,A,no\nR1,b,5,B,yes\n{others}", () => {
    expect run_command("plan row.csv --rating 12 --balance-limit 4 --work-order") == CommandResult {
      exit_code: 2,
      stderr: "rebalance: row.csv: line 3: the rack's name differs from an earlier one only in "
        + "case, or in case and in ways that can't be seen\n",
    }
  })
}

test "a wrong option is refused by name" with scenarios {
  (options, name) = each(
    ("--balance-limit 1", "--rating"),
    ("--rating 1", "--balance-limit"),
    ("--rating=-1 --balance-limit 1", "--rating"),
    ("--rating 1 --balance-limit 0.0001", "--balance-limit"),
    ("--rating 1 --balance-limit 1 --timeout 0s", "--timeout"),
    ("--rating 1 --balance-limit 1 --jobs 0", "--jobs"),
    ("--rating 1 --balance-limit 1 --back-out", "--back-out needs --work-order"),
  )

  with_row(like_racks, () => {
    run = run_command("plan row.csv {options}")
    expect run.exit_code == 2 and run.stdout == "" and run.stderr.lines()[0].contains(name)
  })
}

test "a report that can't be written isn't a success" with scenarios {
  with_row(like_racks, () => {
    process = start_command("plan row.csv --rating 5 --balance-limit 0")
    process.close_output()
    expect process.wait_for_exit(1m) == 3
  })
}

test "a search reads a rack and prints its plans" with scenarios {
  server = `{"name":"web","draw":2,"phase":"a","is_fixed":false}`
  request = `{"tolerance":0,"headroom":0,"rack":{"name":"r1","servers":[` + server + "]}}"
  with_row("", () => {
    expect run_command("search", input: request)
      == CommandResult { stdout: `{"plans":[["a"],["b"],["c"]]}` + "\n" }
    expect run_command("search", input: request.first_bytes(40)).exit_code == 2
  })
}
