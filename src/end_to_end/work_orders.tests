// What `plan --work-order` prints.
import exec { Script }
import server/scenarios { run_command }
import ../electrician
import ../row { Rack, Reading }
import ./machine { lettered, lines_for, moves_in, with_row }

// The report's headings, and all that follows the failed searches. The electrician checks the rest.
fn work_order_for(racks: [Str], rating: Reading, balance: Reading) -> Text {
  wired = lettered(racks)
  var outline = ""
  with_row(lines_for(wired), () => {
    run = run_command("plan row.csv --rating {rating} --balance-limit {balance} --work-order")
    outcome = electrician.carry_out(run.stdout, wired, rating.units, balance.units, :work_order)
    expect run.exit_code == if outcome.is_ok { 0 } else { 1 }
    (tables, some(rest)) = run.stdout.cut_text("Failed searches: none\n") else panic("none failed")
    outline =
      tables.lines().filter(line => line.starts_with("Rack")).join("\n") + "\n" + rest.trim_end()
  })

  outline
}

test "a work order goes rack by rack if that's safe" with scenarios {
  expect work_order_for(["2A 5B!", "2.5B 2A 6A!"], 7, 2) == """
    Rack r1: 1 move
    Rack r2: 2 moves

    Work order: do these steps in order.
    Step 1, rack r1
      move a-1 (2.000 A) from phase A to C
      row then: A 8.000, B 7.500, C 2.000
    Step 2, rack r2
      move b-1 (2.500 A) from phase B to C
      row then: A 8.000, B 5.000, C 4.500
    Step 3, rack r2
      move b-2 (2.000 A) from phase A to C
      row then: A 6.000, B 5.000, C 6.500

    OK: with 3 moves, the row is within both limits.
    """
}

test "a work order goes back to a rack once the row has room" with scenarios {
  expect work_order_for(["2B 3B", "3C! 5A! 5.5A"], 9, 1.5) == """
    Rack r1: 2 moves
    Rack r2: 1 move

    Work order: do these steps in order.
    Step 1, rack r1
      move a-2 (3.000 A) from phase B to C
      row then: A 10.500, B 2.000, C 6.000
    Step 2, rack r2
      move b-3 (5.500 A) from phase A to B
      row then: A 5.000, B 7.500, C 6.000
    Step 3, rack r1
      move a-1 (2.000 A) from phase B to A
      row then: A 7.000, B 5.500, C 6.000

    OK: with 3 moves, the row is within both limits.
    """
}

test "a move is put off until its rack has room" with scenarios {
  expect work_order_for(["1A 4B", "5A! 2B!"], 7, 2) == """
    Rack r1: 2 moves
    Rack r2: no moves

    Work order: do these steps in order.
    Step 1, rack r1
      move a-2 (4.000 A) from phase B to C
      row then: A 6.000, B 2.000, C 4.000
    Step 2, rack r1
      move a-1 (1.000 A) from phase A to B
      row then: A 5.000, B 3.000, C 4.000

    OK: with 2 moves, the row is within both limits.
    """
}

test "a server waits when no move has room" with scenarios {
  expect work_order_for(["1B! 5B 3.5B", "4.5A 3.5A"], 8, 2) == """
    Rack r1: 2 moves
    Rack r2: 1 move

    Work order: do these steps in order.
    Step 1, rack r1
      move a-2 (5.000 A) from phase B to C
      row then: A 8.000, B 4.500, C 5.000
    Step 2, rack r1
      unplug a-3 (3.500 A) from phase B, and leave it off
      row then: A 8.000, B 1.000, C 5.000
    Step 3, rack r2
      move b-1 (4.500 A) from phase A to B
      row then: A 3.500, B 5.500, C 5.000
    Step 4, rack r1
      plug a-3 (3.500 A) into phase A
      row then: A 7.000, B 5.500, C 5.000

    OK: with 3 moves, the row is within both limits.
    """
}

test "a work order prefers no waits to a smaller spread" with scenarios {
  expect work_order_for(["1B 5A! 6A", "1.5B! 7A"], 8, 3) == """
    Rack r1: 2 moves
    Rack r2: 1 move

    Work order: do these steps in order.
    Step 1, rack r1
      move a-1 (1.000 A) from phase B to C
      row then: A 18.000, B 1.500, C 1.000
    Step 2, rack r1
      move a-3 (6.000 A) from phase A to B
      row then: A 12.000, B 7.500, C 1.000
    Step 3, rack r2
      move b-2 (7.000 A) from phase A to C
      row then: A 5.000, B 7.500, C 8.000

    OK: with 3 moves, the row is within both limits.
    """
}

test "a large row gets a single move when one would do" with scenarios {
  racks: [Str] = [
    "2.4C 1.3A 2.9B 1.9A 2.4A!",
    "2.7B 1.7C 1.9B 0.8C 2.1A!",
    "1.1B 1.4C 0.8B 0.9B 2.8B!",
    "2.2A 2.6C 1A 1.7A 1.9B!",
  ]
  expect work_order_for(racks, 16, 2) == """
    Rack r1: 1 move
    Rack r2: no moves
    Rack r3: no moves
    Rack r4: no moves

    Work order: do these steps in order.
    Step 1, rack r1
      move a-3 (2.900 A) from phase B to C
      row then: A 12.600, B 12.100, C 11.800

    OK: with 1 move, the row is within both limits.
    """
}

test "a row that's fine gets no work order" with scenarios {
  expect work_order_for(["3A 4A", "3B 3B", "2C 3C"], 7, 2) == """
    Rack r1: no moves
    Rack r2: no moves
    Rack r3: no moves

    OK: with no moves, the row is within both limits.
    """
}

test "a row with no plan gets no work order" with scenarios {
  expect work_order_for(["5A 5A", "1B 1C!"], 6, 2) == """
    Rack r1: no moves
    Rack r2: no moves

    NO PLAN: no allowed wiring meets both limits. Keep the current wiring.
    """
}

test "a work order takes the place of the racks' lists and the caution" with scenarios {
  with_row("r1,a,4,A,no\nr1,b,4,A,no\nr1,c,4,C,yes\nr2,a,4,B,no\nr2,b,4,B,no\nr2,c,4,B,no", () => {
    run = run_command("plan row.csv --rating 8 --balance-limit 0 --work-order")
    expect run.exit_code == 0 and not run.stdout.contains("CAUTION")
    (above, some(order)) = run.stdout.cut_text("\n\nWork order: ") else panic("there's one")
    expect above.ends_with("Failed searches: none") and not above.contains("  move")
    expect order.starts_with("do these steps in order.\nStep 1, rack r")
  })
}

test "a work order has room for the largest draws, and replaces a tab in a name" with scenarios {
  with_row("r1,big\tone,1000000,A,no\nr1,b,1000000,A,yes\nr1,c,1000000,C,yes", () => {
    run = run_command("plan row.csv --rating 1000000 --balance-limit 0 --work-order")
    expect run.exit_code == 0 and run.stdout == """
      Rack r1: 1 move
        amps        phase A      phase B      phase C       spread
        before  2000000.000        0.000  1000000.000  2000000.000
        after   1000000.000  1000000.000  1000000.000        0.000

      Row: rating 1000000.000 A, balance limit 0.000 A
        amps        phase A      phase B      phase C       spread
        before  2000000.000        0.000  1000000.000  2000000.000
        after   1000000.000  1000000.000  1000000.000        0.000

      Failed searches: none

      Work order: do these steps in order.
      Step 1, rack r1
        move big\u{fffd}one (1000000.000 A) from phase A to B
        row then: A 1000000.000, B 1000000.000, C 1000000.000

      OK: with 1 move, the row is within both limits.

      """
  })
}

test "a work order leaves a failed rack alone, though one move there would do" with scenarios {
  with_row("r1,a,4,A,no\nr1,b,4,B,yes\nr2,a,2,A,no\nr2,b,2,A,no", () => {
    command = "plan row.csv --rating 4 --balance-limit 0 --work-order"
    expect moves_in(run_command(command)) == ["  move a (4.000 A) from phase A to C"]

    Exec.register_once("/proc/self/exe", Script { code: 101 })
    run = run_command(command)
    expect run.exit_code == 0 and moves_in(run).size == 2
    expect run.stdout.starts_with("Rack r1: no moves, as its search failed\n")
    expect run.stdout.contains("  r1 crashed (exit code 101)\n\nWork order: ")
  })
}
