// What `--back-out` adds to a work order.
import random
import server/scenarios { run_command }
import ../electrician
import ../row { Rack, Reading }
import ../samples { reading }
import ./machine { lettered, lines_for, with_row }

fn back_out_for(racks: [Str], rating: Reading, balance: Reading) -> Text {
  added_by_back_out(lettered(racks), rating, balance)
}

// What --back-out adds above the verdict. All else has to be just as it is without the option.
fn added_by_back_out(racks: [Rack], rating: Reading, balance: Reading) -> Text {
  var added = ""
  with_row(lines_for(racks), () => {
    command = "plan row.csv --rating {rating} --balance-limit {balance} --work-order"
    (plain, run) = (run_command(command), run_command("{command} --back-out"))
    verdict = (plain.stdout.lines().last() else panic("there's a verdict")) + "\n"
    above = plain.stdout.trim_suffix(verdict)
    expect run.exit_code == plain.exit_code
    expect run.stdout.starts_with(above) and run.stdout.ends_with(verdict)
    _ = electrician.carry_out(
      run.stdout, racks, rating.units, balance.units, :work_order_and_back_out,
    )
    added = run.stdout[above.size..run.stdout.size - verdict.size]
  })

  added
}

test "a back-out moves a server back to its old phase" with scenarios {
  expect back_out_for(["5.5A 4B 5.5A!"], 12, 3) == """
    Back-out: to undo the work, start at the last step that you did.
    Undo step 1, rack r1
      move a-1 (5.500 A) from phase C to A
      row then: A 11.000, B 4.000, C 0.000


    """
}

test "a back-out goes last first, and keeps the steps' numbers" with scenarios {
  expect back_out_for(["5.5B 2B!", "3A 2.5A!"], 16, 3) == """
    Back-out: to undo the work, start at the last step that you did.
    Undo step 2, rack r2
      move b-1 (3.000 A) from phase B to A
      row then: A 5.500, B 2.000, C 5.500
    Undo step 1, rack r1
      move a-1 (5.500 A) from phase C to B
      row then: A 5.500, B 7.500, C 0.000


    """
}

test "a back-out unplugs what was plugged, and plugs what was unplugged" with scenarios {
  expect back_out_for(["5B 4.5A 3.5C 2B!"], 8, 2) == """
    Back-out: to undo the work, start at the last step that you did.
    Undo step 3, rack r1
      unplug a-3 (3.500 A) from phase B, and leave it off
      row then: A 4.500, B 2.000, C 5.000
    Undo step 2, rack r1
      move a-1 (5.000 A) from phase C to B
      row then: A 4.500, B 7.000, C 0.000
    Undo step 1, rack r1
      plug a-3 (3.500 A) into phase C
      row then: A 4.500, B 7.000, C 3.500


    """
}

test "a back-out goes back through the racks while a server waits" with scenarios {
  expect back_out_for(["1C 4B 4.5B", "6A 1C 1A!"], 9, 1) == """
    Back-out: to undo the work, start at the last step that you did.
    Undo step 4, rack r1
      unplug a-3 (4.500 A) from phase A, and leave it off
      row then: A 1.000, B 6.000, C 6.000
    Undo step 3, rack r2
      move b-1 (6.000 A) from phase B to A
      row then: A 7.000, B 0.000, C 6.000
    Undo step 2, rack r1
      plug a-3 (4.500 A) into phase B
      row then: A 7.000, B 4.500, C 6.000
    Undo step 1, rack r1
      move a-2 (4.000 A) from phase C to B
      row then: A 7.000, B 8.500, C 2.000


    """
}

test "a row that's fine, or has no plan, gets no back-out" with scenarios {
  expect back_out_for(["5.5A 4B 5.5A!"], 12, 11) == ""
  expect back_out_for(["5.5A 4B 5.5A!"], each(12, 10), 1) == ""
}

test "a row that starts over the rating is told why it has no back-out" with scenarios {
  expect back_out_for(["5.5A 4B 5.5A!"], 11, 3).starts_with("Back-out: ")
  expect back_out_for(["5.5A 4B 5.5A!"], 10.999, 3)
    == "No back-out: undoing the work would put the breaker back over its rating.\n\n"
}

test "such a row still gets its work order" with scenarios {
  with_row("r1,a-1,6,A,no\nr1,a-2,5,A,yes\nr1,a-3,4.5,B,yes", () => {
    run = run_command("plan row.csv --rating 8 --balance-limit 2 --work-order --back-out")
    expect run.exit_code == 0 and run.stdout.ends_with("""
      Work order: do these steps in order.
      Step 1, rack r1
        move a-1 (6.000 A) from phase A to C
        row then: A 5.000, B 4.500, C 6.000

      No back-out: undoing the work would put the breaker back over its rating.

      OK: with 1 move, the row is within both limits.

      """)
  })
}

test "for any file, --back-out changes nothing else" (seed: u64) with scenarios {
  var rng = random.new(seed)
  racks = electrician.awkward_row(edit rng)
  (rating, balance) = electrician.limits_for(edit rng, racks)
  _ = added_by_back_out(racks, reading(rating), reading(balance))
}
