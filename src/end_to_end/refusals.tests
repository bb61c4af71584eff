// What `plan` says of a wrong file or option.
import server/scenarios { CommandResult, run_command }
import ../samples { header }
import ./machine { like_racks, with_file, with_row }

fn expect_refused(file: Str, message: Str) {
  with_file(file, () => {
    expect run_command("plan row.csv --rating 16 --balance-limit 4")
      == CommandResult { exit_code: 2, stderr: "rebalance: row.csv: {message}\n" }
  })
}

test "a file that's missing or wrong is refused" with scenarios {
  with_row("r1,web,1,D,no", () => {
    expect run_command("plan x --rating 1 --balance-limit 1")
      == CommandResult { exit_code: 2, stderr: "rebalance: \"x\": no such file or folder\n" }
    expect run_command("plan row.csv --rating 1 --balance-limit 1") == CommandResult {
      exit_code: 2,
      stderr: "rebalance: row.csv: line 2: phase has to be A, B or C\n",
    }
  })
}

test "a mistake in a server's line is refused in its own words" with scenarios {
  (servers, message) = each(
    ("", "line 1: there are no servers"),
    ("r1,,3,A,no", "line 2: the rack and the server each need a name"),
    ("r1,a,3,A,", "line 2: fixed has to be yes or no"),
    (
      "r1,a,3,A,no\n\nr1,b,2.0005,B,no",
      "line 4: amps has to be a number from 0 to 1000000, with at most 3 decimal places",
    ),
    (
      "r1,db,3,A,yes\nr2,db,3,B,no\nr1, db ,3,C,no",
      "line 4: this rack already has a server of that name",
    ),
    (
      "r1,db,3,A,yes\nr1,db\u{200b},3,A,no",
      "line 3: a name differs from an earlier one only in ways that can't be seen",
    ),
  )
  expect_refused("{header}{servers}\n", message)
}

test "so is a mistake in the header" with scenarios {
  expect_refused(
    "rack,server,amps,phase\n",
    "line 1: the first line has to name the columns rack, server, amps, phase and fixed",
  )
  expect_refused(
    "rack,server,amps,phase,fixed,Rack\n",
    `"two columns have the same name, on line 1"`,
  )
}

test "a mistake in the CSV itself is refused in quotes, with its line last" with scenarios {
  (servers, message) = each(
    ("r1,a,3,A,no\nr1,b,3,B", "a row has a different number of cells than the header, on line 3"),
    (
      "r1,19\" db,3,A,no",
      "an unquoted cell contains a quote, on line 2 (put the whole cell in quotes, and double any quote inside it)",
    ),
    (
      "r1,\"19\" db,3,A,no",
      "there's text after a cell's closing quote, on line 2 (a quote inside a quoted cell has to be doubled)",
    ),
    (
      "r1,a,3,A,no\rr1,b,3,B,no",
      "a CR isn't followed by an LF, on line 2 (a line has to end in LF or CRLF)",
    ),
  )
  expect_refused("{header}{servers}\n", "\"{message}\"")
}

test "a line break inside quotes is refused, at the line where they open" with scenarios {
  (servers, line) = each(
    ("r1,a,3,A,no,\nr1,b,3,B,no,\"\nr1,c,30,A,no\"\n", 3),
    ("r1,a,3,A,no,\nr1,b,3,B,no,\"\rr1,c,30,A,no,\"\n", 3),
    ("r1,a,3,A,no,\"new in May\nsee the log\"\nr1,b,3,B,no,\n", 2),
  )

  with_file("rack,server,amps,phase,fixed,notes\n{servers}", () => {
    expect run_command("plan row.csv --rating 16 --balance-limit 4") == CommandResult {
      exit_code: 2,
      stderr: "rebalance: row.csv: line {line}: a quote has to close before any line break, as "
        + "each record is one line\n",
    }
  })
}

test "a rack that's typed as both r1 and R1 is refused" with scenarios {
  others = "r2,c,5,A,yes\nr2,d,5,C,yes\nr3,e,5,A,yes\nr3,f,5,C,yes"
  with_row("r1,a,5,A,no\nR1,b,5,B,yes\n{others}", () => {
    expect run_command("plan row.csv --rating 12 --balance-limit 4 --work-order") == CommandResult {
      exit_code: 2,
      stderr: "rebalance: row.csv: line 3: the rack's name differs from an earlier one only in "
        + "case, or in case and in ways that can't be seen\n",
    }
  })
}

test "a wrong option is refused by name" with scenarios {
  (options, name) = each(
    ("--balance-limit 1", "--rating"),
    ("--rating 1", "--balance-limit"),
    ("--rating=-1 --balance-limit 1", "--rating"),
    ("--rating 1 --balance-limit 0.0001", "--balance-limit"),
    ("--rating 1 --balance-limit 1 --timeout 0s", "--timeout"),
    ("--rating 1 --balance-limit 1 --jobs 0", "--jobs"),
    ("--rating 1 --balance-limit 1 --back-out", "--back-out needs --work-order"),
  )

  with_row(like_racks, () => {
    run = run_command("plan row.csv {options}")
    expect run.exit_code == 2 and run.stdout == "" and run.stderr.lines()[0].contains(name)
  })
}
