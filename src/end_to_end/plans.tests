// What `plan` prints with no work order.
import exec { Script }
import random
import server/scenarios { run_command }
import ../electrician { amps_text }
import ../merge
import ../report { Listing }
import ../row { Rack, Reading }
import ../samples { limits_of, printing, rack_of }
import ../search
import ./machine { like_racks, lines_for, moves_in, with_file, with_row }

// The report's headings, moves and verdict. The electrician checks the rest of it.
fn outline_for(racks: [Rack], rating: Reading, balance: Reading) -> Text {
  var outline = ""
  with_row(lines_for(racks), () => {
    run = run_command("plan row.csv --rating {rating} --balance-limit {balance}")
    outcome = electrician.carry_out(run.stdout, racks, rating.units, balance.units)
    expect run.exit_code == if outcome.is_ok { 0 } else { 1 }
    outline = run.stdout.lines()
      .filter(line => ["Rack", "  move", "OK", "NO PLAN"].any(start => line.starts_with(start)))
      .join("\n")
  })

  outline
}

test "like racks share their odd servers among the phases" with scenarios {
  with_row(like_racks, () => {
    run = run_command("plan row.csv --rating 5 --balance-limit 0")
    expect run.exit_code == 0 and moves_in(run).size == 2
    expect run.stdout.contains("Rack r3: no moves\n")
    expect run.stdout.ends_with("""
      Row: rating 5.000 A, balance limit 0.000 A
        amps    phase A  phase B  phase C  spread
        before   15.000    0.000    0.000  15.000
        after     5.000    5.000    5.000   0.000

      Failed searches: none

      OK: with 2 moves, the row is within both limits.

      """)
    expect run.stderr.count("search started") == 3 and run.stderr.count("plan accepted") == 3
  })
}

test "an untidy file is planned, with its racks in the order that it names them" with scenarios {
  lines: [Str] = [
    "\u{feff}Fixed, Server ,Owner,PHASE,Amps,Rack",
    "No,web,ops,a,3,r2",
    "YES, web ,ops,A,1.25,r1",
    "",
    "yes,db,,A,3.000, r2",
    "yes,db,ops,b,1.250,r1",
    "yes,san,ops,c,3.0,r2",
    "no,spare,ops,B,0,r1",
  ]

  with_file(lines.join("\n"), () => {
    run = run_command("plan row.csv --rating 10 --balance-limit 2")
    expect run.exit_code == 0 and run.stdout == """
      Rack r2: 1 move
        move web (3.000 A) from phase A to B
        amps    phase A  phase B  phase C  spread
        before    6.000    0.000    3.000   6.000
        after     3.000    3.000    3.000   0.000

      Rack r1: no moves
        amps    phase A  phase B  phase C  spread
        before    1.250    1.250    0.000   1.250
        after     1.250    1.250    0.000   1.250

      Row: rating 10.000 A, balance limit 2.000 A
        amps    phase A  phase B  phase C  spread
        before    7.250    1.250    3.000   6.000
        after     4.250    4.250    3.000   1.250

      Failed searches: none

      OK: with 1 move, the row is within both limits.

      """
  })
}

test "a rack whose closest balance is over the rating gets a plan that isn't" with scenarios {
  // The closest balance is 25, 20 and 20 A, but 24, 23 and 18 A meets both limits.
  with_row([7, 8, 9, 11, 12, 18].map(amps => "r1,s{amps},{amps},A,no").join("\n"), () => {
    expect run_command("plan row.csv --rating 24 --balance-limit 6").exit_code == 0
  })
}

test "a row that can't meet the limits is left as it is" with scenarios {
  with_row(like_racks, () => {
    run = run_command("plan row.csv --rating 4.999 --balance-limit 20")
    expect run.exit_code == 1 and moves_in(run).is_empty()
    expect run.stdout.ends_with("meets both limits. Keep the current wiring.\n")
  })
}

test "a row that has too many wirings to try isn't called hopeless" with scenarios {
  set_time_limit(120s)
  with_row(lines_for([rack_of("2A ".repeat(13) + "1A!", "r1")]), () => {
    run = run_command("plan row.csv --rating 9 --balance-limit 9")
    expect run.exit_code == 1 and run.stdout == """
      Rack r1: no moves (9 proposed, but left out)
        amps    phase A  phase B  phase C  spread
        before   27.000    0.000    0.000  27.000
        after    27.000    0.000    0.000  27.000

      Row: rating 9.000 A, balance limit 9.000 A
        amps    phase A  phase B  phase C  spread
        before   27.000    0.000    0.000  27.000
        after    27.000    0.000    0.000  27.000

      Failed searches: none

      NO PLAN: there are too many wirings to try them all, and none that was tried meets both limits. Keep the current wiring.

      """
  })
}

test "a rack's moves may offset another rack" with scenarios {
  expect outline_for([rack_of("6A!", "store"), rack_of("2B 3B 3.4B 4.2B!", "web")], 7, 2) == """
    Rack store: no moves
    Rack web: 2 moves (a fallback plan, to suit the row)
      move s2 (3.000 A) from phase B to C
      move s3 (3.400 A) from phase B to C
    OK: with 2 moves, the row is within both limits.
    """
}

test "a rack's spread may widen, and another phase may match its heaviest" with scenarios {
  expect outline_for([rack_of("4A!", "store"), rack_of("2A 2A! 6B! 4C!", "web")], 6, 0) == """
    Rack store: no moves
    Rack web: 1 move (a fallback plan, to suit the row)
      move s1 (2.000 A) from phase A to C
    OK: with 1 move, the row is within both limits.
    """
}

test "a rack's heaviest phase can't grow by a milliamp, even to save the row" with scenarios {
  expect outline_for([rack_of("4A!", "store"), rack_of("2A 2A! 6B! 4.001C!", "web")], 7, 1) == """
    Rack store: no moves
    Rack web: no moves
    NO PLAN: no allowed wiring meets both limits. Keep the current wiring.
    """
}

test "two racks may share the work of offsetting a third" with scenarios {
  racks = [
    rack_of("10A!", "store"),
    rack_of("2A 2.6A 7B! 3C!", "r1"),
    rack_of("2.2A 3A 3B! 7C!", "r2"),
  ]
  expect outline_for(racks, 15, 2.5) == """
    Rack store: no moves
    Rack r1: 1 move (a fallback plan, to suit the row)
      move s2 (2.600 A) from phase A to C
    Rack r2: 1 move (a fallback plan, to suit the row)
      move s2 (3.000 A) from phase A to B
    OK: with 2 moves, the row is within both limits.
    """
}

test "twelve movable servers get the fewest moves that offset a fixed rack" with scenarios {
  racks = [
    rack_of("9.8A!", "store"),
    rack_of("4.6A 3.8B 3.7B 1.7A", "r1"),
    rack_of("1.3A 5.7B 4.8B 4.8A", "r2"),
    rack_of("4.4C 4.7B 3A 1.7B", "r3"),
  ]

  expect outline_for(racks, 19, 1) == """
    Rack store: no moves
    Rack r1: 2 moves (a fallback plan, to suit the row)
      move s1 (4.600 A) from phase A to C
      move s4 (1.700 A) from phase A to C
    Rack r2: 2 moves (a fallback plan, to suit the row)
      move s1 (1.300 A) from phase A to B
      move s2 (5.700 A) from phase B to C
    Rack r3: 1 move (a fallback plan, to suit the row)
      move s4 (1.700 A) from phase B to C
    OK: with 5 moves, the row is within both limits.
    """
}

// Neither move helps alone: the large server only fits on B once all the small ones have left.
test "a large server may trade places with a whole phase of small ones" with scenarios {
  set_time_limit(120s)
  webs = each("1B ".repeat(16), "0.6B 0.75B 0.9B 0.97B 1.04B 1.1B 1.23B 1.4B ".repeat(2))
  racks = [rack_of("16A 8C! {webs}", "r1"), rack_of("8A!", "store")]
  (listing, option): (Listing, Str) = each((:by_rack, ""), (:work_order, " --work-order"))
  with_row(lines_for(racks), () => {
    run = run_command("plan row.csv --rating 20 --balance-limit 10{option}")
    _ = electrician.carry_out(run.stdout, racks, 20_000, 10_000, listing)
    expect run.exit_code == 0
    expect run.stdout.ends_with("\nOK: with 17 moves, the row is within both limits.\n")
  })
}

test "that's found even when it's the only wiring that fits" with scenarios {
  set_time_limit(120s)
  racks = [rack_of("16A 15.5C! " + "1B ".repeat(13), "r1"), rack_of("8A!", "store")]
  webs = List.filled_by(13, at => "  move s{at + 3} (1.000 A) from phase B to A\n")
  expect outline_for(racks, 23, 10)
    == "Rack r1: 14 moves (a fallback plan, to suit the row)\n"
      + "  move s1 (16.000 A) from phase A to B\n"
      + webs.join("")
      + "Rack store: no moves\nOK: with 14 moves, the row is within both limits."
}

test "a row that already meets both limits gets no moves, however uneven its racks" with scenarios {
  servers = "r1,a-1,3,A,no\nr1,a-2,4,A,no\nr2,b-1,3,B,no\nr2,b-2,3,B,no\n"
  with_row(servers + "r3,c-1,2,C,no\nr3,c-2,3,C,no", () => {
    run = run_command("plan row.csv --rating 7 --balance-limit 2")
    expect run.exit_code == 0 and moves_in(run).is_empty()
    expect run.stdout.count(": no moves (1 proposed, but left out)\n") == 3
    expect run.stdout.ends_with("\nOK: with no moves, the row is within both limits.\n")

    Exec.register_once("/proc/self/exe", Script { code: 101 })
    rerun = run_command("plan row.csv --rating 7 --balance-limit 2")
    expect rerun.exit_code == 0 and moves_in(rerun).is_empty()
    expect rerun.stdout.contains("Failed searches:\n  r1 crashed (exit code 101)\n\n")
  })
}

test "a row that needs moves gets each rack's first plan, though fewer would do" with scenarios {
  servers = "r1,a-1,3,A,no\nr1,a-2,3,A,yes\nr1,a-3,3,C,yes\n"
  with_row(servers + "r2,b-1,1,A,no\nr2,b-2,1,A,yes\nr2,b-3,1,B,yes", () => {
    run = run_command("plan row.csv --rating 10 --balance-limit 2")
    expect run.exit_code == 0
      and moves_in(run)
        == ["  move a-1 (3.000 A) from phase A to B", "  move b-1 (1.000 A) from phase A to C"]
  })
}

test "moves that would overload the breaker partway come with a caution" with scenarios {
  // Each phase will have 8 A, but a move onto A or B, made first, puts more than that on it.
  with_row("r1,a,4,A,no\nr1,b,4,A,no\nr1,c,4,C,yes\nr2,a,4,B,no\nr2,b,4,B,no\nr2,c,4,B,no", () => {
    run = run_command("plan row.csv --rating 8 --balance-limit 0")
    expect run.exit_code == 0 and moves_in(run).size == 3
    expect run.stdout.ends_with("""
      Failed searches: none

      CAUTION: partway through these moves, the breaker could be over its rating.
        phase A could carry 12.000 A
        phase B could carry 16.000 A
      To avoid that, take every listed server off its old phase before putting any on its new one.

      OK: with 3 moves, the row is within both limits.

      """)
  })
}

test "for any file, carrying out what's printed gives the merged plan" (seed: u64) with scenarios {
  var rng = random.new(seed)
  racks = electrician.awkward_row(edit rng)
  (rating, balance) = electrician.limits_for(edit rng, racks)
  hung = min(rng.below(3), racks.size)
  options =
    "--rating {amps_text(rating)} --balance-limit {amps_text(balance)} --jobs {1 + rng.below(4)}"

  breaker = limits_of(rating, balance)
  searches = List.filled_by(racks.size, at => {
    plans = search.propose(racks[at], breaker.rack_tolerance(racks), breaker.rack_headroom(racks))
    printing(racks[at], plans, if at < hung { :timed_out } else { :exited(0) })
  })

  plan = merge.merge(searches, breaker)
  with_row(lines_for(racks), () => {
    for _ in 0..hung {
      Exec.register_once("/proc/self/exe", Script { steps: [:sleep(1h)] })
    }

    run = run_command("plan row.csv {options} --timeout 2s")
    outcome = electrician.carry_out(run.stdout, racks, rating, balance)
    expect outcome.racks == plan.racks and outcome.failed == List.filled_by(hung, at => at)
    expect run.exit_code == if outcome.is_ok { 0 } else { 1 }
  })
}

test "quotes within a line are read, and servers may differ only in case" with scenarios {
  lines: [Str] = [
    "rack,server,amps,phase,fixed,notes",
    `r1,db,3,A,no,"was on B, then C, 19"" deep"`,
    `"r1",DB,3,B,no,""`,
    `r1,web,2,C,yes,"A,B"`,
  ]

  with_file(lines.join("\r\n") + "\r\n", () => {
    run = run_command("plan row.csv --rating 16 --balance-limit 4")
    expect run.exit_code == 0 and run.stdout == """
      Rack r1: no moves
        amps    phase A  phase B  phase C  spread
        before    3.000    3.000    2.000   1.000
        after     3.000    3.000    2.000   1.000

      Row: rating 16.000 A, balance limit 4.000 A
        amps    phase A  phase B  phase C  spread
        before    3.000    3.000    2.000   1.000
        after     3.000    3.000    2.000   1.000

      Failed searches: none

      OK: with no moves, the row is within both limits.

      """
  })
}
