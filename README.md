# Row Rebalance Run

This program tells an electrician which servers in a data-center row to move to another phase, so that the breaker that feeds the whole row is neither overloaded nor out of balance. You give it a file of servers and two limits. It prints the moves, with the loads before and after them. If it finds no plan, it says so and moves nothing, and a row that already meets both limits gets no moves. It runs on Linux.

## Planning a row
Build the program with `stet release -o out/rebalance`. It reads a CSV file that has a line for each server, with its rack, its measured draw, its phase (A, B or C), and whether it's fixed (yes or no). A fixed server never moves.

```console
$ cat examples/row.csv
rack,server,amps,phase,fixed
r1,web-1,4.2,A,no
r1,web-2,4.1,A,no
r1,db-1,6.5,A,yes
r1,cache-1,2,B,no
r2,gpu-1,9,A,no
r2,gpu-2,9,A,no
r2,san-1,7.5,B,yes
```

This command plans that row so that no phase carries more than 16 A, and the heaviest and lightest phases differ by at most 4 A. The report calls that difference the *spread*. Each example here shows the whole report, but not the log that goes to standard error.

```console
$ out/rebalance plan examples/row.csv --rating 16 --balance-limit 4
Rack r1: 2 moves
  move web-1 (4.200 A) from phase A to C
  move web-2 (4.100 A) from phase A to B
  amps    phase A  phase B  phase C  spread
  before   14.800    2.000    0.000  14.800
  after     6.500    6.100    4.200   2.300

Rack r2: 1 move
  move gpu-1 (9.000 A) from phase A to C
  amps    phase A  phase B  phase C  spread
  before   18.000    7.500    0.000  18.000
  after     9.000    7.500    9.000   1.500

Row: rating 16.000 A, balance limit 4.000 A
  amps    phase A  phase B  phase C  spread
  before   32.800    9.500    0.000  32.800
  after    15.500   13.600   13.200   2.300

Failed searches: none

OK: with 3 moves, the row is within both limits.
```

The program runs a search for each rack, as a separate process with a time limit, and merges their plans. The log says when each search starts and ends. A rack whose search times out, crashes or returns a malformed plan stays as it is, and is listed under `Failed searches`.

**The limits hold once all the moves are made,** and this list isn't put in an order that keeps to them along the way. If some of the moves, made before the rest, could push a phase over the rating, a CAUTION above the verdict says so. It's then safe to take every listed server off its old phase first, and only then put them on their new ones.

The CAUTION covers only the row's breaker. A rack's own phase can carry more partway through the moves than its heaviest does now, with no warning. So **if your racks have breakers of their own, use `--work-order`**.

## Taking a work order to the row
With `--work-order`, the program looks for the fewest moves, and lists them as steps to do in order, which need no CAUTION. Each step gives the row's loads, to check against a meter. With `--back-out` as well, it adds the steps that undo the work, in case it's called off.

```console
$ cat examples/swap.csv
rack,server,amps,phase,fixed
r1,web-1,5,B,no
r1,web-2,4.5,A,no
r1,cache-1,3.5,C,no
r1,db-1,2,B,yes
$ out/rebalance plan examples/swap.csv --rating 8 --balance-limit 2 --work-order --back-out
Rack r1: 2 moves
  amps    phase A  phase B  phase C  spread
  before    4.500    7.000    3.500   3.500
  after     4.500    5.500    5.000   1.000

Row: rating 8.000 A, balance limit 2.000 A
  amps    phase A  phase B  phase C  spread
  before    4.500    7.000    3.500   3.500
  after     4.500    5.500    5.000   1.000

Failed searches: none

Work order: do these steps in order.
Step 1, rack r1
  unplug cache-1 (3.500 A) from phase C, and leave it off
  row then: A 4.500, B 7.000, C 0.000
Step 2, rack r1
  move web-1 (5.000 A) from phase B to C
  row then: A 4.500, B 2.000, C 5.000
Step 3, rack r1
  plug cache-1 (3.500 A) into phase B
  row then: A 4.500, B 5.500, C 5.000

Back-out: to undo the work, start at the last step that you did.
Undo step 3, rack r1
  unplug cache-1 (3.500 A) from phase B, and leave it off
  row then: A 4.500, B 2.000, C 5.000
Undo step 2, rack r1
  move web-1 (5.000 A) from phase C to B
  row then: A 4.500, B 7.000, C 0.000
Undo step 1, rack r1
  plug cache-1 (3.500 A) into phase C
  row then: A 4.500, B 7.000, C 3.500

OK: with 2 moves, the row is within both limits.
```

Every step is *safe*: the phase that it puts a server on then carries at most the rating in the row, and in that rack at most what the rack's heaviest phase carried before the work began. The balance limit applies only to the finished wiring. Where there's no room for a move, as in this swap, the server *waits*: one step unplugs it, and a later one plugs it in. That counts as one move.

The steps go rack by rack if that's safe. Otherwise they're reordered, with a waiting server unplugged late and plugged in early. With no moves, or no plan, there's no work order and no back-out.

To back out, start at the undo that has the number of the last step that you did, and work down. That brings back the old spread, but an undo has to be safe like any step. So **a row that starts with a phase over the rating gets no back-out**, and the first example's row, at 16 A, would get this line in its place:

    No back-out: undoing the work would put the breaker back over its rating.

`--back-out` changes nothing else in the report, or the exit code.

## Options, the file and exit codes
| Option | Meaning |
|-|-|
| `--rating AMPS` | The most that any phase of the row's breaker may carry |
| `--balance-limit AMPS` | The most that the row's heaviest and lightest phases may differ by |
| `--timeout DURATION` | The time limit for each rack's search (default: `10s`) |
| `--jobs N` | How many searches run at once (default: one for each CPU) |
| `--work-order` | Take the fewest moves, and list them as steps that are safe to do in order |
| `--back-out` | Also list the steps that would undo the work order. It needs `--work-order` |

**Each record of the file is one line.** A cell in quotes may hold commas and doubled quotes, but no line break (LF or CR), even in the header or a note, since two stray quotes could then hide a server. Such a file is refused, with the number of the line where the quote opens.

Spell a rack's name the same way on every line. A file with both `r1` and `R1` is refused, at the first line with the second spelling. Case does matter in servers' names. [NOTES.md](NOTES.md) has the finer rules.

The program exits with 0 if the plan meets both limits, even if some searches failed, with 1 if there's no plan, with 2 for a wrong file or option, and with 3 if the report couldn't be written.

## Which plan you get
A plan's wiring is always *allowed*, which means that:
- fixed servers stay where they are, and so does every server of a rack whose search failed; and
- no rack's heaviest phase carries more than that rack's heaviest phase does now. Equal is allowed, and it may be a different phase.

Without `--work-order`, each rack gets one of its own search's plans whole, or no moves. If no such choice meets the limits, a *last resort* may take any allowed wiring, even one that widens a rack's spread to offset another rack. It looks for the fewest moves, and then the smallest row spread.

With `--work-order`, the plan may be any allowed wiring, even if the racks' own plans fit. The program looks for the fewest moves, then the fewest servers that wait, then the smallest row spread, and then the least draw waiting. A row that gets a plan without the option always gets one with it, in no more moves.

The last resort and the work order are exact for a row with **up to 12 servers that may move**. A larger row gets the best found in a fixed amount of work, which takes two or three seconds for each of them. The same input gives the same report, unless a search fails.

**In a larger row, a wiring that fits can be missed.** Plans in which many moves only help together can be found, but the more servers and the more different draws there are, the coarser the search gets. A miss is likeliest when the wiring only just meets the limits, or only just keeps a rack within its heaviest phase, even if the row has room to spare. No margin is sure to be enough.

**A larger row's plan may also have moves to spare,** and the report doesn't say when. Its work order has a single move whenever one would do. Twelve racks of thirty usually get the fewest moves, or one or two more, but that isn't sure. Spare moves are likeliest in racks that have little room and many different draws, or under a very tight limit, and a row of thousands of servers may get many. More servers may wait than need to, as well.

With no plan, the report ends in one of these lines:

    NO PLAN: no allowed wiring meets both limits. Keep the current wiring.
    NO PLAN: there are too many wirings to try them all, and none that was tried meets both limits. Keep the current wiring.
    NO PLAN: none was found, but a search failed, so another run may find one. Keep the current wiring.

The first is printed only when it's certain, and only a larger row can get the second. If any search failed, the third takes their place: mend the cause, or raise `--timeout`, and run it again.

## What you can rely on
The proofs start from the servers as they were read, and end at what the report is to say. They hold whatever the searches print, but they don't rule out a crash or a hang.

**These are checked on every run,** in exact arithmetic. It's proved that the checks are right and can't be skipped. If one failed, the program would stop with no report.
- A plan that's called OK meets both limits, and loads no rack's heaviest phase more than it's loaded now.
- A work order's steps, done in order, are safe, give their loads, and leave every server plugged in as the tables say.

**These are proved:**
- The file gives as many servers as it has lines, not counting the header and empty ones. Each ends in its own rack, on exactly one phase. No two racks are printed with the same name, and nor are two servers of a rack.
- A fixed server doesn't move, and nor does any in a rack whose search failed. A good reply from a search is never refused as malformed.
- The listed moves give the plan, and the tables' loads are those before and after them.
- Without a work order, there's a CAUTION if the moves, in any order, could push a phase of the row over the rating and above its present load.
- From any step, a back-out is safe, gives its loads, and leaves every server plugged in on its old phase. It's withheld only from a row that starts over the rating.
- A row that already meets both limits gets an OK and no moves. With up to 12 servers that may move, there's a plan whenever an allowed wiring meets both limits.
- A NO PLAN lists no moves, and the current wiring really does break a limit. It says that no allowed wiring fits only when none does, and blames a failed search just when there was one.
- The exit code is 0 just when an OK was printed, and 1 just when a NO PLAN was.

**These are only tested:**
- Reading the options and each line's cells, and telling which names look alike or differ only in case, are tested by examples and on generated files.
- Running and timing the searches, telling whose reply is whose, and the log are tested with simulated processes, and with real ones that hang or are killed.
- Small rows are compared with brute force, to test that the plan is the best one, that its steps go rack by rack when that's safe and keep waits short, and that a search leaves its rack no worse off.
- Rows of up to 8,000 servers test that a larger row gets a plan, that its work order has few moves, and that `--back-out` changes nothing else.
- Most of the report's wording and layout, including the printed lines of a CAUTION, a work order and a back-out, is tested by a separate reader that carries out what's printed.
