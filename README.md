# Row Rebalance Run

Plans new phases for the servers in a data-center row. It runs one balancing search for each rack, as a separate process with a time limit, and merges their plans so that the row's shared breaker stays within its rating and its balance limit. If no choice of the plans does that, it goes on to a last resort, in which racks may offset each other. If that finds nothing, it says so and moves nothing. A row that already meets both limits gets no moves. It runs on Linux.

## Running it
Build it with `stet release -o out/rebalance`, and then:

    out/rebalance plan examples/row.csv --rating 16 --balance-limit 4

| Option | Meaning |
|-|-|
| `--rating AMPS` | The most that any phase of the row's breaker may carry |
| `--balance-limit AMPS` | The most that the row's heaviest and lightest phases may differ by. The report calls that difference the *spread* |
| `--timeout DURATION` | The time limit for each rack's search (default: `10s`) |
| `--jobs N` | How many searches run at once (default: one for each CPU) |
| `--work-order` | Take the fewest moves, and list them as steps that are safe to do in order. See [A work order](#a-work-order) |
| `--back-out` | Also list the steps that would undo the work order. It needs `--work-order`. See [A back-out](#a-back-out) |

The file is CSV, with a line for each server. `phase` is A, B or C, and `fixed` is yes or no.

    rack,server,amps,phase,fixed
    r1,web-1,4.2,A,no
    r1,db-1,6.5,A,yes

**Each record is one line.** A cell in quotes may hold commas and doubled quotes, but no line break (LF or CR), even in the header or a note, since two stray quotes could then hide a server. Such a file is refused, with the number of the line where the quote opens.

Spell a rack's name the same way on every line. A file with both `r1` and `R1` is refused, at the first line with the second spelling. Case does matter in servers' names.

The report has each rack's moves and loads, and then the row's loads, the searches that failed and the verdict. Each search's start and end are logged on standard error.

    Rack r2: 1 move
      move gpu-1 (9.000 A) from phase A to C
      amps    phase A  phase B  phase C  spread
      before   18.000    7.500    0.000  18.000
      after     9.000    7.500    9.000   1.500

    Row: rating 16.000 A, balance limit 4.000 A
      amps    phase A  phase B  phase C  spread
      before   32.800    9.500    0.000  32.800
      after    15.500   13.600   13.200   2.300

    Failed searches: none

    OK: with 3 moves, the row is within both limits.

The limits hold once all the moves are made. Without `--work-order`, the list isn't put in an order that keeps to them along the way. So if some of the moves, made before the rest, could push a phase over the rating, a CAUTION above the verdict says so. It's then safe to take every listed server off its old phase first, and only then put them on their new ones.

The CAUTION covers only the row's breaker. A rack's own phase can carry more partway through the moves than its heaviest does now, with no warning. So **if your racks have breakers of their own, use `--work-order`**, whose steps keep each rack within its present heaviest load.

It exits with 0 if the plan meets both limits, even if some searches failed, with 1 if there's no plan, with 2 for a wrong file or option, and with 3 if the report couldn't be written.

## When there's no plan
A wiring is *allowed* when:
- fixed servers stay where they are, and so does every server of a rack whose search failed; and
- no rack's heaviest phase carries more than that rack's heaviest phase does now. Equal is allowed, and it may be a different phase.

The last resort may take any allowed wiring, even one that widens a rack's spread, or that the rack's search didn't propose. Its answer is exact for a row with **up to 12 servers that may move**. Such a row gets a plan whenever an allowed wiring meets both limits, with the fewest moves, and of those the smallest row spread. A larger row gets the best found in a fixed amount of work, which takes two or three seconds, so its report is repeatable too. That includes plans in which many moves only help together, as when one large server trades places with a whole phase of small ones.

A larger row's plan may have moves to spare, and **a wiring that fits can still be missed**. When there are too many loads to keep track of, nearby ones count as the same, and the more servers and the more different draws there are, the coarser that gets. So a miss is likeliest when the wiring only just meets the limits, or only just keeps a rack within its heaviest phase, even if the row has room to spare. No margin is sure to be enough.

The first of these lines is printed only when it's certain. Only a larger row can get the second. If any search failed, for any reason, the third takes their place: mend the cause, or raise `--timeout`, and run it again.

    NO PLAN: no allowed wiring meets both limits. Keep the current wiring.
    NO PLAN: there are too many wirings to try them all, and none that was tried meets both limits. Keep the current wiring.
    NO PLAN: none was found, but a search failed, so another run may find one. Keep the current wiring.

## A work order
With `--work-order`, the report has one list, for an electrician to follow from the top. It takes the CAUTION's place, and a rack's section has only its count of moves and its loads. Each step gives the row's loads, to check against a meter. With no moves, or NO PLAN, there's no work order.

    Work order: do these steps in order.
    Step 1, rack r1
      move a-2 (5.000 A) from phase B to C
      row then: A 8.000, B 4.500, C 5.000
    Step 2, rack r1
      unplug a-3 (3.500 A) from phase B, and leave it off
      row then: A 8.000, B 1.000, C 5.000
    Step 3, rack r2
      move b-1 (4.500 A) from phase A to B
      row then: A 3.500, B 5.500, C 5.000
    Step 4, rack r1
      plug a-3 (3.500 A) into phase A
      row then: A 7.000, B 5.500, C 5.000

Every step is *safe*: the phase that it puts a server on then carries at most the rating in the row, and in that rack at most what the rack's heaviest phase carried before the work began. The balance limit applies only to the finished wiring. Where there's no room for a move, as in a swap, the server *waits*: one step unplugs it, and a later one plugs it in. That counts as one move.

The searches still run, and a failed rack stays as it is. But the plan may be any allowed wiring that meets both limits, even if the racks' own plans fit. It has the fewest moves, then the fewest servers that wait, then the smallest row spread, and then the least draw waiting. That's exact for **up to 12 servers that may move**. A larger row gets the best found in a fixed amount of work, which adds two or three seconds, and a single move whenever one would do. Twelve racks of thirty usually get the fewest moves, or one or two more, but that isn't sure, and the report doesn't say when there are moves to spare. They're likeliest in racks that have little room and many different draws, or under a very tight limit, and a row of thousands of servers may get many. More servers may wait than need to, as well. A row that gets a plan without the option always gets one with it, in no more moves.

The steps go rack by rack if that's safe. Otherwise they're reordered, with a waiting server unplugged late and plugged in early. The same input gives the same work order, unless a search fails.

## A back-out
With `--work-order --back-out`, a second work order comes between the first and the verdict, for when the work is called off. It undoes the steps, last first: a move becomes a move back, a plug becomes an unplug, and an unplug becomes a plug into the old phase. Each keeps the number of the step that it undoes, so start at the last step that was done, and work down. Its `row then` has the row's loads from before that step.

    Back-out: to undo the work, start at the last step that you did.
    Undo step 3, rack r1
      unplug a-3 (3.500 A) from phase B, and leave it off
      row then: A 4.500, B 2.000, C 5.000
    Undo step 2, rack r1
      move a-1 (5.000 A) from phase C to B
      row then: A 4.500, B 7.000, C 0.000
    Undo step 1, rack r1
      plug a-3 (3.500 A) into phase C
      row then: A 4.500, B 7.000, C 3.500

Backing out brings back the old spread, but its steps have to be safe, like any work order's. So **a row that starts with a phase over the rating gets no back-out**, since undoing the work would overload that phase again. It gets this line in its place:

    No back-out: undoing the work would put the breaker back over its rating.

With no moves, or NO PLAN, there's neither. The option changes nothing else in the report, or the exit code.

## What's proved, checked and tested
**Proved** of any report that `plan` prints, whatever the file holds and whatever the searches print. The proofs start from the servers as they were read, and end at what the report is to say. Reading each line of the file, and most of the report's wording and layout, are only tested.

*The servers*
- The report is about the file that was named, and the limits that were given.
- The file gives as many servers as it has lines, not counting the header and empty lines, and no line has a CR inside it. The racks have just those servers. Each rack is there once.
- No two racks are printed with the same name, and nor are two servers of a rack. An ordinary name is printed as it is.
- No two racks have the same name once it's been put in one case. Putting it in one case is only tested.

*The plan*
- Every server ends in its own rack, with its own draw and on exactly one phase. A fixed server doesn't move.
- A rack gets no moves unless its search exited cleanly, with plans that give each server one phase and move no fixed one. Such plans are never refused as malformed.
- The loads and spreads that go into the tables are those before and after the moves, for each rack and for the row.

*The list of moves, without `--work-order`*
- Making the listed moves, by the printed names, gives the plan. Each move has its server's draw and the phase that it's on now, and no server is listed twice.
- Moves of different servers in a rack, or between different phases, never print as the same line.
- If the moves, in any order, could push a phase of the row over the rating and above its present load, the report has a CAUTION. There's none for a rack's own load on the way.
- Unless the last resort is used, a rack gets one of its own search's plans whole, or no moves. Its heaviest phase then carries no more than its heaviest does now.

*The back-out*
- From whichever step the work stopped at, the back-out's steps can be done, are safe, give their loads, and leave every server plugged in on its old phase.
- It's withheld only from a row that starts over the rating.

*The verdict*
- A row that already meets both limits gets an OK, and no move is listed.
- If the verdict is NO PLAN, no move is listed, and the current wiring really does break a limit.
- It says that no allowed wiring meets both limits only when none does, and no search failed.
- With no plan, it puts that down to a failed search just when there was one.
- With up to 12 servers that may move, there's a plan whenever an allowed wiring meets both limits.
- It exits with 0 just when it has printed an OK, and with 1 just when it has printed a NO PLAN.

**Checked on every run:** before a plan is called OK, the row's loads are added up again, exactly, and compared with the rating and the balance limit. It's proved that this check is right and can't be skipped, and that it's made on the row that the listed moves give. A wiring from the last resort is also checked for leaving any rack's heaviest phase with more than that rack's heaviest has now. A work order's wiring gets both checks, and its moves are counted against those of the plan without the option.

A work order's steps are then rehearsed in order, in exact arithmetic. Each has to name a server that changes phase, find it on its old phase or else unplugged, and be safe, and the last has to leave every server plugged in as the tables say. The loads after each step come from that rehearsal. It's proved that the rehearsal accepts only such steps, that its loads are right, and that it can't be skipped. If a plan ever failed any of these checks, the program would stop with no report.

**Only tested,** since the proofs stop here:
- Reading the options, splitting a line into cells, and reading its names, draw, phase and fixed mark. Generated files check that a valid file is accepted, that each server is just as its line says, that a quote left open is refused at its own line, and that names which differ only invisibly are refused, as are racks' names which differ only in case. Every letter that has a case is tried.
- Running and timing the processes, sending each its rack, telling whose output and exit status is whose, and the log. Scripts time out and kill real searches.
- That the racks' own plans are used when some choice of them fits, and that it's the best choice. That the last resort gives a small row the fewest moves, and then the smallest spread. The searches, the merge and the last resort are compared with brute force on small inputs.
- That the last resort finds a plan for a larger row. A script checks that it finds the fewest moves for three rows of 200 servers, and a plan for one of 8,000. Generated rows of full racks, built around a wiring that fits with half an amp to spare, have to get a plan.
- That a work order has the best plan, the rack-by-rack order when that's safe, and short waits. Small rows are compared with brute force over every wiring and every order of steps, and larger ones over every single move. A script checks that rows of 200 and 360 servers get the fewest moves, and that one of 8,000 comes within a tenth of that. Generated rows of twelve like racks with little room have to come within two moves of an exact count.
- That `--back-out` changes neither the plan nor its work order. Generated rows, and two large ones, are run with and without it.
- That a search leaves no rack worse off. A row of just one small rack gets a plan if any wiring meets the limits and leaves it no worse off.
- Laying out the tables, the words after a rack's name, the list of failed searches, the verdict's words after `OK`, `NO PLAN` or `NO PLAN: no allowed wiring`, and the lines of a CAUTION, a work order or a back-out, with their order and their numbers. On generated rows, a separate reader carries out the printed report, and checks its moves, loads, counts, timeouts, caution or steps, and verdict. It backs out from every step. Scripts check the moves, steps and loads for rows of up to 2,000 racks.

The proofs are about runs that get as far as a report. They don't rule out a crash or a hang.
