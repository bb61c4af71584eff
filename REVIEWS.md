# Reviews

Both bugs below have since been fixed, and the owner has decided each of the gaps. README.md says what holds now.

## 2027-01-07, a second look
The code is the same as in the review below, so its bug and its gaps still stand. One more bug was found. No printed step was found to be unsafe or wrong.

### Bug: a work order for twelve like racks takes 32 moves where 18 would do
This makes twelve racks of thirty servers, all built and wired alike:

    { echo rack,server,amps,phase,fixed
      for r in $(seq 12); do
        seq 5 | sed "s/.*/r$r,db-A&,3,A,no/"
        seq 5 | sed "s/.*/r$r,web-A&,2.5,A,no/"
        for p in B C; do
          seq 2 | sed "s/.*/r$r,db-$p&,3,$p,no/"
          seq 8 | sed "s/.*/r$r,web-$p&,2.5,$p,no/"
        done
      done
    } > row.csv
    rebalance plan row.csv --rating 350 --balance-limit 5 --work-order

**The right answer** is close to 18 moves, which is the fewest. The row carries 330, 312 and 312 A. In each of any three racks, move one `db` from A to B, three `web` from B to C, and two `db` from C to B. Those racks then carry 24.5, 27.5 and 27.5 A, where their heaviest phase carried 27.5 A, and the row carries 321, 316.5 and 316.5 A. Only one server in each has to wait: unplug `db-C1`, move `web-B1`, `db-C2`, `web-B2`, `web-B3` and `db-A1`, and plug `db-C1` in. A separate program found each of those steps safe.

The work order's ticket (TICKET.md in commit 9d881d2) says that every move is an outage, and that "Twelve racks of thirty servers should take seconds, and come close to the fewest moves." README.md promises only the best found, but it warns of "many moves to spare" just for "a row of thousands of servers".

**The program** says OK with 32 moves in eleven racks, and 10 servers wait. That's 14 needless outages, with no failed search and no hint that there's a shorter way. The limit needn't be tight:

| `--balance-limit` | Fewest moves | The program's |
|-|-|-|
| 4 | 20 | 38 |
| 5 | 18 | 32 |
| 6 | 16 | 25 |
| 8 | 15 | 22 |
| 10 | 11 | 17 |

It's uncommon. Of 476 generated rows of twelve like racks, six got at least 45% more moves than the fewest, such as 51 for 29, and 36 for 20. All 140 rows of other shapes got the fewest.

### Gaps for the owner to decide
1. **A rack that's typed as both `r1` and `R1` can be overloaded by a "safe" step.** NOTES.md says that case matters in names, so they count as two racks. Take `r1,a,5,A,no` and `R1,b,5,B,yes`, and two other racks that each have a fixed 5 A on A and on C. At `--rating 12 --balance-limit 4 --work-order`, `a` moves to B, so the real rack carries 10 A on a phase where its heaviest carried 5 A. With one spelling it's NO PLAN. The only sign is that the report has both headings. Should rack names that differ only in case be refused, as look-alikes are?
2. **Stray quotes can also hide a line that has all its commas, if the line before it ends in a lone CR.** With a column for notes, `r1,b,3,B,no,"`, a CR, and `r1,c,30,A,no,"` are read as one server, and the row was called OK at `--rating 16`. It takes a file with mixed line ends, since a lone CR outside quotes is refused, so it's unlikely. Should it be refused along with gap 2 below?

### What was tried
The review below had exact answers only for rows of up to 12 servers that may move. This one used a separate, exact solver for larger rows, with the program built by `stet release`.
- 616 rows of up to several hundred servers: like racks, racks wired in rotation or by model, racks on only two phases, racks that are already even, and a few large servers among small ones. Each could meet its limits, and each got a plan. On 159 of them, a separate program followed the whole work order, and any back-out from the last step.
- 120 rows of 12 movable servers at the tightest limits that they could meet. Each got the fewest moves, in under half a second.
- Killing a search, stopping one, and writing junk into one's reply, with `--work-order --back-out`. Each was listed rightly, and its rack got no steps.
- Deleting the program and overwriting the file during a run, which changed nothing. SIGINT, SIGTERM and SIGHUP, which left no search running. SIGCHLD ignored or blocked, one CPU, and an empty environment.
- Repeated and malformed options, ditto marks, inch marks, decimal commas, blank and repeated columns, and NUL bytes.

## 2027-01-07, after `--back-out`
One bug was found. No printed plan, work order or back-out was found to be unsafe or wrong.

### Bug: NO PLAN for a row of 19 servers, though a wiring meets both limits with room to spare
This makes the input, in which 17 servers may move:

    { echo rack,server,amps,phase,fixed
      echo r1,gpu,16,A,no
      echo r1,db,8,C,yes
      seq 16 | sed 's/.*/r1,web-&,1,B,no/'
      echo store,array,8,A,yes
    } > row.csv
    rebalance plan row.csv --rating 20 --balance-limit 10

**The right answer** is an OK. The row carries 24, 16 and 8 A. Move `gpu` to B, eight web servers to A and the other eight to C, and it carries 16 A on every phase. That's 4 A under the rating, with a spread of 0 where 10 A would do. It's allowed, since no fixed server moves, and r1's heaviest phase carries 16 A both before and after. Given that wiring as its file, the program says OK even at `--rating 16 --balance-limit 0`.

SPEC.md keeps the current wiring only if meeting the limits "isn't possible", and README.md excuses a larger row only for missing "a wiring that only just meets the limits".

**The program** exits with 1, with no failed search, and leaves phase A 4 A over the rating:

    NO PLAN: there are too many wirings to try them all, and none that was tried meets both limits. Keep the current wiring.

It does the same with `--work-order`, at `--rating 23 --balance-limit 100`, and at `--rating 100 --balance-limit 11`. The round numbers don't matter. Of 25 generated rows of this shape, with 12 to 20 small servers of 0.6 to 1.4 A, each had a wiring with 2 A of rating and 4 A of spread to spare. All 25 got NO PLAN, and 23 did with `--work-order` too.

### Gaps for the owner to decide
Each of these was seen, and is as README.md or NOTES.md describes it.
1. **A rack can be overloaded partway, with no CAUTION.** Without `--work-order`, only the row's breaker is watched during the moves. Take r1 with movable servers of 3 A on A and 2 A on B and a fixed 3 A on C, and another rack with a fixed 1 A on A. At `--rating 16 --balance-limit 0`, the two movable servers swap. Whichever goes first, a phase of r1 then carries 5 A, where its heaviest carried 3 A. That could trip a rack's own breaker. Should there be a CAUTION for it?
2. **A stray quote can still hide a server, if its line also lacks a comma.** With a sixth column for notes, the line `r1,b,3,B,no,"` followed by `r1,c,30,A,no"` is read as one server. The 30 A is left out without a word, and the row was called OK at `--rating 16`. Should any record of several lines that has a second phase in it be refused?
3. **"No allowed wiring meets both limits" is also the verdict when the searches just failed.** Four racks of 30 servers got it at `--timeout 300ms`, and got a plan at the default. With a hard limit of 256 open files and `--jobs 128`, 1,878 of 2,000 searches couldn't start, and the verdict was the same. The failures are listed above it, but the line and the exit code are those of a row that can't be mended. Should it say that another run may help?
4. **A row that starts over the rating gets no back-out,** and the README's first example is one. NOTES.md already asks about this.

### What was tried
- 4,000 small rows, with ties, zero draws, huge draws and limits at the very edge, with and without `--work-order --back-out`. A separate program followed every step and undo. Every verdict matched brute force, and so did each work order's moves, waits, spread and waiting draw.
- 300 rows of up to 320 servers, each built from a known wiring. Nine got NO PLAN in both modes, one only without `--work-order`, and one got 47 moves where 20 would do. All eleven had a balance limit of 0, and draws to the milliamp.
- Many equal draws, 2,000 swaps, a rack of 3,000 servers, and 5,000 racks. None took over 5 s. A rack of 30 servers takes about half a second to search, which would explain the minutes that 4,000 such racks were seen to take.
- Files that were cut short, doubled, linked or piped in, or had odd line ends, encodings, quotes, numbers or names.
- Very short and very long time limits, up to 2,000 jobs, a paused run, a stalled log, and closed or full streams.
