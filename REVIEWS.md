# Reviews

## 2027-01-07, after `--back-out`
One bug was found. No printed plan, work order or back-out was found to be unsafe or wrong.

### Bug: NO PLAN for a row of 19 servers, though a wiring meets both limits with room to spare
This makes the input, in which 17 servers may move:

    { echo rack,server,amps,phase,fixed
      echo r1,gpu,16,A,no
      echo r1,db,8,C,yes
      seq 16 | sed 's/.*/r1,web-&,1,B,no/'
      echo store,array,8,A,yes
    } > row.csv
    rebalance plan row.csv --rating 20 --balance-limit 10

**The right answer** is an OK. The row carries 24, 16 and 8 A. Move `gpu` to B, eight web servers to A and the other eight to C, and it carries 16 A on every phase. That's 4 A under the rating, with a spread of 0 where 10 A would do. It's allowed, since no fixed server moves, and r1's heaviest phase carries 16 A both before and after. Given that wiring as its file, the program says OK even at `--rating 16 --balance-limit 0`.

SPEC.md keeps the current wiring only if meeting the limits "isn't possible", and README.md excuses a larger row only for missing "a wiring that only just meets the limits".

**The program** exits with 1, with no failed search, and leaves phase A 4 A over the rating:

    NO PLAN: there are too many wirings to try them all, and none that was tried meets both limits. Keep the current wiring.

It does the same with `--work-order`, at `--rating 23 --balance-limit 100`, and at `--rating 100 --balance-limit 11`. The round numbers don't matter. Of 25 generated rows of this shape, with 12 to 20 small servers of 0.6 to 1.4 A, each had a wiring with 2 A of rating and 4 A of spread to spare. All 25 got NO PLAN, and 23 did with `--work-order` too.

### Gaps for the owner to decide
Each of these was seen, and is as README.md or NOTES.md describes it.
1. **A rack can be overloaded partway, with no CAUTION.** Without `--work-order`, only the row's breaker is watched during the moves. Take r1 with movable servers of 3 A on A and 2 A on B and a fixed 3 A on C, and another rack with a fixed 1 A on A. At `--rating 16 --balance-limit 0`, the two movable servers swap. Whichever goes first, a phase of r1 then carries 5 A, where its heaviest carried 3 A. That could trip a rack's own breaker. Should there be a CAUTION for it?
2. **A stray quote can still hide a server, if its line also lacks a comma.** With a sixth column for notes, the line `r1,b,3,B,no,"` followed by `r1,c,30,A,no"` is read as one server. The 30 A is left out without a word, and the row was called OK at `--rating 16`. Should any record of several lines that has a second phase in it be refused?
3. **"No allowed wiring meets both limits" is also the verdict when the searches just failed.** Four racks of 30 servers got it at `--timeout 300ms`, and got a plan at the default. With a hard limit of 256 open files and `--jobs 128`, 1,878 of 2,000 searches couldn't start, and the verdict was the same. The failures are listed above it, but the line and the exit code are those of a row that can't be mended. Should it say that another run may help?
4. **A row that starts over the rating gets no back-out,** and the README's first example is one. NOTES.md already asks about this.

### What was tried
- 4,000 small rows, with ties, zero draws, huge draws and limits at the very edge, with and without `--work-order --back-out`. A separate program followed every step and undo. Every verdict matched brute force, and so did each work order's moves, waits, spread and waiting draw.
- 300 rows of up to 320 servers, each built from a known wiring. Nine got NO PLAN in both modes, one only without `--work-order`, and one got 47 moves where 20 would do. All eleven had a balance limit of 0, and draws to the milliamp.
- Many equal draws, 2,000 swaps, a rack of 3,000 servers, and 5,000 racks. None took over 5 s. A rack of 30 servers takes about half a second to search, which would explain the minutes that 4,000 such racks were seen to take.
- Files that were cut short, doubled, linked or piped in, or had odd line ends, encodings, quotes, numbers or names.
- Very short and very long time limits, up to 2,000 jobs, a paused run, a stalled log, and closed or full streams.
