# Notes

## Rules that must always hold
1. A plan never puts more on a phase of the row's breaker than its rating, or leaves the row's heaviest and lightest phases further apart than the balance limit.
2. If no plan meets both limits, I'm told so, and nothing moves. I'm told that no allowed wiring meets them only when none does, and no search failed.
3. Every server in my file ends on exactly one phase. None is left out without a word, or counted twice.
4. A server never moves if I marked it fixed, or if its rack's search timed out, crashed or returned a malformed plan.
5. No plan loads a rack's heaviest phase more than it's loaded now.
6. Two spellings of one rack's name that differ only in case are never planned as two racks.
7. A row that already meets both limits gets no moves.
8. Following the report gives the loads that it prints, and leaves every server plugged in. That goes for a list of moves, a work order, and a back-out from wherever the work stopped.
9. If the moves could push a phase of the row over the rating on the way, I'm warned, or else given a work order.
10. Every step of a work order or a back-out is safe, when the steps are done in order. They touch only the servers that change phase, and neither moves one twice.
11. A row that gets a plan without `--work-order` gets one with it, in no more moves.

## Other rules
**The file**
- Currents, in the file and the options, run from 0 to 1,000,000 amps with at most three decimal places. Anything finer is refused, not rounded.
- Columns may come in any order, and others are ignored, but no two may have the same name. Case doesn't matter in column names, phases, or yes and no. Spaces around a cell are dropped, and empty lines are skipped.
- A server's name has to be unique in its rack, and may be used again in another. A blank name or `fixed` is refused, and so is a file with no servers.
- Racks' names are compared in any alphabet, so `straße` and `STRASSE` differ only in case. The Turkish ı and İ count as cases of i.
- A control character or a direction mark in a name is printed as U+FFFD. A file is refused if two racks, or two servers of one rack, would then look alike, since a move could be made on the wrong one. Names look alike if they differ only in invisible characters, in the kind or number of spaces, or in how an accent is encoded. A name with nothing visible is blank. Letters that only resemble each other, such as O and 0, or a Latin and a Cyrillic a, count as different.

**The searches**
- A rack's first plan stops once the rack's spread is within its equal share of what the row can afford, so loose limits mean few moves or none. No plan that a search proposes widens its rack's spread.
- A rack of up to 12 movable servers gets its best plan, in the fewest moves. A larger one gets the best found in a fixed amount of work.
- Besides its first plan, a search offers up to seven fallbacks: the closest balance, plans that leave the rack's unevenness on other phases, and the closest balance that keeps to the rack's share of the rating, or comes nearest to it. If any of them is malformed, all are refused. One that would load the rack's heaviest phase more isn't malformed, and is just passed over, as such a first plan is.
- A search's time limit runs from its own start. One that couldn't start is listed as crashed. A failed search isn't run again.
- The searches run even if the row already meets both limits, and those that fail are listed.

**The merge** (with `--work-order`, its plan is only the one to beat)
- If every rack's first plan fits together, all are kept. Otherwise, whichever limit would be broken, the merge drops the moves of as few racks as it can, using fallbacks where they help, then takes the fewest moves, and then the smallest spread. The last resort isn't tried if such a choice fits, even if it would take fewer moves.
- With too many combinations to try, the merge follows the most promising. Its plan may then not be the cheapest, and if it finds none, the last resort is tried.
- A rack that gets no moves, though its first plan had some, is headed as in `no moves (1 proposed, but left out)`.
- If no search failed, a row with more than 12 servers that may move is told that no allowed wiring meets the limits just when none would even if each server's draw could be split among the phases.

**The work order**
- A phase that starts over the rating may stay over it for some steps. Nothing is put on it until there's room, not even a server that draws nothing.
- Several servers may be waiting at the same time.
