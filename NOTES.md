# Notes

## Open questions about the spec
- **What does "if that isn't possible" cover?** The spec has each rack searched alone, and the merge pick among the results. So it's taken to mean that no choice among the racks' plans meets the limits. A wiring that no search proposed may still meet them, such as one that unbalances a rack to offset another. The report says only what was tried.
- **Does a rack have a breaker of its own?** The spec gives no rating for one. To be safe, a search never proposes a plan that loads a rack's heaviest phase more than it's loaded now, or that widens the rack's spread.

## Rules that must always hold
1. A plan never puts more on a phase of the row's breaker than its rating.
2. A plan never leaves the row's heaviest and lightest phases further apart than the balance limit.
3. If no plan meets both limits, I'm told so, and nothing moves.
4. Every server ends on exactly one phase. None is lost or counted twice.
5. A server that I marked fixed never moves.
6. A rack whose search timed out, crashed or returned a malformed plan stays as it is.
