// Chooses the plan for a work order, which may be any allowed wiring that meets the limits. The
// searches propose, and an exact check decides.
//
// It starts from the merged plan. `move_sets` goes first, and settles a small row, or a large one
// that needs only a few moves. Any other row's best plan so far goes to `trim`. Then `sweep` looks
// for one with fewer moves, and if it finds one, that's trimmed too.
import ./limits { Limits }
import ./merge { Plan }
import ./move_sets
import ./ranking { Ranking }
import ./rewiring { Change }
import ./row { Rack }
import ./searched { Searched }
import ./sweep
import ./trim

// How much work each search may do for a large row. These are counts and not times, so that a row
// gets the same plan on every run, and changing one changes some rows' plans. Each search has its
// own, whatever the others spend. A step is a unit of `Meter.work`.
data Budget { move_set_steps: Int, trim_steps: Int, sweep_tries: Int, retrim_steps: Int }

const default_budget = Budget {
  // The sets multiply with each move that's added, so more steps would reach little further.
  move_set_steps: 20_000_000,

  // Trimming gets the most, since it may start from a plan that has many moves to spare.
  trim_steps: 60_000_000,

  // The sweep counts the ways that it tries, and gets about as many as in the last resort.
  sweep_tries: 13_333_333,

  // The sweep's plan has few moves to spare, so it needs less trimming.
  retrim_steps: 20_000_000,
}

// Returns the best plan that's found, with the merged one as the plan to beat.
pub fn improve(
  merged: Plan,
  searches: [Searched],
  breaker: Limits,
  budget: Budget = default_budget,
) -> Plan {
  claim result == merged
    or (result.verdict is :within_limits
      and breaker.hold_for(result.racks)
      and searched.all_allow(searches, result.racks))

  claim if breaker.hold_for(searches.map(search => search.rack)) { result == merged }

  // A row that had a plan still has one, in no more moves.
  claim if merged.verdict is :within_limits {
    result.verdict is :within_limits
      and move_count(searches, result.racks) <= move_count(searches, merged.racks)
  }

  if merged.verdict is :impossible or breaker.are_met_by(searches.map(search => search.rack)) {
    return merged
  }

  changes = best_changes(merged, searches, breaker, budget) else return merged
  racks = rewiring.racks_after(searches, changes)
  if not breaker.are_met_by(racks) { panic("the plan breaks a limit") }
  if merged.verdict is :within_limits
      and move_count(searches, racks) > move_count(searches, merged.racks) {
    panic("the plan has more moves than the merged one")
  }

  Plan { verdict: :within_limits, racks }
}

fn best_changes(
  merged: Plan,
  searches: [Searched],
  breaker: Limits,
  budget: Budget,
) -> List<Change>? {
  current = searches.map(search => search.rack)
  var best = Ranking(current, breaker)
  if merged.verdict is :within_limits {
    changes = rewiring.changes_between(current, merged.racks)
    best.offer(changes, best.meter.row_after(changes).spread())
  }

  servers = rewiring.worth_moving(searches)
  if move_sets.offer_smallest(edit best, servers, breaker, budget.move_set_steps) {
    return best.best_changes()
  }

  trim.improve(edit best, servers, breaker, budget.trim_steps)

  // If there's still no plan, the last resort has already swept the row in vain.
  trimmed = try best.best_changes()
  swept =
    sweep.best_changes(searches, breaker, trimmed.size - 1, budget.sweep_tries) else return trimmed

  // The sweep doesn't look at waits, so its plan is trimmed too.
  best.offer(swept, best.meter.row_after(swept).spread())
  trim.improve(edit best, servers, breaker, budget.retrim_steps)
  best.best_changes()
}

fn move_count(searches: [Searched], racks: [Rack]) -> Int {
  List.filled_by(searches.size, at => searches[at].rack.moves_to(racks[at].wiring())).sum()
}
