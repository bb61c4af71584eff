// Chooses the plan for a work order, which may be any allowed wiring that meets the limits. The
// searches propose, and an exact check decides.
import ./limits { Limits }
import ./merge { Plan }
import ./move_sets
import ./ranking { Ranking }
import ./rewiring { Change }
import ./row { Rack }
import ./searched { Searched }
import ./sweep
import ./trim

// How much work the searches may do for a large row. It's a count and not a time, so that a row
// gets the same plan on every run.
const default_budget = 80_000_000

// Returns the best plan that's found, with the merged one as the plan to beat.
pub fn improve(
  merged: Plan,
  searches: [Searched],
  breaker: Limits,
  budget: Int = default_budget,
) -> Plan {
  claim result == merged
    or (result.verdict is :within_limits
      and breaker.hold_for(result.racks)
      and searched.all_allow(searches, result.racks))

  claim if breaker.hold_for(searches.map(search => search.rack)) { result == merged }

  // A row that had a plan still has one, in no more moves.
  claim if merged.verdict is :within_limits {
    result.verdict is :within_limits
      and move_count(searches, result.racks) <= move_count(searches, merged.racks)
  }

  if merged.verdict is :impossible or breaker.are_met_by(searches.map(search => search.rack)) {
    return merged
  }

  changes = best_changes(merged, searches, breaker, budget) else return merged
  racks = rewiring.racks_after(searches, changes)
  if not breaker.are_met_by(racks) { panic("the plan breaks a limit") }
  if merged.verdict is :within_limits
      and move_count(searches, racks) > move_count(searches, merged.racks) {
    panic("the plan has more moves than the merged one")
  }

  Plan { verdict: :within_limits, racks }
}

fn best_changes(merged: Plan, searches: [Searched], breaker: Limits, budget: Int) -> List<Change>? {
  current = searches.map(search => search.rack)
  var best = Ranking(current, breaker)
  if merged.verdict is :within_limits {
    changes = rewiring.changes_between(current, merged.racks)
    best.offer(changes, best.meter.row_after(changes).spread())
  }

  servers = rewiring.worth_moving(searches)
  if move_sets.offer_smallest(edit best, servers, breaker, budget / 4) {
    return best.best_changes()
  }

  trim.improve(edit best, servers, breaker, budget - budget / 4)

  // If there's still no plan, the last resort has already swept the row in vain.
  trimmed = try best.best_changes()
  swept = sweep.best_changes(searches, breaker, trimmed.size - 1, budget / 6) else return trimmed

  // The sweep doesn't look at waits, so its plan is trimmed too.
  best.offer(swept, best.meter.row_after(swept).spread())
  trim.improve(edit best, servers, breaker, budget / 4)
  best.best_changes()
}

fn move_count(searches: [Searched], racks: [Rack]) -> Int {
  List.filled_by(searches.size, at => searches[at].rack.moves_to(racks[at].wiring())).sum()
}
