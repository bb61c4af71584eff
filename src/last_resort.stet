// Looks for any allowed wiring that meets the limits, when no choice of the racks' plans does.
//
// `bounds` first rules out a row that's plainly hopeless. A small row then goes to `exhaustive`. A
// large one goes to `anneal`, and if that finds nothing, to `sweep`.
import ./anneal
import ./bounds
import ./exhaustive
import ./limits { Limits }
import ./rewiring
import ./row { Rack }
import ./searched { Searched }
import ./sweep

// `found` has the row as it will be. `impossible` means that no allowed wiring meets the limits,
// and `gave_up` that some were never tried.
pub type Answer = found(List<Rack>) | impossible | gave_up

pub fn find(searches: [Searched], breaker: Limits) -> Answer {
  claim if result is :found(racks) { searched.all_allow(searches, racks) }
  claim if result is :impossible { breaker.are_out_of_reach(searches) }
  claim if result is :gave_up { searched.movable_in(searches) > 12 }

  if bounds.rule_out(searches, breaker) { return :impossible }
  changes = if searches.sum(search => search.movable_count()) <= rewiring.max_exact {
    exhaustive.best_changes(searches, breaker) else return :impossible
  } else {
    // Annealing is better at meeting a limit to the milliamp, and the sweep at rearranging a rack.
    anneal.best_changes(searches, breaker)
      else sweep.best_changes(searches, breaker)
      else return :gave_up
  }

  :found(rewiring.racks_after(searches, changes))
}
