// Looks for any allowed wiring that meets the limits, when no choice of the racks' plans does.
import ./anneal
import ./bounds
import ./exhaustive
import ./limits { Limits }
import ./row { Phase, Rack }
import ./searched { Searched }
import ./steps
import ./sweep

// A row is searched in full if no more of its servers than this may move.
pub const max_exact = 12

// `found` has the row as it will be. `impossible` means that no allowed wiring meets the limits,
// and `gave_up` that some were never tried.
pub type Answer = found(List<Rack>) | impossible | gave_up

pub fn find(searches: [Searched], breaker: Limits) -> Answer {
  claim if result is :found(racks) { searched.all_allow(searches, racks) }
  claim if result is :impossible { breaker.are_out_of_reach(searches) }
  claim if result is :gave_up { searched.movable_in(searches) > 12 }

  if bounds.rule_out(searches, breaker) { return :impossible }
  phases = if searches.sum(search => search.movable_count()) <= max_exact {
    exhaustive.best_phases(searches, breaker) else return :impossible
  } else {
    large_row_phases(searches, breaker) else return :gave_up
  }

  :found(rewire_row(searches, phases))
}

// Annealing is the better at meeting a limit to the milliamp, and the sweep at rearranging a rack.
fn large_row_phases(searches: [Searched], breaker: Limits) -> List<Phase>? {
  anneal.best_phases(searches, breaker)
    else steps.phases_after(searches, try sweep.best_changes(searches, breaker))
}

// `phases` has a phase for each server that may move, in the row's order.
pub fn rewire_row(searches: [Searched], phases: [Phase]) -> List<Rack> {
  claim searched.all_allow(searches, result)

  var racks = List<Rack>(), used = 0
  for search in searches {
    racks.push(rewire(search, phases[used..]))
    used += search.movable_count()
  }

  racks
}

fn rewire(search: Searched, phases: [Phase]) -> Rack {
  claim search.allows(result)

  var rack = copy search.rack, used = 0
  for at, server in search.rack.servers {
    if not search.may_move(server) { continue }
    rack.servers[at].phase = phases[used]
    used += 1
  }

  if rack.peak() > search.rack.peak() { panic("the last resort overloads a rack") }
  rack
}
