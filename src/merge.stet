// Merges the racks' plans into one for the row. The picker proposes, or else the last resort does,
// and an exact check decides.
import ./last_resort
import ./limits { Limits }
import ./load { Load }
import ./picker { Choice, Choices, Cost }
import ./row { Rack, Wiring }
import ./searched { Searched }

// It's about the allowed wirings, in which a rack whose search failed stays as it is. `impossible`
// means that none meets the limits, and `gave_up` that some were never tried.
pub type Verdict = within_limits | impossible | gave_up

// `racks` is the row as it will be once the plan is carried out.
pub data Plan { verdict: Verdict, racks: List<Rack> }

// The rack is as it was, or else is wired just as one of the search's plans says.
pub spec fn is_on_offer(search: Searched, rack: Rack) -> Bool {
  rack == search.rack
    or (search.outcome is :proposed(plans) and any plan in plans { row.is_wired_as(rack, plan) })
}

pub fn merge(searches: [Searched], limits: Limits, budget: Int = picker.default_budget) -> Plan {
  // The verdict is the truth about the row that the plan leaves.
  claim (result.verdict is :within_limits) == limits.hold_for(result.racks)

  claim searched.all_allow(searches, result.racks)
  claim if result.verdict is :impossible { limits.are_out_of_reach(searches) }
  claim if result.verdict is :gave_up { searched.movable_in(searches) > 12 }

  // Short of the last resort, a rack gets one of its own search's plans whole, or no moves.
  claim if last_resort.find never called {
    every at, search in searches { is_on_offer(search, result.racks[at]) }
  }

  // Nothing moves if no plan was found, or in a rack whose search failed.
  claim every at, search in searches {
    if result.verdict is not :within_limits or search.outcome is not :proposed(_) {
      result.racks[at] == search.rack
    }
  }

  // A row that already meets both limits gets no moves.
  claim if limits.hold_for(searches.map(search => search.rack)) {
    result.racks == searches.map(search => search.rack)
  }

  current = searches.map(search => search.rack)
  if limits.are_met_by(current) { return Plan { verdict: :within_limits, racks: current } }

  racks = match pick_plans(searches, limits, budget) {
    some(picked) => picked
    none => match last_resort.find(searches, limits) {
      :found(found) => found
      :impossible => return Plan { verdict: :impossible, racks: current }
      :gave_up => return Plan { verdict: :gave_up, racks: current }
    }
  }

  if not limits.are_met_by(racks) { panic("the plan breaks a limit") }
  Plan { verdict: :within_limits, racks }
}

// Returns none if no choice among the racks' plans was found to fit.
fn pick_plans(searches: [Searched], limits: Limits, budget: Int) -> List<Rack>? {
  claim if result is some(racks) {
    searched.all_allow(searches, racks)
      and every at, search in searches { is_on_offer(search, racks[at]) }
  }

  choices = searches.map(search => choices_for(search))
  picks = try picker.pick(choices, limits, budget)
  List.filled_by(searches.size, at => rewire(searches[at], picks[at]))
}

// The ways that a rack may be wired: its search's plans in their order, and then as it is now. A
// search isn't trusted to keep the rack's heaviest phase from growing.
fn wirings_for(search: Searched) -> List<Wiring> {
  claim every wiring in result { search.rack.allows(wiring) }

  rack = search.rack
  :proposed(plans) = search.outcome else return [rack.wiring()]
  plans.filter(plan => rack.rewired(plan).peak() <= rack.peak()) + [rack.wiring()]
}

fn choices_for(search: Searched) -> Choices {
  rack = search.rack
  wirings = wirings_for(search)
  has_moves = rack.moves_to(wirings[0]) > 0
  wirings.map(wiring => {
    moves = rack.moves_to(wiring)
    cost = Cost { dropped_racks: if has_moves and moves == 0 { 1 } else { 0 }, moves }
    Choice { load: Load.of_rack(rack.rewired(wiring)), cost }
  })
}

fn rewire(search: Searched, pick: Size) -> Rack {
  claim search.allows(result)
  claim is_on_offer(search, result)

  search.rack.rewired(wirings_for(search)[pick])
}
