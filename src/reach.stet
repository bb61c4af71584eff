// How far some choices that are still to be made can change a load.
import ./load { Load }
import ./target { Target }

// The most that they can lower each phase, and lower and raise each gap between phases.
pub data Reach { lowest: Load = Load {}, lowest_gaps: Load = Load {}, highest_gaps: Load = Load {} }

// The reach of making one of these changes, or none.
pub fn Reach.of(changes: [Load]) -> Reach {
  var reach = Reach {}
  for change in changes {
    reach.lowest = reach.lowest.lower_of(change)
    reach.lowest_gaps = reach.lowest_gaps.lower_of(change.gaps())
    reach.highest_gaps = reach.highest_gaps.higher_of(change.gaps())
  }

  reach
}

// For each reach, the combined reach of those that follow it.
pub fn after_each(reaches: [Reach]) -> List<Reach> {
  var after = List.filled(reaches.size, Reach {})
  for at in reverse 1..reaches.size {
    after[at - 1] = Reach {
      lowest: after[at].lowest + reaches[at].lowest,
      lowest_gaps: after[at].lowest_gaps + reaches[at].lowest_gaps,
      highest_gaps: after[at].highest_gaps + reaches[at].highest_gaps,
    }
  }

  after
}

// False only if nothing within this reach can bring the load within the target.
pub fn Reach.may_rescue(self, load: Load, target: Target) -> Bool {
  (load + @lowest).heaviest() <= target.max_load
    and (load.gaps() + @lowest_gaps).heaviest() <= target.max_spread
    and (load.gaps() + @highest_gaps).lightest() >= -target.max_spread
}
