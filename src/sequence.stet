// Decides which servers have to wait, and the order in which the others move.
//
// A waiting server is least in the way if it's unplugged first and plugged in last. Those last
// steps are always safe, since no phase then carries more than it will in the finished wiring.
import ./meter { Meter }
import ./row { Amps }
import ./steps { Change, Step }

pub data Sequence { waiting: List<Change>, moving: List<Change> }

pub fn Sequence.waiting_draw(self) -> Amps { @waiting.sum(change => Amps(change.draw)) }

pub fn Sequence.steps(self) -> List<Step> {
  @waiting.map(change => Step { action: :unplug, change })
    + @moving.map(change => Step { action: :move, change })
    + @waiting.map(change => Step { action: :plug, change })
}

// Returns the sequence with the fewest servers that wait, and then the least draw waiting, or none
// if more than `max_waits` have to. It keeps the changes in their order if that's safe. They have
// to end in an allowed wiring within the rating. The meter is left as it was.
pub fn find(edit meter: Meter, changes: [Change], max_waits: Int) -> Sequence? {
  // A set of changes has a bit for each.
  sets = 1 << changes.size
  for waits in 0..=max_waits {
    var found = List<Sequence>()
    for set in 0..sets {
      if set.count_ones() != waits { continue }
      var sequence = Sequence { waiting: members(changes, set), moving: [] }
      var seen = List.filled(sets, false)
      for change in sequence.waiting { meter.apply(:unplug, change) }
      is_found = move_the_rest(edit meter, changes, set, edit seen, edit sequence.moving)
      for change in sequence.waiting { meter.undo(:unplug, change) }
      if is_found { found.push(sequence) }
    }

    if found.min_by(each => each.waiting_draw()) is some(best) { return best }
  }

  none
}

fn members(changes: [Change], set: Int) -> List<Change> {
  var chosen = List<Change>()
  for at, change in changes {
    if set & (1 << at) != 0 { chosen.push(change) }
  }

  chosen
}

// Adds a safe order for the changes that aren't done to `moving`, or returns false if there's none.
// The loads depend only on which are done, so a set that has been seen needn't be tried again.
fn move_the_rest(
  edit meter: Meter,
  changes: [Change],
  done: Int,
  edit seen: List<Bool>,
  edit moving: List<Change>,
) -> Bool {
  if done.count_ones() == changes.size { return true }
  seen[done] = true

  for at, change in changes {
    next = done | (1 << at)
    if seen[next] or not meter.has_room(change) { continue }
    meter.apply(:move, change)
    moving.push(change)
    is_found = move_the_rest(edit meter, changes, next, edit seen, edit moving)
    meter.undo(:move, change)
    if is_found { return true }
    _ = moving.pop()
  }

  false
}
