// Decides which servers have to wait, and the order in which the others move.
//
// A waiting server is least in the way if it's unplugged first and plugged in last. Those last
// steps are always safe, since no phase then carries more than it will in the finished wiring.
import random
import ./meter { Meter }
import ./rewiring { Change }
import ./row { Amps }
import ./steps { Step }

// Every sequence is tried for up to this many changes.
const max_exact = 12

// More changes than that get this many attempts, divided by the square of their number.
const attempt_budget = 200_000

pub data Sequence { waiting: List<Change>, moving: List<Change> }

pub fn Sequence.waiting_draw(self) -> Amps { @waiting.sum(change => Amps(change.draw)) }

pub fn Sequence.steps(self) -> List<Step> {
  @waiting.map(change => Step { action: :unplug, change })
    + @moving.map(change => Step { action: :move, change })
    + @waiting.map(change => Step { action: :plug, change })
}

// Returns the sequence with the fewest servers that wait, and then the least draw waiting, or none
// if more than `max_waits` have to. For many changes, it's the best that was found. The changes
// keep their order if that's safe. They have to end in an allowed wiring that's within the rating.
// The meter is left as it was.
pub fn find(edit meter: Meter, changes: [Change], max_waits: Int) -> Sequence? {
  if changes.size <= max_exact {
    try_every_sequence(edit meter, changes, max_waits)
  } else {
    try_some_sequences(edit meter, changes, max_waits)
  }
}

fn try_every_sequence(edit meter: Meter, changes: [Change], max_waits: Int) -> Sequence? {
  // A set of changes has a bit for each.
  sets = 1 << changes.size
  for waits in 0..=max_waits {
    var found = List<Sequence>()
    for set in 0..sets {
      if set.count_ones() != waits { continue }
      var sequence = Sequence { waiting: members(changes, set), moving: [] }
      var seen = List.filled(sets, false)
      for change in sequence.waiting { meter.unplug(change) }
      is_found = move_the_rest(edit meter, changes, set, edit seen, edit sequence.moving)
      for change in sequence.waiting { meter.plug(change.reversed()) }
      if is_found { found.push(sequence) }
    }

    if found.min_by(each => each.waiting_draw()) is some(best) { return best }
  }

  none
}

fn members(changes: [Change], set: Int) -> List<Change> {
  var chosen = List<Change>()
  for at, change in changes {
    if set & (1 << at) != 0 { chosen.push(change) }
  }

  chosen
}

// Adds a safe order for the changes that aren't done to `moving`, or returns false if there's none.
// The loads depend only on which are done, so a set that has been seen needn't be tried again.
fn move_the_rest(
  edit meter: Meter,
  changes: [Change],
  done: Int,
  edit seen: List<Bool>,
  edit moving: List<Change>,
) -> Bool {
  if done.count_ones() == changes.size { return true }
  seen[done] = true

  for at, change in changes {
    next = done | (1 << at)
    if seen[next] or not meter.has_room(change) { continue }
    meter.move(change)
    moving.push(change)
    is_found = move_the_rest(edit meter, changes, next, edit seen, edit moving)
    meter.move(change.reversed())
    if is_found { return true }
    _ = moving.pop()
  }

  false
}

// The first attempt takes the changes in their own order, and the rest shuffle them.
fn try_some_sequences(edit meter: Meter, changes: [Change], max_waits: Int) -> Sequence? {
  var order = copy changes, rng = random.new(1), found = List<Sequence>()
  for _ in 0..attempt_budget.ceil_div(changes.size * changes.size) {
    sequence = work_through(edit meter, order)
    if sequence.waiting.is_empty() { return sequence }
    if sequence.waiting.size <= max_waits { found.push(sequence) }
    rng.shuffle(edit order)
  }

  found.min_by(each => (each.waiting.size, each.waiting_draw()))
}

// Goes down the list again and again, making each move that there's room for. Whenever there's room
// for none, a server has to wait.
fn work_through(edit meter: Meter, changes: [Change]) -> Sequence {
  var sequence = Sequence { waiting: [], moving: [] }, left = copy changes
  while not left.is_empty() {
    var blocked = List<Change>()
    for change in left {
      if meter.has_room(change) {
        meter.move(change)
        sequence.moving.push(change)
      } else {
        blocked.push(change)
      }
    }

    if blocked.size == left.size {
      change = blocked.remove(find_deadlocked(meter, blocked))
      meter.unplug(change)
      sequence.waiting.push(change)
    }

    left = blocked
  }

  for change in sequence.moving { meter.move(change.reversed()) }
  for change in sequence.waiting { meter.plug(change.reversed()) }
  sequence
}

// Each of these changes has another in its way, so following them leads to a ring. Returns the
// position of one in the ring, since unplugging one that's only held up by it wouldn't break it.
fn find_deadlocked(meter: Meter, blocked: [Change]) -> Int {
  var seen = Set<Int>(), at = 0
  while not seen.has(at) {
    seen.add(at)
    change = blocked[at]
    is_row_full = meter.rack_has_room(change)
    at = blocked.find_where(other => {
      other.from == change.to and other.draw > 0 and (is_row_full or other.rack == change.rack)
    }) else panic("the finished wiring has room for every server")
  }

  at
}
