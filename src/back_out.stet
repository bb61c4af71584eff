// The back-out: a second work order, which undoes the first from wherever it stopped.
part of work_order

// Each of `undos` is at the position of the step that it undoes, so they're done last first.
pub type BackOut = undos(List<Entry>) | would_overload

// The undo names the entry's server, as that does, but with its phases the other way round.
spec fn Entry.is_back_from(self, entry: Entry) -> Bool {
  change = entry.step.change
  @rack == entry.rack
    and @server == entry.server
    and @step.change == Change { ..change, from: change.to, to: change.from }
}

// If the work stopped after the step at `at`, this undo is possible and safe, and gives its loads.
// It leaves the servers as they were before that step, so the next undo can follow it, and the last
// leaves every server plugged in on its old phase.
spec fn Entry.undoes(self, steps: [Step], at: Int, before: [Rack], rating: Reading) -> Bool {
  0 <= at < steps.size
    and @follows(steps[..at + 1], before, rating)
    and with_step(cords_after(before, steps[..at + 1]), @step) == cords_after(before, steps[..at])
}

// Every step has its undo. That's refused only if the row was over the rating before the work.
pub spec fn BackOut.is_for(self, entries: [Entry], before: [Rack], rating: Reading) -> Bool {
  match self {
    :undos(undos) => undos.size == entries.size and every at, undo in undos {
      undo.is_back_from(entries[at])
        and undo.undoes(entries.map(entry => entry.step), at, before, rating)
    }
    :would_overload => not entries.is_empty()
      and any phase: Phase { limits.carried(before, phase) > rating.units }
  }
}

// Each entry follows from those above it.
spec fn are_in_order(entries: [Entry], before: [Rack], rating: Reading) -> Bool {
  steps = entries.map(entry => entry.step)
  every at, entry in entries { entry.follows(steps[..at], before, rating) }
}

// No rack is above its old heaviest phase, and a phase that's over the rating was so from the
// start.
spec fn is_no_worse(cords: [[Cord]], before: [Rack], rating: Reading) -> Bool {
  cords.size == before.size and every phase: Phase {
    row_load(cords, phase) <= max(rating.units, limits.carried(before, phase))
      and every at, rack in cords {
        any other: Phase {
          rack_load(rack, phase) <= row.milliamps_on(before[at], other)
        }
      }
  }
}

proof fn work_makes_nothing_worse(entries: [Entry], count: Int, before: [Rack], rating: Reading) {
  require are_in_order(entries, before, rating) and 0 <= count <= entries.size
  claim is_no_worse(cords_after(before, entries.map(entry => entry.step)[..count]), before, rating)

  if count > 0 { work_makes_nothing_worse(entries, count - 1, before, rating) }
}

// `entries` is the work order for the row `before`.
pub fn back_out(entries: [Entry], before: [Rack], rating: Reading) -> BackOut {
  claim if are_in_order(entries, before, rating) { result.is_for(entries, before, rating) }

  var undos = List<Entry>()
  for at in 0..entries.size {
    undos.push(undo_for(entries, at, before, rating) else return :would_overload)
  }

  :undos(undos)
}

// Returns none if the undo would put a phase over the rating.
fn undo_for(entries: [Entry], at: Size, before: [Rack], rating: Reading) -> Entry? {
  require at < entries.size
  claim if are_in_order(entries, before, rating) {
    match result {
      some(undo) => undo.is_back_from(entries[at])
        and undo.undoes(entries.map(entry => entry.step), at, before, rating)
      none => any phase: Phase { limits.carried(before, phase) > rating.units }
    }
  }

  step = entries[at].step.reversed()
  then = if at == 0 { Totals(before) } else { entries[at - 1].then }

  spec steps = entries.map(entry => entry.step)
  spec found = cords_after(before, steps[..at])
  prove if are_in_order(entries, before, rating) { add_up_to(found, then) }

  // The racks need no check, since the work never takes one above its old heaviest phase.
  prove if are_in_order(entries, before, rating) { is_no_worse(found, before, rating) } by {
    work_makes_nothing_worse(entries, at, before, rating)
  }

  if step.action.puts_on and then.at(step.change.to) > rating { return none }
  Entry { ..entries[at], step, then }
}

pub fn BackOut.text(self) -> Text {
  :undos(undos) =
    self else return "No back-out: undoing the work would put the breaker back over its rating.\n\n"
  if undos.is_empty() { return "" }
  var lines = "Back-out: to undo the work, start at the last step that you did.\n"
  for at, undo in reverse undos { lines.add(undo.text("Undo step {at + 1}")) }
  lines + "\n"
}
