// The back-out: a second work order, which undoes the first from wherever it stopped.
part of work_order

// Each of `undos` is at the position of the step that it undoes, so they're done last first.
pub type BackOut = undos(List<Entry>) | would_overload

// `entries` is the work order for the row `before`.
pub fn back_out(entries: [Entry], before: [Rack], rating: Reading) -> BackOut {
  var undos = List<Entry>()
  for at, entry in entries {
    step = entry.step.reversed()
    then = if at == 0 { totals_of(before) } else { entries[at - 1].then }

    // The racks need no check, since the work never takes one above its old heaviest phase.
    if step.action.puts_on and then.on(step.change.to) > rating { return :would_overload }
    undos.push(Entry { ..entry, step, then })
  }

  :undos(undos)
}

pub fn BackOut.text(self) -> Text {
  :undos(undos) =
    self else return "No back-out: undoing the work would put the breaker back over its rating.\n\n"
  if undos.is_empty() { return "" }
  var lines = "Back-out: to undo the work, start at the last step that you did.\n"
  for at, undo in reverse undos { lines.add(undo.text("Undo step {at + 1}")) }
  lines + "\n"
}
