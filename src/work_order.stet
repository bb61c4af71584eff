// The work order as the electrician reads it. Other modules propose the steps, and this one does
// them in exact arithmetic before any is printed.
part back_out

import ./limits
import ./meter { Meter }
import ./moves { Move }
import ./rewiring { Change }
import ./row { Amps, Phase, Rack, Reading, Totals }
import ./sequence
import ./steps { Step }
import ./waits

// `rack` and `server` are the names as they're printed, and `then` is the row after the step.
pub data Entry { step: Step, rack: Text, server: Text, then: Totals }

// A server while the work goes on. It has no phase while it's unplugged.
data Cord { draw: Reading, phase: Phase? }

// Every rack's servers, once these steps are done.
spec fn cords_after(before: [Rack], steps: [Step]) -> [[Cord]] {
  last = steps.last() else return cords_in(before)
  with_step(cords_after(before, steps[..steps.size - 1]), last)
}

spec fn with_step(now: [[Cord]], step: Step) -> [[Cord]] {
  rack = now.get(step.change.rack) else return now
  cord = rack.get(step.change.server) else return now
  phase = if step.action is :unplug { none } else { some(step.change.to) }
  now.with_item_at(step.change.rack, rack.with_item_at(step.change.server, Cord { ..cord, phase }))
}

spec fn cords_in(racks: [Rack]) -> [[Cord]] {
  racks.map(rack => rack.servers.map(server => Cord { draw: server.draw, phase: server.phase }))
}

spec fn rack_load(cords: [Cord], phase: Phase) -> Int {
  cords.sum(cord => if cord.phase == phase { cord.draw.units } else { 0 })
}

spec fn row_load(cords: [[Cord]], phase: Phase) -> Int { cords.sum(rack => rack_load(rack, phase)) }

// The entry names a server that changes phase, with its draw and its old and new phases.
spec fn Entry.is_about(self, before: [Rack], after: [Rack]) -> Bool {
  change = @step.change
  rack = before.get(change.rack) else return false
  server = rack.servers.get(change.server) else return false
  rewired = after.get(change.rack) else return false
  moved = rewired.servers.get(change.server) else return false
  @rack == row.printed(rack.name)
    and @server == row.printed(server.name)
    and change.draw == server.draw
    and change.from == server.phase
    and change.to == moved.phase
    and change.from != change.to
}

// The server is on its old phase, or for a plug, is unplugged. So none can be moved twice.
spec fn can_do(step: Step, now: [[Cord]]) -> Bool {
  rack = now.get(step.change.rack) else return false
  cord = rack.get(step.change.server) else return false
  if step.action is :plug { cord.phase is none } else { cord.phase == step.change.from }
}

// The phase that the step puts its server on is then within the rating in the row, and in the rack
// within what its heaviest phase carried before the work. `then` has the servers after the step.
spec fn is_safe(step: Step, then: [[Cord]], before: [Rack], rating: Reading) -> Bool {
  rack = then.get(step.change.rack) else return false
  found = before.get(step.change.rack) else return false
  step.action is :unplug
    or (row_load(then, step.change.to) <= rating.units and any phase: Phase {
      rack_load(rack, step.change.to) <= row.milliamps_on(found, phase)
    })
}

spec fn add_up_to(cords: [[Cord]], totals: Totals) -> Bool {
  totals.a.units == row_load(cords, :a)
    and totals.b.units == row_load(cords, :b)
    and totals.c.units == row_load(cords, :c)
}

// After the steps that are done, this one is possible and safe, and gives its loads.
spec fn Entry.follows(self, done: [Step], before: [Rack], rating: Reading) -> Bool {
  now = cords_after(before, done)
  then = with_step(now, @step)
  can_do(@step, now) and is_safe(@step, then, before, rating) and add_up_to(then, @then)
}

// The steps can be done in order, and leave every server plugged in, on its phase in `after`.
pub spec fn leads(entries: [Entry], before: [Rack], after: [Rack], rating: Reading) -> Bool {
  steps = entries.map(entry => entry.step)
  cords_after(before, steps) == cords_in(after) and every at, entry in entries {
    entry.is_about(before, after) and entry.follows(steps[..at], before, rating)
  }
}

// `after` has to be an allowed wiring that's within the rating, or else the same as `before`.
pub fn between(before: [Rack], after: [Rack], rating: Reading) -> List<Entry> {
  claim leads(result, before, after, rating)

  rehearse(propose(before, after, rating), before, after, rating)
    else panic("the work order isn't safe")
}

fn propose(before: [Rack], after: [Rack], rating: Reading) -> List<Step> {
  changes = rewiring.changes_between(before, after)
  var meter = Meter(before, rating)
  found = sequence.find(edit meter, changes, changes.size) else panic("every server may wait")
  waits.shorten(found.steps(), meter)
}

// Returns none unless the steps safely turn the one row into the other.
fn rehearse(steps: [Step], before: [Rack], after: [Rack], rating: Reading) -> List<Entry>? {
  claim if result is some(entries) { leads(entries, before, after, rating) }

  var entries = List<Entry>(), cords = cords_of(before)
  var totals = Totals(before)

  for at, step in steps {
    invariant entries.map(entry => entry.step) == steps[..at]
    invariant cords == cords_after(before, steps[..at]) and add_up_to(cords, totals)
    invariant every earlier, entry in entries {
      entry.is_about(before, after) and entry.follows(steps[..earlier], before, rating)
    }

    change = step.change
    rack = before[change.rack]
    server = rack.servers[change.server]
    to = after[change.rack].servers[change.server].phase
    if (change.draw, change.from, change.to) != (server.draw, server.phase, to) { return none }
    if change.from == to or not try_step(step, edit cords, edit totals) { return none }
    if step.action.puts_on {
      if totals.at(to) > rating or draw_on(cords[change.rack], to) > rack.peak() { return none }
    }

    entries.push(Entry {
      step,
      rack: row.printed(rack.name),
      server: row.printed(server.name),
      then: totals,
    })
  }

  if cords == cords_of(after) { entries } else { none }
}

// Returns false if the server isn't where the step takes it to be.
fn try_step(step: Step, edit cords: List<List<Cord>>, edit totals: Totals) -> Bool {
  claim if result {
    can_do(step, old cords) and cords == with_step(old cords, step)
  }

  claim if result and add_up_to(old cords, old totals) { add_up_to(cords, totals) }

  change = step.change
  cord = cords[change.rack][change.server]
  if cord.phase != if step.action.takes_off { some(change.from) } else { none } { return false }
  if step.action.takes_off { totals.add(change.from, -Amps(cord.draw)) }
  if step.action.puts_on { totals.add(change.to, cord.draw) }
  cords[change.rack][change.server].phase = if step.action.puts_on { some(change.to) } else { none }
  true
}

fn cords_of(racks: [Rack]) -> List<List<Cord>> {
  claim result == cords_in(racks)

  racks.map(rack => rack.servers.map(server => Cord { draw: server.draw, phase: server.phase }))
}

fn draw_on(cords: [Cord], phase: Phase) -> Amps {
  claim result.units == rack_load(cords, phase)

  cords.sum(cord => if cord.phase == phase { cord.draw } else { Amps(0) })
}

pub fn text(entries: [Entry]) -> Text {
  if entries.is_empty() { return "" }
  var lines = "Work order: do these steps in order.\n"
  for at, entry in entries { lines.add(entry.text("Step {at + 1}")) }
  lines + "\n"
}

fn Entry.text(self, title: Str) -> Text {
  "{title}, rack {@rack}\n{@instruction()}  row then: A {@then.a}, B {@then.b}, C {@then.c}\n"
}

fn Entry.instruction(self) -> Text {
  (draw, from, to) = (@step.change.draw, @step.change.from, @step.change.to)
  match @step.action {
    :move => Move { server: @server, draw, from, to }.line()
    :unplug => "  unplug {@server} ({draw} A) from phase {from.label}, and leave it off\n"
    :plug => "  plug {@server} ({draw} A) into phase {to.label}\n"
  }
}
