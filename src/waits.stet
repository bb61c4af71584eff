// Shortens the time that a waiting server is off, by unplugging it late and plugging it in early.
import ./meter { Meter }
import ./steps { Step }

// The meter has the loads after `steps[..done]`.
type Timeline { steps: List<Step>, meter: Meter, done: Size = 0 }

// The steps have to be safe, starting from the meter's loads, and stay so. In the result it's
// unsafe to exchange an unplug with a move right after it, or a plug with a move right before it.
pub fn shorten(take steps: List<Step>, take meter: Meter) -> List<Step> {
  var timeline = Timeline { steps, meter }
  loop {
    for at in reverse 0..timeline.steps.size {
      if timeline.steps[at].action is :unplug { timeline.delay(at) }
    }

    for at in 0..timeline.steps.size {
      if timeline.steps[at].action is :plug { timeline.hasten(at) }
    }

    // A new move may be able to change places with its neighbors.
    if not timeline.join_needless_waits() { return timeline.steps }
  }
}

fn Timeline.delay(edit self, unplug: Int) {
  var at = unplug
  while at + 1 < @steps.size and @try_exchange(at) { at += 1 }
}

fn Timeline.hasten(edit self, plug: Int) {
  var at = plug
  while at > 0 and @try_exchange(at - 1) { at -= 1 }
}

// Exchanges this step with the next if that's safe. The first has to be an unplug or the second a
// plug. Then the first stays safe, as its phase carries no more than one of the two left on it.
fn Timeline.try_exchange(edit self, at: Int) -> Bool {
  @seek(at)
  next = @steps[at + 1]
  if next.change == @steps[at].change { return false }
  if next.action.puts_on and not @meter.has_room(next.change) { return false }
  @steps.swap(at, at + 1)
  true
}

// A server that's plugged in right after it's unplugged can just be moved. That only comes about if
// not every sequence was tried. Returns whether there was one.
fn Timeline.join_needless_waits(edit self) -> Bool {
  @seek(0)
  count = @steps.size
  for at in reverse 1..count {
    if @steps[at].change != @steps[at - 1].change { continue }
    @steps[at - 1].action = :move
    _ = @steps.remove(at)
  }

  @steps.size < count
}

fn Timeline.seek(edit self, position: Int) {
  while @done < position {
    @steps[@done].apply(edit @meter)
    @done += 1
  }

  while @done > position {
    @done -= 1
    @steps[@done].reversed().apply(edit @meter)
  }
}
