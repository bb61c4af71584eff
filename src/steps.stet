// The steps of a work order.
import ./meter { Meter }
import ./rewiring { Change }

// A change takes one move, or else an unplug and a later plug.
pub table Action | takes_off: Bool | puts_on: Bool {
  move           | true            | true
  unplug         | true            | false
  plug           | false           | true
}

pub data Step { action: Action, change: Change }

// The step that takes this one back.
pub fn Step.reversed(self) -> Step {
  action: Action = match @action {
    :move => :move
    :unplug => :plug
    :plug => :unplug
  }

  Step { action, change: @change.reversed() }
}

pub fn Step.apply(self, edit meter: Meter) {
  match @action {
    :move => meter.move(@change)
    :unplug => meter.unplug(@change)
    :plug => meter.plug(@change)
  }
}
