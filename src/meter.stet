// Follows the loads on a row while steps are tried and taken back.
import ./load { Load }
import ./rewiring { Change }
import ./row { Rack, Reading }
import ./steps { Action }

// `peaks` has what each rack's heaviest phase carried before the work began, and `overload` is how
// far the racks are above those, in all. `work` counts the steps that have been tested, applied or
// undone.
pub type Meter {
  rating: F64,
  peaks: List<F64>,
  racks: List<Load>,
  pub readonly row: Load,
  pub readonly overload: F64 = 0,
  pub readonly work: Int = 0,
}

pub fn Meter.new(racks: [Rack], rating: Reading) -> Meter {
  loads = racks.map(rack => Load.of_rack(rack))
  var total = Load {}
  for each in loads { total += each }
  peaks = loads.map(each => each.heaviest())
  Meter { rating: load.milliamps(rating), peaks, racks: loads, row: total }
}

// Whether it's safe to put the server on its new phase now.
pub fn Meter.has_room(edit self, change: Change) -> Bool {
  @work += 1
  @row.at(change.to) + load.milliamps(change.draw) <= @rating and @rack_has_room(change)
}

pub fn Meter.rack_has_room(self, change: Change) -> Bool {
  @racks[change.rack].at(change.to) + load.milliamps(change.draw) <= @peaks[change.rack]
}

fn Meter.over_peak(self, rack: Size) -> F64 { max(@racks[rack].heaviest() - @peaks[rack], 0) }

pub fn Meter.apply(edit self, action: Action, change: Change) {
  @add(change.rack, effect(action, change))
}

pub fn Meter.undo(edit self, action: Action, change: Change) {
  @add(change.rack, -effect(action, change))
}

fn Meter.add(edit self, rack: Size, difference: Load) {
  @overload -= @over_peak(rack)
  @racks[rack] += difference
  @overload += @over_peak(rack)
  @row += difference
  @work += 1
}

fn effect(action: Action, change: Change) -> Load {
  var difference = Load {}
  if action.takes_off { difference -= Load.on(change.from, change.draw) }
  if action.puts_on { difference += Load.on(change.to, change.draw) }
  difference
}
