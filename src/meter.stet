// Follows the loads on a row while its servers are moved, unplugged and plugged in, so that a
// search can try something and take it back.
import ./load { Load }
import ./rewiring { Change }
import ./row { Rack, Reading }

// `peak` is what the rack's heaviest phase carried before the work began, and `overload` is how far
// the rack is above that now.
data RackMeter { load: Load, peak: F64, overload: F64 = 0 }

// `overload` is that of all the racks together. `work` counts the steps that have been tested, made
// or taken back, which is what a search's budget is spent on.
pub type Meter {
  rating: F64,
  racks: List<RackMeter>,
  pub readonly row: Load,
  pub readonly overload: F64 = 0,
  pub readonly work: Int = 0,
}

pub fn Meter.new(racks: [Rack], rating: Reading) -> Meter {
  loads = racks.map(rack => Load.of_rack(rack))
  Meter {
    rating: load.milliamps(rating),
    racks: loads.map(each => RackMeter { load: each, peak: each.heaviest() }),
    row: Load.sum(loads),
  }
}

pub fn Meter.row_after(self, changes: [Change]) -> Load {
  @row + Load.sum(changes.map(change => change.effect()))
}

// Whether it's safe to put the server on its new phase now.
pub fn Meter.has_room(edit self, change: Change) -> Bool {
  @work += 1
  @row.at(change.to) + load.milliamps(change.draw) <= @rating and @rack_has_room(change)
}

pub fn Meter.rack_has_room(self, change: Change) -> Bool {
  rack = @racks[change.rack]
  rack.load.at(change.to) + load.milliamps(change.draw) <= rack.peak
}

pub fn Meter.move(edit self, change: Change) { @add(change.rack, change.effect()) }

pub fn Meter.unplug(edit self, change: Change) {
  @add(change.rack, -Load.on(change.from, change.draw))
}

pub fn Meter.plug(edit self, change: Change) { @add(change.rack, Load.on(change.to, change.draw)) }

fn Meter.add(edit self, at: Size, difference: Load) {
  edit rack = @racks[at]
  rack.load += difference
  overload = max(rack.load.heaviest() - rack.peak, 0)
  @overload += overload - rack.overload
  rack.overload = overload
  @row += difference
  @work += 1
}
