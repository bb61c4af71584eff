// What the row's shared breaker allows.
import ./row { Amps, Phase, Rack, Reading, Totals }
import ./searched { Searched }

// `rating` is the most that any phase may carry, and `balance` is the most that two may differ by.
pub data Limits { rating: Reading, balance: Reading }

pub spec fn carried(racks: [Rack], phase: Phase) -> Int {
  racks.sum(rack => row.milliamps_on(rack, phase))
}

// The two limits, in the spec's words.
pub spec fn Limits.hold_for(self, racks: [Rack]) -> Bool {
  every phase: Phase {
    carried(racks, phase) <= @rating.units and every other: Phase {
      carried(racks, phase) - carried(racks, other) <= @balance.units
    }
  }
}

// No allowed wiring of the row meets both limits.
pub spec fn Limits.are_out_of_reach(self, searches: [Searched]) -> Bool {
  every after: List<Rack> {
    not (searched.all_allow(searches, after) and @hold_for(after))
  }
}

pub fn Limits.are_met_by(self, racks: [Rack]) -> Bool {
  claim result == @hold_for(racks)

  @admit(Totals(racks))
}

pub fn Limits.admit(self, totals: Totals) -> Bool {
  totals.heaviest() <= @rating and totals.spread() <= @balance
}

// Each rack's share of the spread that the row can afford. If every rack's spread is within it, the
// row meets both limits, so a search can stop there and spare the electrician more moves.
pub fn Limits.rack_tolerance(self, racks: [Rack]) -> Amps {
  require not racks.is_empty()

  // The heaviest phase is above the average by at most two thirds of the spread.
  min(Amps(@balance), @headroom(racks).div(2, :down)).div(racks.size, :down)
}

// Each rack's share of what the breaker has to spare, over all three phases.
pub fn Limits.rack_headroom(self, racks: [Rack]) -> Amps {
  require not racks.is_empty()

  @headroom(racks).div(racks.size, :down)
}

// A row that draws more than three phases can carry has nothing to share out.
fn Limits.headroom(self, racks: [Rack]) -> Amps {
  max(Amps(@rating) * 3 - Phase.all.sum(phase => row.draw_on(racks, phase)), 0)
}
