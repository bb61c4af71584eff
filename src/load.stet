// Three-phase loads as vectors of floats, which the searches add up and compare millions of times.
// They only propose plans. Each plan is then checked with `Totals`, which shares no code with this.
import ./row { Amps, Phase, Rack }

// Each field is a whole number of milliamps, which a float adds and subtracts without rounding.
pub data Load { a: F64 = 0, b: F64 = 0, c: F64 = 0 }
pub Load is vector

pub fn milliamps(amps: Amps) -> F64 { F64(amps.units) }

pub fn Load.on(phase: Phase, amps: Amps) -> Load {
  match phase {
    :a => Load { a: milliamps(amps) }
    :b => Load { b: milliamps(amps) }
    :c => Load { c: milliamps(amps) }
  }
}

pub fn Load.of_rack(rack: Rack) -> Load {
  var load = Load {}
  for server in rack.servers { load += Load.on(server.phase, server.draw) }
  load
}

pub fn Load.sum(loads: [Load]) -> Load {
  var total = Load {}
  for load in loads { total += load }
  total
}

pub fn Load.at(self, phase: Phase) -> F64 {
  match phase {
    :a => @a
    :b => @b
    :c => @c
  }
}

pub fn Load.total(self) -> F64 { @a + @b + @c }
pub fn Load.heaviest(self) -> F64 { max(@a, max(@b, @c)) }
pub fn Load.lightest(self) -> F64 { min(@a, min(@b, @c)) }
pub fn Load.spread(self) -> F64 { @heaviest() - @lightest() }

// How far the phases are above this much, in all.
pub fn Load.total_above(self, most: F64) -> F64 {
  max(@a - most, 0) + max(@b - most, 0) + max(@c - most, 0)
}

pub fn Load.lower_of(self, other: Load) -> Load {
  Load { a: min(@a, other.a), b: min(@b, other.b), c: min(@c, other.c) }
}

pub fn Load.higher_of(self, other: Load) -> Load {
  Load { a: max(@a, other.a), b: max(@b, other.b), c: max(@c, other.c) }
}

// The differences between each phase and the next.
pub fn Load.gaps(self) -> Load { self - Load { a: @b, b: @c, c: @a } }

// The five other ways to put these loads on the phases.
pub fn Load.rearrangements(self) -> List<Load> {
  [
    Load { a: @a, b: @c, c: @b },
    Load { a: @b, b: @a, c: @c },
    Load { a: @b, b: @c, c: @a },
    Load { a: @c, b: @a, c: @b },
    Load { a: @c, b: @b, c: @a },
  ]
}

test "tenths of an amp add up exactly" {
  load = Load.on(:b, 0.1) + Load.on(:b, 0.2) + Load.on(:c, 0.05)
  expect load.heaviest() == milliamps(0.3) and load.spread() == milliamps(0.3)
  expect load.gaps() == Load { a: -300, b: 250, c: 50 }
}
