// The row as it's wired: racks, their servers, and what those draw from each phase.
import printf

// Currents are exact to the milliamp, so a load that's right at a limit is never misjudged.
pub type Amps = Decimal(3)

// A current that the operator gives. The bound is far above any breaker, and keeps sums exact.
pub type Reading = Amps where 0 <= it <= 1_000_000, "has to be from 0 to 1,000,000 amps"

pub table Phase | label: Str {
  a             | "A"
  b             | "B"
  c             | "C"
}

pub data Server { name: Text, draw: Reading, phase: Phase, is_fixed: Bool }
pub data Rack { name: Text, servers: List<Server> }

// A name as the report prints it. All control characters come out the same, so two names can too.
pub fn printed(name: Str) -> Text {
  // It can't start a line of its own, and an ordinary name is left as it is.
  claim every byte in result.bytes { byte >= ' ' }
  claim result == name or name.chars.remaining().any(char => char.is_unsafe_to_print())

  printf.replace_control_chars(name)
}

// No two of the rack's servers are printed alike.
pub spec fn has_distinct_servers(rack: Rack) -> Bool {
  every at, server in rack.servers {
    every earlier in 0..at { printed(rack.servers[earlier].name) != printed(server.name) }
  }
}

// A rack's printed name and a server's are enough to find that server in the row.
pub spec fn has_distinct_names(racks: [Rack]) -> Bool {
  every at, rack in racks {
    has_distinct_servers(rack)
      and every earlier in 0..at { printed(racks[earlier].name) != printed(rack.name) }
  }
}

pub fn Rack.draw_on(self, phase: Phase) -> Amps {
  claim result.units == milliamps_on(self, phase)

  @servers.sum(server => if server.phase == phase { server.draw } else { Amps(0) })
}

pub fn draw_on(racks: [Rack], phase: Phase) -> Amps {
  claim result.units == racks.sum(rack => milliamps_on(rack, phase))

  racks.sum(rack => rack.draw_on(phase))
}

// What the claims mean by a rack's load on a phase.
pub spec fn milliamps_on(rack: Rack, phase: Phase) -> Int {
  rack.servers.sum(server => if server.phase == phase { server.draw.units } else { 0 })
}

// Three phases' loads in exact amps, for all that's proved, checked or printed. The fast searches
// have `Load` instead, which is in floats that no proof follows.
pub data Totals { a: Amps = 0, b: Amps = 0, c: Amps = 0 }

pub fn Totals.new(racks: [Rack]) -> Totals {
  Totals { a: draw_on(racks, :a), b: draw_on(racks, :b), c: draw_on(racks, :c) }
}

pub fn Totals.at(self, phase: Phase) -> Amps {
  match phase {
    :a => @a
    :b => @b
    :c => @c
  }
}

pub fn Totals.add(edit self, phase: Phase, amps: Amps) {
  match phase {
    :a => @a += amps
    :b => @b += amps
    :c => @c += amps
  }
}

pub fn Totals.plus(self, other: Totals) -> Totals {
  Totals { a: @a + other.a, b: @b + other.b, c: @c + other.c }
}

pub fn Totals.heaviest(self) -> Amps { max(@a, max(@b, @c)) }
pub fn Totals.spread(self) -> Amps { @heaviest() - min(@a, min(@b, @c)) }

// The load on the rack's heaviest phase.
pub fn Rack.peak(self) -> Amps { max(@draw_on(:a), max(@draw_on(:b), @draw_on(:c))) }

// No phase carries more than some phase did before. The rack may have a breaker of its own.
pub spec fn keeps_peak(before: Rack, after: Rack) -> Bool {
  every phase: Phase {
    any other: Phase { milliamps_on(after, phase) <= milliamps_on(before, other) }
  }
}

// A phase for each of a rack's servers, in the rack's order.
pub type Wiring = List<Phase>

pub fn Rack.wiring(self) -> Wiring { @servers.map(server => server.phase) }

// Whether the wiring gives each server exactly one phase, and leaves the fixed ones where they are.
pub fn Rack.allows(self, wiring: Wiring) -> Bool {
  wiring.size == @servers.size
    and every at, server in @servers { not server.is_fixed or wiring[at] == server.phase }
}

pub fn Rack.moves_to(self, wiring: Wiring) -> Int {
  require wiring.size == @servers.size

  var moves = 0
  for at, server in @servers {
    if wiring[at] != server.phase { moves += 1 }
  }

  moves
}

pub fn Rack.rewired(self, wiring: Wiring) -> Rack {
  require wiring.size == @servers.size

  servers = List.filled_by(@servers.size, at => Server { ..@servers[at], phase: wiring[at] })
  Rack { name: @name, servers }
}

// The wiring has each of the rack's servers on the phase that the rack has it on.
pub spec fn is_wired_as(rack: Rack, wiring: Wiring) -> Bool {
  wiring.size == rack.servers.size
    and every at, server in rack.servers { server.phase == wiring[at] }
}

// The rack has the same servers with the same draws and marks, and its fixed ones haven't moved.
pub spec fn keeps_servers(before: Rack, after: Rack) -> Bool {
  after.name == before.name
    and after.servers.size == before.servers.size
    and every at, server in before.servers {
      after.servers[at].name == server.name
        and after.servers[at].draw == server.draw
        and after.servers[at].is_fixed == server.is_fixed
        and (not server.is_fixed or after.servers[at].phase == server.phase)
    }
}
