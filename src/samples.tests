// Short ways for the tests to write files, racks, searches and limits.
import exec
import ./limits { Limits }
import ./protocol
import ./row { Amps, Phase, Rack, Reading, Server, Wiring }
import ./searched { Searched }

pub const header = "rack,server,amps,phase,fixed\n"

pub fn reading(milliamps: Int) -> Reading { Reading(Amps.units(milliamps)) }

// Both are in milliamps.
pub fn limits_of(rating: Int, balance: Int) -> Limits {
  Limits { rating: reading(rating), balance: reading(balance) }
}

// Builds a rack from words such as "2.5A 4B!", which give a draw, a phase and a ! if it's fixed.
pub fn rack_of(servers: Str, name: Str = "r") -> Rack {
  var rack = Rack { name, servers: [] }
  for word in servers.words() {
    plain = word.trim_suffix("!")
    amps = Amps.read(plain.first_bytes(plain.size - 1)) else panic("bad draw")
    rack.servers.push(Server {
      name: "s{rack.servers.size + 1}",
      draw: Reading.of(amps) else panic("bad draw"),
      phase: wiring_of(plain.last_bytes(1))[0],
      is_fixed: word.ends_with("!"),
    })
  }

  rack
}

pub fn wiring_of(letters: Str) -> Wiring {
  letters.lower_ascii()
    .char_list()
    .map(letter => Phase.from_name("{letter}") else panic("bad phase"))
}

// A search that printed these plans, and then ended in this way.
pub fn printing(rack: Rack, plans: List<Wiring>, status: exec.ExitStatus = :exited(0)) -> Searched {
  Searched(rack, status, protocol.write_plans(plans))
}

// The rack is given as for `rack_of`, and each plan as for `wiring_of`.
pub fn proposing(servers: Str, plans: [Str], name: Str = "r") -> Searched {
  printing(rack_of(servers, name), plans.map(plan => wiring_of(plan)))
}

// A search that proposes no moves, so that its plans are no help.
pub fn idle(rack: Rack, status: exec.ExitStatus = :exited(0)) -> Searched {
  printing(rack, [rack.wiring()], status)
}

pub fn timed_out(servers: Str) -> Searched { Searched(rack_of(servers), :timed_out, "") }

// A generated server. There are few draws, so that ties are common.
pub data Sample { amps: SmallDraw, phase: Phase, is_fixed: Bool }
pub type SmallDraw = Int where 0 <= it <= 9

pub fn rack_from(samples: [Sample]) -> Rack {
  words = samples.map(sample => {
    "{sample.amps}{sample.phase.label}{if sample.is_fixed { "!" } else { "" }}"
  })

  rack_of(words.join(" "))
}
