// Short ways for the tests to write racks, searches and limits.
import exec
import ./limits { Limits }
import ./protocol
import ./row { Amps, Phase, Rack, Reading, Server, Wiring }
import ./searched { Searched }

pub fn reading(milliamps: Int) -> Reading { Reading(Amps.units(milliamps)) }

// Both are in milliamps.
pub fn limits_of(rating: Int, balance: Int) -> Limits {
  Limits { rating: reading(rating), balance: reading(balance) }
}

// Builds a rack from words such as "2.5A 4B!", which give a draw, a phase and a ! if it's fixed.
pub fn rack_of(servers: Str, name: Str = "r") -> Rack {
  var rack = Rack { name, servers: [] }
  for word in servers.words() {
    plain = word.trim_suffix("!")
    amps = Amps.read(plain.first_bytes(plain.size - 1)) else panic("bad draw")
    rack.servers.push(Server {
      name: "s{rack.servers.size + 1}",
      draw: Reading.of(amps) else panic("bad draw"),
      phase: wiring_of(plain.last_bytes(1))[0],
      is_fixed: word.ends_with("!"),
    })
  }

  rack
}

pub fn wiring_of(letters: Str) -> Wiring {
  letters.lower_ascii()
    .char_list()
    .map(letter => Phase.from_name("{letter}") else panic("bad phase"))
}

// A search that printed these plans, and then ended in this way.
pub fn printing(rack: Rack, plans: List<Wiring>, status: exec.ExitStatus = :exited(0)) -> Searched {
  Searched(rack, status, protocol.write_plans(plans))
}

// The rack is given as for `rack_of`, and each plan as for `wiring_of`.
pub fn proposing(servers: Str, plans: [Str], name: Str = "r") -> Searched {
  printing(rack_of(servers, name), plans.map(plan => wiring_of(plan)))
}

// A search that proposes no moves, so that its plans are no help.
pub fn idle(rack: Rack, status: exec.ExitStatus = :exited(0)) -> Searched {
  printing(rack, [rack.wiring()], status)
}

pub fn timed_out(servers: Str) -> Searched { Searched(rack_of(servers), :timed_out, "") }

// A generated server. There are few draws, so that ties are common.
pub data Sample { amps: SmallDraw, phase: Phase, is_fixed: Bool }
pub type SmallDraw = Int where 0 <= it <= 9

pub fn rack_from(samples: [Sample]) -> Rack {
  words = samples.map(sample => {
    "{sample.amps}{sample.phase.label}{if sample.is_fixed { "!" } else { "" }}"
  })

  rack_of(words.join(" "))
}

// What the rack would draw from each phase, in milliamps. It shares nothing with the program.
pub fn totals(rack: Rack, wiring: [Phase]) -> [Int; 3] {
  var sums = [0; 3]
  for at, server in rack.servers { sums[Int(wiring[at])] += server.draw.units }
  sums
}

pub fn peak(sums: [Int; 3]) -> Int { max(sums[0], max(sums[1], sums[2])) }
pub fn spread(sums: [Int; 3]) -> Int { peak(sums) - min(sums[0], min(sums[1], sums[2])) }

pub fn move_count(rack: Rack, wiring: [Phase]) -> Int {
  var count = 0
  for at, server in rack.servers {
    if wiring[at] != server.phase { count += 1 }
  }

  count
}

// Every wiring that leaves the fixed servers where they are.
pub fn every_wiring(rack: Rack) -> List<Wiring> {
  var wirings: List<Wiring> = [[]]
  for server in rack.servers {
    var longer = List<Wiring>()
    for wiring in wirings {
      for phase in Phase.all {
        if not server.is_fixed or phase == server.phase { longer.push(wiring + [phase]) }
      }
    }

    wirings = longer
  }

  wirings
}
