// A slow model of loads, limits and allowed wirings, for the tests to judge plans by. It does its
// own sums, so keep it apart from the program's.
import ./limits { Limits }
import ./rewiring { Change }
import ./row { Phase, Rack, Wiring }
import ./searched { Searched }

// What the rack would draw from each phase, in milliamps.
pub fn totals(rack: Rack, wiring: [Phase]) -> [Int; 3] {
  var sums = [0; 3]
  for at, server in rack.servers { sums[Int(wiring[at])] += server.draw.units }
  sums
}

// What the racks draw from each phase together, as they're wired.
pub fn loads_of(racks: [Rack]) -> [Int; 3] {
  var loads = [0; 3]
  for rack in racks {
    for at, load in totals(rack, rack.wiring()) { loads[at] += load }
  }

  loads
}

pub fn peak(sums: [Int; 3]) -> Int { max(sums[0], max(sums[1], sums[2])) }
pub fn spread(sums: [Int; 3]) -> Int { peak(sums) - min(sums[0], min(sums[1], sums[2])) }

pub fn fits(loads: [Int; 3], breaker: Limits) -> Bool {
  peak(loads) <= breaker.rating.units and spread(loads) <= breaker.balance.units
}

pub fn move_count(rack: Rack, wiring: [Phase]) -> Int {
  var count = 0
  for at, server in rack.servers {
    if wiring[at] != server.phase { count += 1 }
  }

  count
}

// Every wiring that leaves the fixed servers where they are.
pub fn every_wiring(rack: Rack) -> List<Wiring> {
  var wirings: List<Wiring> = [[]]
  for server in rack.servers {
    var longer = List<Wiring>()
    for wiring in wirings {
      for phase in Phase.all {
        if not server.is_fixed or phase == server.phase { longer.push(wiring + [phase]) }
      }
    }

    wirings = longer
  }

  wirings
}

// The README's rule for an allowed wiring, which doesn't look at what the search proposed.
pub fn is_allowed(search: Searched, after: Rack) -> Bool {
  before = search.rack
  if search.outcome is not :proposed(_) { return after == before }
  if after.servers.size != before.servers.size { return false }
  for at, server in before.servers {
    if server.is_fixed and after.servers[at].phase != server.phase { return false }
  }

  peak(totals(after, after.wiring())) <= peak(totals(before, before.wiring()))
}

// The rack, wired in each way that's allowed.
pub fn allowed_racks(search: Searched) -> List<Rack> {
  every_wiring(search.rack)
    .map(wiring => search.rack.rewired(wiring))
    .filter(rack => is_allowed(search, rack))
}

// Expects each change to be a move that's worth making, and the row that they give to be allowed
// and to meet the limits. Returns the number of moves, and that row's spread.
pub fn expect_sound(searches: [Searched], changes: [Change], breaker: Limits) -> (Int, Int) {
  var racks = searches.map(search => search.rack)
  for change in changes {
    edit server = racks[change.rack].servers[change.server]
    expect server == searches[change.rack].rack.servers[change.server]
    expect change.from == server.phase and change.to != server.phase
    expect change.draw == server.draw and server.draw > 0
    server.phase = change.to
  }

  for at, search in searches { expect is_allowed(search, racks[at]) }
  expect fits(loads_of(racks), breaker)
  (changes.size, spread(loads_of(racks)))
}
