// Shows without a search that a row of any size can't meet the limits. It supposes that a server's
// draw could be split among the phases, so a row that it doesn't rule out may still have no plan.
import ./limits { Limits }
import ./row { Phase, Rack }
import ./searched { Searched }

// What a phase of the row could carry. Every load here is in milliamps.
data Range { least: Int, most: Int }

pub fn rule_out(searches: [Searched], breaker: Limits) -> Bool {
  claim if result { breaker.are_out_of_reach(searches) }

  total = row_total(searches)
  (a, b, c) = (range_of(searches, :a), range_of(searches, :b), range_of(searches, :c))
  highest_floor = max(a.least, max(b.least, c.least))
  lowest_ceiling = min(a.most, min(b.most, c.most))

  // In any allowed wiring, some phase carries at least `heaviest`, and some at most `lightest`. Two
  // phases have to share whatever the third doesn't carry.
  heaviest = max(total.ceil_div(3), max(highest_floor, (total - lowest_ceiling).ceil_div(2)))
  lightest = min(total.floor_div(3), min(lowest_ceiling, (total - highest_floor).floor_div(2)))
  heaviest > breaker.rating.units or heaviest - lightest > breaker.balance.units
}

fn row_total(searches: [Searched]) -> Int {
  claim every after: List<Rack> {
    if searched.all_allow(searches, after) {
      result == limits.carried(after, :a) + limits.carried(after, :b) + limits.carried(after, :c)
    }
  }

  searches.sum(search => rack_total(search.rack))
}

fn rack_total(rack: Rack) -> Int {
  claim every after: Rack {
    if row.keeps_servers(rack, after) {
      result
        == row.milliamps_on(after, :a) + row.milliamps_on(after, :b) + row.milliamps_on(after, :c)
    }
  }

  rack.servers.sum(server => server.draw.units)
}

fn range_of(searches: [Searched], phase: Phase) -> Range {
  claim every after: List<Rack> {
    if searched.all_allow(searches, after) {
      result.least <= limits.carried(after, phase) <= result.most
    }
  }

  Range {
    least: searches.sum(search => least_on(search, phase)),
    most: searches.sum(search => most_on(search, phase)),
  }
}

// A phase keeps the servers that can't leave it, and gets what the other two have no room for.
fn least_on(search: Searched, phase: Phase) -> Int {
  claim every after: Rack {
    if search.allows(after) { result <= row.milliamps_on(after, phase) }
  }

  staying = search.rack.servers.sum(server => {
    if server.phase == phase and not search.may_move(server) { server.draw.units } else { 0 }
  })

  max(staying, rack_total(search.rack) - 2 * search.rack.peak().units)
}

fn most_on(search: Searched, phase: Phase) -> Int {
  claim every after: Rack {
    if search.allows(after) { result >= row.milliamps_on(after, phase) }
  }

  available = search.rack.servers.sum(server => {
    if server.phase == phase or search.may_move(server) { server.draw.units } else { 0 }
  })

  min(available, search.rack.peak().units)
}
