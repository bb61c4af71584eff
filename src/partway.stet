// What the breaker could carry while the work is under way, with the moves made in any order.
import ./limits
import ./row { Amps, Phase, Rack, Reading, Server }

// `most` is the most that the phase could carry.
pub data Overload { phase: Phase, most: Amps }

// Each server is on its old phase or on its new one.
spec fn is_between(now: Rack, before: Rack, after: Rack) -> Bool {
  now.servers.size == before.servers.size and every at, server in now.servers {
    server.draw == before.servers[at].draw
      and (server.phase == before.servers[at].phase or server.phase == after.servers[at].phase)
  }
}

spec fn is_partway(now: [Rack], before: [Rack], after: [Rack]) -> Bool {
  now.size == before.size and every at, rack in now { is_between(rack, before[at], after[at]) }
}

// However far the work has got, a phase that it has pushed over the rating is listed.
pub spec fn are_all_listed(
  listed: [Overload],
  before: [Rack],
  after: [Rack],
  rating: Reading,
) -> Bool {
  every now: List<Rack> {
    every phase: Phase {
      if is_partway(now, before, after)
          and limits.carried(now, phase) > max(rating.units, limits.carried(before, phase)) {
        any overload in listed {
          overload.phase == phase and overload.most.units >= limits.carried(now, phase)
        }
      }
    }
  }
}

pub fn overloads(before: [Rack], after: [Rack], rating: Reading) -> List<Overload> {
  claim are_all_listed(result, before, after, rating)

  Phase.all
    .map(phase => Overload { phase, most: most_on(before, after, phase) })
    .filter(each => each.most > rating and each.most > row.draw_on(before, each.phase))
}

fn most_on(before: [Rack], after: [Rack], phase: Phase) -> Amps {
  claim every now: List<Rack> {
    if is_partway(now, before, after) { limits.carried(now, phase) <= result.units }
  }

  row.draw_on(List.filled_by(before.size, at => crowded(before[at], after[at], phase)), phase)
}

// The rack once every move onto this phase has been made, and no other.
fn crowded(before: Rack, after: Rack, phase: Phase) -> Rack {
  claim every now: Rack {
    if is_between(now, before, after) {
      row.milliamps_on(now, phase) <= row.milliamps_on(result, phase)
    }
  }

  before.rewired(List.filled_by(before.servers.size, at => {
    if after.servers[at].phase == phase { phase } else { before.servers[at].phase }
  }))
}
