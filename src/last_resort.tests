import random
import ./model { fits, loads_of, peak }
import ./row { Phase, Server }
import ./samples { idle, reading }

// Adds servers with uneven draws, which come to a little under `total` milliamps.
fn add_servers(edit rng: random.Rng, edit rack: Rack, count: Int, total: Int, phase: Phase) {
  shares = List.filled_by(count, _ => rng.between(60, 140))
  for share in shares {
    draw = reading(total * share / shares.sum())
    rack.servers.push(Server { name: "s{rack.servers.size}", draw, phase, is_fixed: false })
  }
}

fn fixed(milliamps: Int, phase: Phase) -> Server {
  Server { name: "on {phase.label}", draw: reading(milliamps), phase, is_fixed: true }
}

// A rack with two full phases, and another allowed wiring of it, which may be many moves away.
fn rack_and_goal(edit rng: random.Rng, phases: [Phase]) -> (Rack, Rack) {
  full = rng.between(10_000, 30_000)
  var rack = Rack { name: "r", servers: [fixed(rng.between(full / 4, full * 3 / 4), phases[2])] }
  add_servers(edit rng, edit rack, rng.between(1, 2), full, phases[0])
  add_servers(edit rng, edit rack, rng.between(12, 40), full, phases[1])

  var goal = copy rack
  for at, server in rack.servers {
    if server.is_fixed { continue }
    has_room = goal.draw_on(phases[2]) + server.draw <= rack.peak()
    goal.servers[at].phase = if server.phase == phases[0] {
      phases[1]
    } else if has_room {
      phases[2]
    } else {
      phases[0]
    }
  }

  (rack, goal)
}

test "a large row gets a plan when an allowed wiring fits with room to spare" {
  set_time_limit(120s)
  var rng = random.new(u64(each(0..12))), phases = Phase.all.list()
  rng.shuffle(edit phases)
  pairs = List.filled_by(rng.between(1, 5), _ => rack_and_goal(edit rng, phases))

  // An all-fixed rack makes the goal perfectly even.
  goal = loads_of(pairs.map(pair => pair.1))
  store = Rack { name: "store", servers: phases.map(on => fixed(peak(goal) - goal[Int(on)], on)) }
  racks = pairs.map(pair => pair.0) + [store]
  searches = racks.map(rack => idle(rack))
  breaker = Limits { rating: reading(peak(goal) + 500), balance: 1 }

  :found(after) = find(searches, breaker) else panic("there's a wiring that fits")
  expect fits(loads_of(after), breaker)
}
