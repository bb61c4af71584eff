// Draws rows at random. Each test chooses its own mix of servers and searches.
import exec
import random
import ./row { Phase, Rack, Server, Wiring }
import ./samples { idle, reading }
import ./searched { Searched }

// One time in this many, or else never.
pub type Odds = Int?

// A draw is from `least` to `most` times `step`, in milliamps, unless the server is `off`. A search
// that has `failed` ends with the status in `failure`.
pub data Mix {
  step: Int = 1,
  least: Int = 0,
  most: Int,
  off: Odds = none,
  fixed: Odds = none,
  failed: Odds = none,
  failure: exec.ExitStatus = :timed_out,
}

fn happens(edit rng: random.Rng, odds: Odds) -> Bool {
  odds is some(times) and rng.below(times) == 0
}

pub fn any_of(edit rng: random.Rng, choices: [Str]) -> Text {
  rng.choice(choices) else panic("there are choices")
}

pub fn random_server(edit rng: random.Rng, name: Str, mix: Mix) -> Server {
  steps = if happens(edit rng, mix.off) { 0 } else { rng.between(mix.least, mix.most) }
  phase = Phase.all[rng.below(3)]
  Server { name, draw: reading(steps * mix.step), phase, is_fixed: happens(edit rng, mix.fixed) }
}

pub fn random_rack(edit rng: random.Rng, servers: Int, mix: Mix) -> Rack {
  Rack {
    name: "r",
    servers: List.filled_by(servers, at => random_server(edit rng, "s{at + 1}", mix)),
  }
}

// The search fails, or else proposes no moves.
pub fn random_search(edit rng: random.Rng, servers: Int, mix: Mix) -> Searched {
  rack = random_rack(edit rng, servers, mix)
  if happens(edit rng, mix.failed) { idle(rack, mix.failure) } else { idle(rack) }
}

pub fn random_row(edit rng: random.Rng, racks: Int, servers: Int, mix: Mix) -> List<Searched> {
  List.filled_by(racks, _ => random_search(edit rng, servers, mix))
}

// Up to three plans, which leave the fixed servers alone but needn't be any good.
pub fn careless_plans(edit rng: random.Rng, rack: Rack) -> List<Wiring> {
  List.filled_by(rng.below(4), _ => {
    rack.servers.map(server => if server.is_fixed { server.phase } else { Phase.all[rng.below(3)] })
  })
}
