// The parts of simulated annealing that anneal.stet and trim.stet share.
import random
import ./row { Phase }

// Equal steps of progress change the result by equal ratios.
pub fn between(first: F64, last: F64, progress: F64) -> F64 { first * (last / first).pow(progress) }

// Whether to keep a try that raised the cost by this much. The hotter it is, the likelier that is.
pub fn accepts(edit rng: random.Rng, rise: F64, temperature: F64) -> Bool {
  rise <= 0 or rng.chance((-rise / temperature).exp())
}

pub fn other_phase(edit rng: random.Rng, phase: Phase) -> Phase {
  Phase.all[(Int(phase) + rng.between(1, 2)) % 3]
}
