// Searches a row that has too many wirings to try, by simulated annealing.
//
// It keeps changing a few servers at random, and undoes most changes that cost more than they save.
// The cost is the number of moves, plus a price for each milliamp over the limits. The price starts
// low and rises, so the moves that help most come first. The seed and the number of tries are
// fixed, so a row gets the same plan on every run.
import random
import ./cooling
import ./limits { Limits }
import ./load
import ./meter { Meter }
import ./rewiring { Change, Movable }
import ./row { Phase }
import ./searched { Searched }
import ./target { Target }

// A round starts again from the current wiring for each of these. A cool one finds fewer moves, and
// a hot one is better at rearranging a rack that has little room.
const heats: [F64] = [1, 1, 1, 1, 1.5, 2, 4, 8]
const stages_per_round = 100
pub const default_tries_per_stage = 10_000

// A rack with little room may only take several moves together.
const max_changes = 4

// A rack's servers that may move are at `first..first + count`.
data Span { first: Size, count: Size }

// `phases` has a phase for each server that may move, and the meter has the loads that they give.
data Trial { phases: List<Phase>, meter: Meter, moves: Int = 0 }

type Search {
  target: Target,
  servers: List<Movable>,
  racks: List<Span>,
  trial: Trial,
  best: Trial? = none,
  rng: random.Rng,
}

// Of the wirings that were tried and meet the limits, this leads to the one with the fewest moves,
// and then the smallest spread.
pub fn best_changes(
  searches: [Searched],
  breaker: Limits,
  tries_per_stage: Int = default_tries_per_stage,
) -> List<Change>? {
  var search = Search(searches, breaker)
  start = copy search.trial

  // At first only the largest draw is worth a move, and in the end a tenth of the smallest is.
  draws = search.servers.map(server => load.milliamps(server.draw)).filter(draw => draw > 0)
  first_price = 1 / (try draws.max())
  last_price = 10 / (try draws.min())

  // The more servers there are, the cooler it has to be for few of them to move just by chance.
  warmth = 2 / F64(2 * search.servers.size).ln()
  for heat in heats {
    search.trial = start
    for stage in 1..=stages_per_round {
      progress = F64(stage) / F64(stages_per_round)
      price = cooling.between(first_price, last_price * heat, progress)
      temperature = cooling.between(warmth * heat, warmth / 3, progress)
      for _ in 0..tries_per_stage { search.try_change(price, temperature) }
    }
  }

  rewiring.changes_to(search.servers, (try search.best).phases)
}

fn Search.new(searches: [Searched], breaker: Limits) -> Search {
  servers = rewiring.movable(searches)
  var racks = List<Span>(), first = 0
  for search in searches {
    racks.push(Span { first, count: search.movable_count() })
    first += search.movable_count()
  }

  meter = Meter(searches.map(search => search.rack), breaker.rating)
  trial = Trial { phases: servers.map(server => server.home), meter }
  Search { target: Target(breaker), servers, racks, trial, rng: random.new(1) }
}

fn Search.try_change(edit self, price: F64, temperature: F64) {
  cost = @cost(price)
  var undos = [(0, Phase.a); max_changes], at = @rng.below(@servers.size)
  count = @rng.between(1, max_changes)
  for change in 0..count {
    if change > 0 { at = @next_after(at) }
    from = @trial.phases[at]
    undos[change] = (at, from)
    @move(at, cooling.other_phase(edit @rng, from))
  }

  if @trial.meter.overload == 0 {
    @keep_trial_if_best()
    if cooling.accepts(edit @rng, @cost(price) - cost, temperature) { return }
  }

  for _, (changed, from) in reverse undos[..count] { @move(changed, from) }
}

// It's mostly a server of the same rack, since that can make room for this one's move.
fn Search.next_after(edit self, at: Int) -> Int {
  if @rng.below(4) == 0 { return @rng.below(@servers.size) }
  rack = @racks[@servers[at].rack]
  rack.first + @rng.below(rack.count)
}

fn Search.move(edit self, at: Int, to: Phase) {
  server = @servers[at]
  if server.draw == 0 { return }  // Its move could only waste the electrician's time.

  from = @trial.phases[at]
  @trial.phases[at] = to
  @trial.meter.move(Change { ..server.change_to(to), from })
  @trial.moves += Int(to != server.home) - Int(from != server.home)
}

fn Search.cost(self, price: F64) -> F64 {
  F64(@trial.moves) + price * @target.total_excess(@trial.meter.row)
}

fn Search.keep_trial_if_best(edit self) {
  if @target.total_excess(@trial.meter.row) > 0 { return }
  if @best is some(best) and best.rank() <= @trial.rank() { return }
  @best = @trial
}

fn Trial.rank(self) -> (Int, F64) { (@moves, @meter.row.spread()) }
