// The search for one rack's balance. A quick descent finds a good wiring, and then every set of a
// few moves is tried, to find a better one or one that takes less work.
import ./load { Load }
import ./row { Amps, Phase, Rack, Wiring }

// This is enough to try every wiring of 12 movable servers. It's a count and not a time, so that a
// rack gets the same plan on every machine.
const max_tries = 3_000_000

// What a search aims for: a load that differs from `shape` by the same amount on each phase, give
// or take `tolerance`. The default shape is an even load. Before that, it aims to have no phase
// above `ceiling`, in milliamps.
data Goal { shape: Load = Load {}, tolerance: Amps = 0, ceiling: F64 = F64.infinity() }

// How far a wiring is above the goal's ceiling and outside its tolerance, in milliamps.
data Score { excess: F64 = 0, miss: F64 = 0, moves: Int }

// A wiring with its load, and the number of servers that it moves.
data Trial { wiring: Wiring, load: Load, moves: Int }

type Search {
  rack: read Rack,
  goal: Goal,
  movable: List<Size>,
  start: Trial,
  trial: Trial,
  best: Trial,
  tries_left: Int = max_tries,
}

// Returns the rack's plans. The first balances it to within `tolerance` in the fewest moves, or
// else as closely as was found. The rest are fallbacks for the merge: the closest balance, and
// plans that leave the first one's unevenness on other phases. Without those, a row of like racks
// would pile every rack's odd server on the same phase. `headroom` is the rack's share of what the
// breaker has to spare.
pub fn propose(rack: Rack, tolerance: Amps, headroom: Amps) -> List<Wiring> {
  first = best_wiring(rack, Goal { tolerance })
  closest = best_wiring(rack, Goal {})
  var plans: List<Wiring> = [first.wiring]
  plans.push_unique(closest.wiring)
  for shape in first.load.rearrangements() {
    plans.push_unique(best_wiring(rack, Goal { shape }).wiring)
  }

  // A wider spread can have a lower peak, which may be what the rating needs.
  ceiling = (closest.load.total() + load.milliamps(headroom)) / 3
  if closest.load.heaviest() > ceiling {
    plans.push_unique(best_wiring(rack, Goal { ceiling }).wiring)
  }

  plans
}

// Returns the wiring that's closest to the goal, and of those, the one with the fewest moves.
fn best_wiring(rack: Rack, goal: Goal) -> Trial {
  var movable = List<Size>()
  for at, server in rack.servers {
    if not server.is_fixed { movable.push(at) }
  }

  start = Trial { wiring: rack.wiring(), load: Load.of_rack(rack), moves: 0 }
  var search = Search { rack, goal, movable, start, trial: start, best: start }
  search.descend()

  search.trial = start
  for moves in 1..=search.movable.size {
    if search.tries_left <= 0 or not search.is_improved_by(Score { moves }) { break }
    search.try_every_set(0, moves)
  }

  search.best
}

fn Search.score(self, trial: Trial) -> Score {
  miss = (trial.load - @goal.shape).spread() - load.milliamps(@goal.tolerance)
  excess = trial.load.heaviest() - @goal.ceiling
  Score { excess: max(excess, 0), miss: max(miss, 0), moves: trial.moves }
}

fn Search.is_improved_by(self, score: Score) -> Bool {
  best = @score(@best)
  (score.excess, score.miss, score.moves) < (best.excess, best.miss, best.moves)
}

// The rack may have a breaker of its own, so a plan can't leave it worse off than it is now.
fn is_no_worse(after: Load, before: Load) -> Bool {
  after.heaviest() <= before.heaviest() and after.spread() <= before.spread()
}

fn Search.keep_trial_if_best(edit self) {
  if @is_improved_by(@score(@trial)) and is_no_worse(@trial.load, @start.load) { @best = @trial }
}

// How the trial's load would change if this server went to that phase.
fn Search.change(self, at: Size, to: Phase) -> Load {
  draw = @rack.servers[at].draw
  Load.on(to, draw) - Load.on(@trial.wiring[at], draw)
}

fn Search.move(edit self, at: Size, to: Phase) {
  home = @rack.servers[at].phase
  if @trial.wiring[at] != home { @trial.moves -= 1 }
  if to != home { @trial.moves += 1 }
  @trial.load += @change(at, to)
  @trial.wiring[at] = to
}

// Takes the step that helps most, until the goal is met or no step helps.
fn Search.descend(edit self) {
  while @score(@best).miss > 0 {
    if not @make_best_move() and not @make_best_swap() { return }
    @keep_trial_if_best()
  }
}

// Unlike the spread, this notices the middle phase, so the descent is less often stuck.
fn Search.error_after(self, change: Load) -> F64 {
  gaps = (@trial.load + change - @goal.shape).gaps()
  gaps.a * gaps.a + gaps.b * gaps.b + gaps.c * gaps.c
}

// Returns false if no move helps.
fn Search.make_best_move(edit self) -> Bool {
  var least = @error_after(Load {}), choice: (Size, Phase)? = none
  for at in @movable {
    for to in Phase.all {
      error = @error_after(@change(at, to))
      if error < least {
        least = error
        choice = (at, to)
      }
    }
  }

  (at, to) = choice else return false
  @move(at, to)
  true
}

// Returns false if no exchange of two servers' phases helps.
fn Search.make_best_swap(edit self) -> Bool {
  var least = @error_after(Load {}), choice: (Size, Size)? = none
  for position, first in @movable {
    for second in @movable[..position] {
      change = @change(first, @trial.wiring[second]) + @change(second, @trial.wiring[first])
      error = @error_after(change)
      if error < least {
        least = error
        choice = (first, second)
      }
    }
  }

  (first, second) = choice else return false
  first_phase = @trial.wiring[first]
  @move(first, @trial.wiring[second])
  @move(second, first_phase)
  true
}

// Tries each way to make this many more moves among `movable[from..]`, while there are tries left.
fn Search.try_every_set(edit self, from: Int, moves: Int) {
  if moves == 0 { return @keep_trial_if_best() }

  for position in from..=(@movable.size - moves) {
    if @tries_left <= 0 { return }
    at = @movable[position]
    home = @rack.servers[at].phase
    for to in Phase.all {
      if to == home { continue }
      @tries_left -= 1
      @move(at, to)
      @try_every_set(position + 1, moves - 1)
    }

    @move(at, home)
  }
}
