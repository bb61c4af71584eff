// Keeps the best of the plans that are offered for a work order.
import ./limits { Limits }
import ./meter { Meter }
import ./rewiring { Change }
import ./row { Amps, Rack }
import ./sequence

// What makes one plan better than another, in order of importance. `spread` is in milliamps.
data Rank { moves: Int, waits: Int, spread: F64, waiting_draw: Amps }
data Ranked { changes: List<Change>, rank: Rank }

// The meter has the loads as they are before the work.
pub type Ranking { pub readonly meter: Meter, best: Ranked? = none }

pub fn Ranking.new(racks: [Rack], breaker: Limits) -> Ranking {
  Ranking { meter: Meter(racks, breaker.rating) }
}

pub fn Ranking.best_changes(self) -> List<Change>? { @best?.changes }

pub fn Ranking.has_plan_within(self, moves: Int) -> Bool {
  @best is some(best) and best.rank.moves <= moves
}

// The changes have to end in an allowed wiring that meets the limits, and has this spread.
pub fn Ranking.offer(edit self, changes: [Change], spread: F64) {
  max_waits = @most_waits_to_win(changes.size, spread) else return
  listed = changes.sorted_by(change => (change.rack, change.server))
  found = sequence.find(edit @meter, listed, max_waits) else return
  rank = Rank {
    moves: changes.size,
    waits: found.waiting.size,
    spread,
    waiting_draw: found.waiting_draw(),
  }

  if @best is some(best) and best.rank.key() <= rank.key() { return }
  @best = Ranked { changes: listed, rank }
}

// Finding a sequence is slow, so it's only done for a plan that could be the best.
fn Ranking.most_waits_to_win(self, moves: Int, spread: F64) -> Size? {
  best = @best?.rank else return Size(moves)
  if moves != best.moves {
    return if moves < best.moves { Size(moves) } else { none }
  }

  can_win_a_tie = spread < best.spread or (spread == best.spread and best.waits > 0)
  Size.of(if can_win_a_tie { best.waits } else { best.waits - 1 })
}

fn Rank.key(self) -> (Int, Int, F64, Amps) { (@moves, @waits, @spread, @waiting_draw) }
