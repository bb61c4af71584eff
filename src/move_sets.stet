// Searches sets of moves for the best plan for a work order, from the smallest sets up.
import ./last_resort
import ./limits { Limits }
import ./load
import ./meter { Meter }
import ./row { Amps, Phase, Reading }
import ./searched { Searched }
import ./sequence
import ./steps { Change }

// What makes one plan better than another, in order of importance.
data Rank { moves: Int, waits: Int, spread: F64, waiting_draw: Amps }
data Ranked { changes: List<Change>, rank: Rank }

data Movable { rack: Size, server: Size, draw: Reading, home: Phase }

// `servers` has the largest draw first, and `drawn[at]` is the draw of `servers[..at]`. No phase of
// a row that meets the limits is below `floor` or above `ceiling`. `start` has the loads as they
// are now, and `trial` has them with the `chosen` moves made. Currents are in milliamps.
pub type Search {
  servers: List<Movable>,
  drawn: List<F64>,
  balance: F64,
  floor: F64,
  ceiling: F64,
  start: Meter,
  trial: Meter,
  chosen: List<Change> = [],
  best: Ranked? = none,
}

pub fn Search.new(searches: [Searched], breaker: Limits) -> Search {
  // The move of a server that draws nothing could only waste the electrician's time.
  var servers = List<Movable>()
  for rack, search in searches {
    for at, server in search.rack.servers {
      if not search.may_move(server) or server.draw == 0 { continue }
      servers.push(Movable { rack, server: at, draw: server.draw, home: server.phase })
    }
  }

  servers.sort_by_int(server => -server.draw.units)
  var drawn: List<F64> = [0]
  for at, server in servers { drawn.push(drawn[at] + load.milliamps(server.draw)) }

  start = Meter(searches.map(search => search.rack), breaker.rating)
  (rating, balance) = (load.milliamps(breaker.rating), load.milliamps(breaker.balance))
  total = start.row.total()
  floor = max(((total - 2 * balance) / 3).ceil(), total - 2 * rating)
  ceiling = min(((total + 2 * balance) / 3).floor(), rating)
  Search { servers, drawn, balance, floor, ceiling, start, trial: start }
}

pub fn Search.best_changes(self) -> List<Change>? { @best?.changes }

// Keeps these changes if they're the best so far. They have to end in an allowed wiring that meets
// the limits.
pub fn Search.offer(edit self, changes: [Change]) {
  for change in changes { @trial.apply(:move, change) }
  @keep_if_best(changes)
  for change in changes { @trial.undo(:move, change) }
}

// Tries each set of moves that could be the best. A large row only gets single moves.
pub fn Search.try_smallest_sets(edit self) {
  for count in 1..=if @servers.size <= last_resort.max_exact { @servers.size } else { 1 } {
    if @best is some(best) and best.rank.moves < count { break }
    @add_moves(0, count)
  }
}

// Tries each way to add this many moves to those chosen, from among `servers[from..]`.
fn Search.add_moves(edit self, from: Int, count: Int) {
  shortfall = @shortfall()
  if count == 0 {
    if shortfall == 0 and @chosen.all(change => @trial.keeps_peak(change.rack)) {
      @keep_if_best(@chosen)
    }

    return
  }

  for at in from..=(@servers.size - count) {
    if @drawn[at + count] - @drawn[at] < shortfall { return }
    Movable { rack, server, draw, home } = @servers[at]
    for to in Phase.all {
      if to == home { continue }
      change = Change { rack, server, draw, from: home, to }
      @chosen.push(change)
      @trial.apply(:move, change)
      @add_moves(at + 1, count - 1)
      @trial.undo(:move, change)
      _ = @chosen.pop()
    }
  }
}

// At least this much draw still has to move. It's 0 just when the trial meets both limits.
fn Search.shortfall(self) -> F64 {
  now = @trial.row
  over = max(now.a - @ceiling, 0) + max(now.b - @ceiling, 0) + max(now.c - @ceiling, 0)
  under = max(@floor - now.a, 0) + max(@floor - now.b, 0) + max(@floor - now.c, 0)
  max(max(over, under), (now.spread() - @balance) / 2)
}

// The trial has to have these changes made.
fn Search.keep_if_best(edit self, changes: [Change]) {
  spread = @trial.row.spread()
  var max_waits = changes.size
  if @best is some(best) and best.rank.moves <= changes.size {
    if best.rank.moves < changes.size { return }
    can_win_a_tie =
      spread < best.rank.spread or (spread == best.rank.spread and best.rank.waits > 0)
    max_waits = if can_win_a_tie { best.rank.waits } else { best.rank.waits - 1 }
    if max_waits < 0 { return }
  }

  listed = changes.sorted_by(change => (change.rack, change.server))
  found = sequence.find(edit @start, listed, max_waits) else return
  rank = Rank {
    moves: changes.size,
    waits: found.waiting.size,
    spread,
    waiting_draw: found.waiting_draw(),
  }

  if @best is some(best) and best.rank.key() <= rank.key() { return }
  @best = Ranked { changes: listed, rank }
}

fn Rank.key(self) -> (Int, Int, F64, Amps) { (@moves, @waits, @spread, @waiting_draw) }
