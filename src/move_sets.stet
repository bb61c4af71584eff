// Tries every set of a few moves, from the smallest sets up.
import ./limits { Limits }
import ./load
import ./meter { Meter }
import ./ranking { Ranking }
import ./rewiring { Change, Movable, max_exact }
import ./row { Phase }

// `drawn[at]` is the draw of `servers[..at]`. No phase of a row that meets the limits is below
// `floor` or above `ceiling`. `trial` has the loads with the `chosen` moves made. Currents are in
// milliamps.
type Search {
  servers: [Movable],
  drawn: List<F64>,
  balance: F64,
  floor: F64,
  ceiling: F64,
  trial: Meter,
  chosen: List<Change> = [],
  work_limit: Int? = none,
}

// `budget` is how much work the meters may do. Returns true if it has offered every set that could
// be the best. Whatever the budget, it does so for a small row, and tries every single move of a
// large one. `servers` has the largest draw first.
pub fn offer_smallest(
  edit ranking: Ranking,
  servers: [Movable],
  breaker: Limits,
  budget: Int,
) -> Bool {
  var search = Search(servers, ranking.meter, breaker)
  for count in 1..=min(servers.size, max_exact) {
    if count == 2 and servers.size > max_exact { search.work_limit = search.work(ranking) + budget }
    search.add_moves(edit ranking, 0, count)
    if search.is_out_of_work(ranking) { return false }
    if ranking.has_plan_within(count) { return true }
  }

  servers.size <= max_exact
}

fn Search.new(servers: [Movable], take start: Meter, breaker: Limits) -> Search {
  var drawn: List<F64> = [0]
  for at, server in servers { drawn.push(drawn[at] + load.milliamps(server.draw)) }

  (rating, balance) = (load.milliamps(breaker.rating), load.milliamps(breaker.balance))
  total = start.row.total()
  floor = max(((total - 2 * balance) / 3).ceil(), total - 2 * rating)
  ceiling = min(((total + 2 * balance) / 3).floor(), rating)
  Search { servers, drawn, balance, floor, ceiling, trial: start }
}

fn Search.work(self, ranking: Ranking) -> Int { @trial.work + ranking.meter.work }

fn Search.is_out_of_work(self, ranking: Ranking) -> Bool {
  @work_limit is some(limit) and @work(ranking) >= limit
}

// Tries each way to add this many moves to those chosen, from among `servers[from..]`.
fn Search.add_moves(edit self, edit ranking: Ranking, from: Int, count: Int) {
  shortfall = @shortfall()
  if count == 0 {
    if shortfall == 0 { ranking.offer(@chosen, @trial.row.spread()) }
    return
  }

  for at in from..=(@servers.size - count) {
    if @drawn[at + count] - @drawn[at] < shortfall or @is_out_of_work(ranking) { return }
    for to in Phase.all {
      if to == @servers[at].home { continue }
      change = @servers[at].change_to(to)
      @chosen.push(change)
      @trial.move(change)
      @add_moves(edit ranking, at + 1, count - 1)
      @trial.move(change.reversed())
      _ = @chosen.pop()
    }
  }
}

// At least this much draw still has to move. It's 0 just when the trial is allowed and meets both
// limits.
fn Search.shortfall(self) -> F64 {
  now = @trial.row
  over = now.total_above(@ceiling)
  under = max(@floor - now.a, 0) + max(@floor - now.b, 0) + max(@floor - now.c, 0)
  max(max(over, under), max((now.spread() - @balance) / 2, @trial.overload))
}
