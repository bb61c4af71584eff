// Limits in the searches' own terms, which are milliamps as floats. Only `Limits` decides whether a
// plan is OK.
import ./limits { Limits }
import ./load { Load }

pub data Target { max_load: F64, max_spread: F64 }

pub fn Target.new(breaker: Limits) -> Target {
  Target { max_load: load.milliamps(breaker.rating), max_spread: load.milliamps(breaker.balance) }
}

// How far the heaviest phase and the widest gap are over the limits. It's 0 just when both are met.
pub fn Target.worst_excess(self, row: Load) -> F64 {
  max(row.heaviest() - @max_load, 0) + max(row.spread() - @max_spread, 0)
}

// The same, but each phase and each gap counts, so that a move that only helps the middle phase is
// still worth something to a search that goes a few moves at a time.
pub fn Target.total_excess(self, row: Load) -> F64 {
  gaps = row.gaps()
  row.total_above(@max_load) + gaps.higher_of(-gaps).total_above(@max_spread)
}

test "only the total excess notices the middle phase" {
  target = Target(Limits { rating: 5, balance: 2 })
  (higher, lower) = (Load { a: 7000, b: 6000, c: 3000 }, Load { a: 7000, b: 5000, c: 3000 })
  expect target.worst_excess(higher) == 4000 and target.worst_excess(lower) == 4000
  expect target.total_excess(higher) == 6000 and target.total_excess(lower) == 4000
}
