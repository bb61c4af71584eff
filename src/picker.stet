// Picks one choice for each rack, so that the row's load meets the limits.
//
// It starts from every rack's first choice, and reconsiders one rack at a time. Combinations that
// give the row the same load are merged, and those that can no longer meet the limits are dropped.
// This is a subset-sum problem, so too many may still be left, and then the most promising go on.
import ./limits { Limits }
import ./load { Load }
import ./reach { Reach }
import ./target { Target }

// How many combinations are remembered over all the racks, which bounds the time and the memory.
pub const default_budget = 1_000_000

// Keeping more racks' moves comes first, and then making fewer moves.
pub data Cost { dropped_racks: Int = 0, moves: Int = 0 }
Cost is Ordered

// One way to wire a rack.
pub data Choice { load: Load, cost: Cost }
pub type Choices = List<Choice> where it.size > 0

// `load` is the whole row's, with the racks that are still to come on their first choices. `parent`
// is the combination in the previous round that this one extends by `choice`.
data Combination { load: Load, cost: Cost, parent: Size, choice: Size }

// Returns the position of each rack's choice, or none if no combination that was tried fits.
pub fn pick(racks: [Choices], limits: Limits, budget: Int = default_budget) -> List<Size>? {
  target = Target(limits)
  start = Load.sum(racks.map(choices => choices[0].load))
  if target.worst_excess(start) == 0 { return List.filled(racks.size, 0) }
  if start.total() > 3 * target.max_load { return none }

  // The racks that can change the most go first, which leaves the fine adjustments for last.
  order =
    List.filled_by(racks.size, at => at).sorted_by(at => reach_of(racks[at]).lowest.lightest())
  reaches = reach.after_each(order.map(at => reach_of(racks[at])))
  width = budget.ceil_div(racks.size)

  var rounds: List<List<Combination>> = [
    [Combination { load: start, cost: Cost {}, parent: 0, choice: 0 }],
  ]
  for round, at in order {
    var combinations = extend(rounds[round], racks[at], reaches[round], target)
    if combinations.is_empty() { return none }

    combinations.sort_by(each => (target.worst_excess(each.load), each.cost, each.load.spread()))
    rounds.push(combinations.first_items(width))
  }

  // Nothing is within reach after the last rack, so whatever is left meets the limits.
  trace_back(rounds, order)
}

fn reach_of(choices: Choices) -> Reach {
  Reach.of(choices.map(choice => choice.load - choices[0].load))
}

// Tries each of a rack's choices in each combination, and keeps the cheapest way to each load.
fn extend(
  earlier: [Combination],
  choices: Choices,
  rest: Reach,
  target: Target,
) -> List<Combination> {
  // The row's total never changes, so two phases are enough to tell loads apart.
  var cheapest = Map<(u64, u64), Combination>()
  for parent, before in earlier {
    for position, choice in choices {
      row = before.load - choices[0].load + choice.load
      if not rest.may_rescue(row, target) { continue }

      cost = Cost {
        dropped_racks: before.cost.dropped_racks + choice.cost.dropped_racks,
        moves: before.cost.moves + choice.cost.moves,
      }

      combination = Combination { load: row, cost, parent, choice: position }
      edit known = cheapest.get_or_insert((row.a.bits(), row.b.bits()), combination)
      if cost < known.cost { known = combination }
    }
  }

  cheapest.values()
}

// Returns the choices that led to the last round's first combination, in the racks' own order.
fn trace_back(rounds: [List<Combination>], order: [Int]) -> List<Size> {
  var picks: List<Size> = List.filled(order.size, 0), position = 0
  for round, at in reverse order {
    combination = rounds[round + 1][position]
    picks[at] = combination.choice
    position = combination.parent
  }

  picks
}
