import random
import ./model { peak, spread }
import ./row { Amps, Phase, Reading }

// A generated choice, for a rack that draws 8 amps in all.
data Split { a: Share, b: Share, is_dropped: Bool, moves: Share }
type Share = Int where 0 <= it <= 4
type Splits = List<Split> where 1 <= it.size <= 4
type SmallRow = List<Splits> where 1 <= it.size <= 5

fn choice(a: Int, b: Int, c: Int, cost: Cost = Cost {}) -> Choice {
  Choice { load: Load { a: F64(a), b: F64(b), c: F64(c) } * 1000, cost }
}

fn choices_of(splits: Splits) -> Choices {
  splits.map(split => {
    cost = Cost { dropped_racks: if split.is_dropped { 1 } else { 0 }, moves: split.moves }
    choice(split.a, split.b, 8 - split.a - split.b, cost)
  })
}

fn every_pick(racks: [Splits]) -> List<List<Size>> {
  var picks: List<List<Size>> = [[]]
  for splits in racks {
    var longer = List<List<Size>>()
    for picked in picks {
      for at, _ in splits { longer.push(picked + [at]) }
    }

    picks = longer
  }

  picks
}

// Returns the racks dropped, the moves and the spread, or none if the picks break a limit.
fn judge(racks: [Splits], picks: [Size], rating: Int, balance: Int) -> (Int, Int, Int)? {
  picked = List.filled_by(racks.size, at => racks[at][picks[at]])
  a = picked.sum(split => split.a)
  b = picked.sum(split => split.b)
  sums = [a, b, 8 * racks.size - a - b]
  if peak(sums) > rating or spread(sums) > balance { return none }
  (picked.count(split => split.is_dropped), picked.sum(split => split.moves), spread(sums))
}

test "the pick is the best of every combination" (
  racks: SmallRow,
  headroom: Share,
  balance: Share,
) {
  rating = 8 * racks.size / 3 + headroom
  limits = Limits { rating: Reading(rating), balance: Reading(balance) }
  choices = racks.map(splits => choices_of(splits))
  all_picks = every_pick(racks)
  best = all_picks.filter_map(picks => judge(racks, picks, rating, balance)).min()

  answer = pick(choices, limits)
  if judge(racks, all_picks[0], rating, balance) is not none {
    expect answer == all_picks[0]
  } else if best is none {
    expect answer is none
  } else {
    expect answer is some(picks) and judge(racks, picks, rating, balance) == best
  }

  // With almost no room it may find nothing, but what it does pick still fits.
  if pick(choices, limits, budget: 1) is some(picks) {
    expect judge(racks, picks, rating, balance) is not none
  }
}

test "nothing is picked if nothing fits, with room or without" {
  // These can't be split into 9 and 9, since they're all even.
  racks: List<Choices> = [4, 4, 4, 2, 2, 2].map(amps => [choice(amps, 0, 0), choice(0, amps, 0)])
  expect pick(racks, Limits { rating: 9, balance: 9 }, each(default_budget, 1)) is none
}

test "sixty racks with an odd server each are spread evenly" {
  moved = Cost { moves: 1 }
  choices: Choices = [choice(5, 0, 0), choice(0, 5, 0, moved), choice(0, 0, 5, moved)]
  answer = pick(List.filled(60, choices), Limits { rating: 100, balance: 0 })
  expect answer is some(picks) and [0, 1, 2].all(at => picks.count(each => each == at) == 20)
}

test "forty unlike racks, too many to try in full, are brought within a tenth of an amp" {
  set_time_limit(120s)
  var rng = random.new(7), racks = List<Choices>()
  for _ in 0..40 {
    draw = Amps.units(1000 + rng.below(9000))
    racks.push(Phase.all.map(phase => Choice { load: Load.on(phase, draw), cost: Cost {} }))
  }

  picks = pick(racks, Limits { rating: 1000, balance: 0.1 }) else panic("nothing was picked")
  var total = Load {}
  for at, choices in racks { total += choices[picks[at]].load }
  expect total.spread() <= 100
}
