// Improves a large row's plan when there are too many sets of moves to try.
//
// Each round leaves some moves out of the best plan, and anneals the rest: it keeps exchanging a
// few for others, until the limits are met again. With the number of moves fixed, the only cost is
// how far the row is from its limits. The seed is fixed too, so a row gets the same plan on every
// run.
import random
import ./cooling
import ./limits { Limits }
import ./load
import ./meter { Meter }
import ./ranking { Ranking }
import ./rewiring { Change, Movable }
import ./row { Phase }
import ./target { Target }

const stages_per_round = 100
const max_exchanges = 3

// A stage has this many tries for each move of the plan, up to a limit.
const tries_per_move = 50
const max_tries_per_stage = 5000

// A set of moves that needn't meet the limits. `picks` has the position in `servers` of each
// change's server, and the meter has the loads with the changes made.
type Draft {
  servers: [Movable],
  target: Target,
  meter: Meter,
  changes: List<Change> = [],
  picks: List<Int> = [],
  is_picked: List<Bool>,
  positions: Map<(Int, Int), Int>,
  rng: random.Rng,
}

// `budget` is how much work the meters may do. `servers` has the largest draw first.
pub fn improve(edit ranking: Ranking, servers: [Movable], breaker: Limits, budget: Int) {
  var draft = Draft(servers, ranking.meter, breaker)
  end = draft.work(ranking) + budget

  // A round leaves out one move in this many, or at least one.
  var share = 8
  while draft.work(ranking) < end - budget / 4 and not ranking.has_plan_within(1) {
    best = ranking.best_changes() else return
    draft.start_from(best, best.size - best.size.ceil_div(share))
    draft.run_round(edit ranking, end - budget / 4, stops_at_a_plan: true)
    if not ranking.has_plan_within(best.size - 1) { share = min(2 * share, best.size) }
  }

  // The last quarter looks for as many moves with fewer waits, or a smaller spread.
  while draft.work(ranking) < end {
    best = ranking.best_changes() else return
    draft.start_from(best, best.size)
    draft.run_round(edit ranking, end, stops_at_a_plan: false)
  }
}

fn Draft.new(servers: [Movable], take start: Meter, breaker: Limits) -> Draft {
  var positions = Map<(Int, Int), Int>()
  for at, server in servers { positions[(server.rack, server.server)] = at }
  is_picked = List.filled(servers.size, false)
  Draft { servers, target: Target(breaker), meter: start, is_picked, positions, rng: random.new(1) }
}

fn Draft.work(self, ranking: Ranking) -> Int { @meter.work + ranking.meter.work }

// Takes up to `count` of a plan's changes, at random.
fn Draft.start_from(edit self, plan: [Change], count: Int) {
  for change in @changes { @meter.move(change.reversed()) }
  @changes = plan.filter(change => change.draw > 0)
  @rng.shuffle(edit @changes)
  @changes.truncate(count)
  for change in @changes { @meter.move(change) }

  @picks = @changes.map(change => {
    @positions.get((change.rack, change.server))
      else panic("a plan moves only servers that may move")
  })

  @is_picked.fill(false)
  for at in @picks { @is_picked[at] = true }
}

// A hot start can rearrange a rack that has little room, and a cool one keeps more of the plan.
fn Draft.run_round(edit self, edit ranking: Ranking, end: Int, stops_at_a_plan: Bool) {
  largest = load.milliamps(@servers[0].draw)
  hottest = largest / F64(1 << @rng.below(8))
  var is_new = true
  for stage in 0..stages_per_round {
    temperature = cooling.between(hottest, largest / 3000, F64(stage) / F64(stages_per_round))
    for _ in 0..min(tries_per_move * @changes.size, max_tries_per_stage) {
      if is_new and @cost() == 0 {
        ranking.offer(@changes, @meter.row.spread())
        if stops_at_a_plan { return }
      }

      if @work(ranking) >= end { return }
      is_new = @try_exchanges(temperature)
    }
  }
}

// It's 0 just when the wiring is allowed and meets both limits. The more moves there are, the
// longer it takes to come upon those of an overloaded rack, so the more that has to cost.
fn Draft.cost(self) -> F64 {
  @target.total_excess(@meter.row) + max(2, F64(@changes.size) / 10) * @meter.overload
}

// Returns false if it undid them.
fn Draft.try_exchanges(edit self, temperature: F64) -> Bool {
  cost = @cost()
  var replaced = [(0, 0, Phase.a); max_exchanges]
  count = @rng.between(1, max_exchanges)
  for exchange in 0..count {
    slot = @rng.below(@changes.size)
    replaced[exchange] = (slot, @picks[slot], @changes[slot].to)
    at = @pick_near(@picks[slot])
    @set_move(slot, at, cooling.other_phase(edit @rng, @servers[at].home))
  }

  if cooling.accepts(edit @rng, @cost() - cost, temperature) { return true }
  for _, (slot, at, to) in reverse replaced[..count] { @set_move(slot, at, to) }
  false
}

// Returns a server that isn't picked, or else this one. It's often one with much the same draw,
// which makes for a fine adjustment.
fn Draft.pick_near(edit self, at: Int) -> Int {
  reach = 1 << @rng.between(1, @servers.size.bit_width())
  other = (at + @rng.between(-reach, reach)).floor_mod(@servers.size)
  if @is_picked[other] { at } else { other }
}

fn Draft.set_move(edit self, slot: Int, at: Int, to: Phase) {
  @meter.move(@changes[slot].reversed())
  @is_picked[@picks[slot]] = false
  @picks[slot] = at
  @is_picked[at] = true
  @changes[slot] = @servers[at].change_to(to)
  @meter.move(@changes[slot])
}
