// Searches a large row by the loads that it can reach, where the annealers go by a few moves at a
// time. So it finds moves that only help together, as in a rack that has little room.
//
// It goes through each rack server by server, and then through the row rack by rack, keeping the
// fewest moves that give each load. That's exact until there are too many loads to keep, and then
// nearby ones count as the same.
import ./limits { Limits }
import ./load { Load }
import ./reach { Reach }
import ./rewiring { Change, Movable }
import ./row { Phase }
import ./searched { Searched }
import ./target { Target }

// How many ways are tried in the racks, and as many again in the row. It's a count and not a time,
// so that a row gets the same plan on every run.
pub const default_budget = 12_000_000

// This bounds the memory when a few servers or racks have the whole budget.
const max_width = 100_000

// A way to wire a server, a rack or several, with how it changes the loads.
data Way { change: Load = Load {}, moves: Int = 0 }

// A way has to take the load from `start` to within the target. `row` is the whole row's load
// before the work.
data Goal { start: Load, target: Target, max_moves: Int, row: Load }

// A way extends the one at `parent` in the round before, by the next part's way at `choice`.
data Link { parent: u32, choice: u32 }

// `ways` are the last round's, and `rounds` has the links of every round's.
type Sweep { ways: List<Way> = [Way {}], rounds: List<List<Link>> = [] }

// `sweep` has a round for each of the servers.
data SweptRack { servers: List<Movable>, sweep: Sweep }

// Returns the fewest changes that were found to give an allowed wiring that meets the limits.
pub fn best_changes(
  searches: [Searched],
  breaker: Limits,
  max_moves: Int = Int.max_value(),
  budget: Int = default_budget,
) -> List<Change>? {
  servers = rewiring.worth_moving(searches)
  if servers.is_empty() { return none }

  starts = searches.map(search => Load.of_rack(search.rack))
  row = Load.sum(starts)
  by_rack = servers.group_by(server => server.rack)
  tries_per_rack = budget / by_rack.size

  // The row's sweep tries each of a rack's ways with each of its own, so they share those tries.
  var racks = List<SweptRack>()
  for at, own in by_rack {
    start = starts[at]
    target = Target { max_load: start.heaviest(), max_spread: F64.infinity() }
    goal = Goal { start, target, max_moves, row }
    parts = own.map(server => ways_to_wire(server))
    sweep = Sweep(parts, goal, budget / servers.size, last_width: tries_per_rack.isqrt())
    racks.push(SweptRack { servers: own, sweep })
  }

  // The racks that can change the most go first, which leaves the fine adjustments for last.
  racks.sort_by(rack => reach_of(rack.sweep.ways).lowest.lightest())
  goal = Goal { start: row, target: Target(breaker), max_moves, row }
  sweep = Sweep(racks.map(rack => rack.sweep.ways), goal, tries_per_rack, last_width: 1)
  if sweep.ways.is_empty() { return none }

  var changes = List<Change>()
  for at, way in sweep.choices_for(0) { changes.append(racks[at].changes_for(way)) }
  changes
}

fn ways_to_wire(server: Movable) -> List<Way> {
  Phase.all.map(to => Way { change: server.change_to(to).effect(), moves: Int(to != server.home) })
}

fn SweptRack.changes_for(self, way: Int) -> List<Change> {
  rewiring.changes_to(@servers, @sweep.choices_for(way).map(choice => Phase.all[choice]))
}

fn reach_of(ways: [Way]) -> Reach { Reach.of(ways.map(way => way.change)) }

// Takes one way from each part, in about `tries` for each. It ends with up to `last_width` ways,
// which all meet the goal, since nothing is within reach after the last part.
fn Sweep.new(parts: [List<Way>], goal: Goal, tries: Int, last_width: Int) -> Sweep {
  reaches = reach.after_each(parts.map(part => reach_of(part)))
  var sweep = Sweep {}, side: F64 = 1
  for at, part in parts {
    width = if parts.get(at + 1) is some(next) { tries / next.size } else { last_width }

    // The loads close in on the goal, so each round begins with finer cells than the last had.
    var grid = Grid { width: width.clamp(1, max_width), side: max(side / 2, 1) }
    for parent, before in sweep.ways {
      for choice, added in part {
        way = Way { change: before.change + added.change, moves: before.moves + added.moves }
        load = goal.start + way.change
        if way.moves > goal.max_moves { continue }
        if not reaches[at].may_rescue(load, goal.target) { continue }

        link = Link { parent: u32(parent), choice: u32(choice) }
        grid.add(Entry { way, link, load, row_spread: (goal.row + way.change).spread() })
      }
    }

    side = grid.side
    sweep.ways = grid.cells.map((_, entry) => entry.way)
    sweep.rounds.push(grid.cells.map((_, entry) => entry.link))
  }

  sweep
}

// Returns the position in each part of the way that went into this one of the sweep's.
fn Sweep.choices_for(self, way: Int) -> List<Int> {
  var choices = List.filled(@rounds.size, 0), position = way
  for at, links in reverse @rounds {
    choices[at] = links[position].choice
    position = links[position].parent
  }

  choices
}

data Entry { way: Way, link: Link, load: Load, row_spread: F64 }

// Keeps the best entry in each square cell of loads, and up to `width` in all. The total never
// changes, so two phases are enough to tell loads apart. `side` is in milliamps.
type Grid { width: Int, side: F64, cells: Map<(u64, u64), Entry> = Map() }

fn Grid.add(edit self, entry: Entry) {
  @keep_if_best(entry)

  // No load is negative, so they all fall in one cell in the end.
  while @cells.size > @width {
    @side *= 2
    for _, earlier in replace(edit @cells, Map()) { @keep_if_best(earlier) }
  }
}

fn Grid.keep_if_best(edit self, entry: Entry) {
  cell = ((entry.load.a / @side).floor().bits(), (entry.load.b / @side).floor().bits())
  edit known = @cells.get_or_insert(cell, entry)
  if (entry.way.moves, entry.row_spread) < (known.way.moves, known.row_spread) { known = entry }
}
