// Reads a printed report and carries it out, as an electrician would. It shares no code with the
// report, and expects every line to be true of the row in front of it.
import random
import ./safe_steps { Job, Plugs }
import ./model { loads_of, move_count, peak, spread, totals }
import ./random_rows { Mix, random_server }
import ./report { Listing }
import ./row { Phase, Rack }
import ./samples { reading, wiring_of }

// `racks` is the row after the moves, and `failed` has the positions of the racks listed as failed.
pub data Outcome { racks: List<Rack>, failed: List<Int>, is_ok: Bool }

type Page { lines: List<Text>, at: Int = 0 }

// Takes the next line if it starts with the prefix, and returns the rest of it.
fn Page.next_after(edit self, prefix: Str) -> Text? {
  rest: Text = try (try @lines.get(@at)).strip_prefix(prefix)
  @at += 1
  rest
}

fn Page.expect_words(edit self, words: Str) {
  expect @lines[@at].words().list().join(" ") == words
  @at += 1
}

fn Page.expect_loads(edit self, before: [Rack], after: [Rack]) {
  @expect_words("amps phase A phase B phase C spread")
  @expect_words("before {loads_text(before)}")
  @expect_words("after {loads_text(after)}")
  @expect_words("")
}

// A phase that the work could push over the rating has to be named, and no other.
fn Page.expect_caution(edit self, before: [Rack], after: [Rack], rating: Int) {
  var warnings = List<Text>()
  for phase in Phase.all {
    most = most_partway(before, after, phase)
    if most > max(rating, loads_of(before)[Int(phase)]) {
      warnings.push("phase {phase.label} could carry {amps_text(most)} A")
    }
  }

  if warnings.is_empty() { return }
  expect @next_after("CAUTION: ") is not none
  for warning in warnings { @expect_words(warning) }
  expect @next_after("To avoid that, ") is not none
  @expect_words("")
}

// The most that a phase carries, with any set of the moves made and the rest still to make.
fn most_partway(before: [Rack], after: [Rack], phase: Phase) -> Int {
  var most = 0
  for position, rack in before {
    var wirings: List<List<Phase>> = [[]]
    for at, server in rack.servers {
      ends = [server.phase, after[position].servers[at].phase].list()
      wirings = wirings.flat_map(wiring => ends.map(end => wiring + [end]))
    }

    most += wirings.map(wiring => totals(rack, wiring)[Int(phase)]).max() else panic("there's one")
  }

  most
}

fn loads_text(racks: [Rack]) -> Text {
  loads = loads_of(racks)
  [loads[0], loads[1], loads[2], spread(loads)].map(load => amps_text(load)).join(" ")
}

pub fn amps_text(milliamps: Int) -> Text { "{milliamps / 1000}.{(milliamps % 1000).zero_pad(3)}" }

fn label(name: Str) -> Text { name.replace("\u{b}", "\u{fffd}") }

fn count_text(count: Int) -> Text {
  match count {
    0 => "no moves"
    1 => "1 move"
    else => "{count} moves"
  }
}

// Makes the move in a line that ends as in "web (1.000 A) from phase A to B".
fn make_move(edit rack: Rack, line: Str) {
  (name, some(details)) = line.cut_last('(') else panic("a move has a draw")
  expect rack.servers.count(server => "{label(server.name)} " == name) == 1
  edit server =
    rack.servers.first_where(each => "{label(each.name)} " == name) else panic("it's there")

  to = wiring_of(details.last_bytes(1))[0]
  from = "ABC"[Int(server.phase)..Int(server.phase) + 1]
  expect details.starts_with("{amps_text(server.draw.units)} A) from phase {from} to ")
  expect not server.is_fixed and to != server.phase
  server.phase = to
}

// Does the step in a line such as "plug web (1.000 A) into phase A", which has to be safe. It
// takes the server away from its phase in `start`.
fn do_step(job: Job, start: [Rack], edit plugs: Plugs, rack: Int, line: Str) {
  (verb, some(rest)) = line.cut(' ') else panic("a step has a server")
  (name, some(details)) = rest.cut_last('(') else panic("a step has a draw")
  servers = start[rack].servers
  at = servers.find_where(each => "{label(each.name)} " == name) else panic("it's there")
  (draw, from) = (amps_text(servers[at].draw.units), servers[at].phase)
  to = if verb == "unplug" { none } else { some(wiring_of(details.last_bytes(1))[0]) }
  expect details == match (verb, to) {
    ("move", some(phase)) => "{draw} A) from phase {from.label} to {phase.label}"
    ("plug", some(phase)) => "{draw} A) into phase {phase.label}"
    else => "{draw} A) from phase {from.label}, and leave it off"
  }

  expect plugs[rack][at] == if verb == "plug" { none } else { some(from) }
  expect not servers[at].is_fixed and to != from
  expect job.put(edit plugs, rack, at, to)
}

// Does the next step and checks its loads, if it has this title.
fn Page.follow_step(edit self, title: Str, job: Job, start: [Rack], edit plugs: Plugs) -> Bool {
  name = @next_after("{title}, rack ") else return false
  rack = start.find_where(each => label(each.name) == name) else panic("it's there")
  do_step(job, start, edit plugs, rack, @next_after("  ") else panic("a step says what to do"))
  loads = Phase.all.map(phase => "{phase.label} {amps_text(job.row_load(plugs, phase))}")
  expect @next_after("  row then: ") == loads.join(", ")
  true
}

// Follows the work order from the top, if there is one, and returns the row that it leaves.
fn Page.follow_work_order(edit self, before: [Rack], rating: Int, listing: Listing) -> List<Rack> {
  if @next_after("Work order: do these steps in order.") is none { return copy before }
  job = Job { before, after: [], rating: reading(rating) }
  var plugs = safe_steps.plugs_of(before), stops = List<Plugs>()
  while @follow_step("Step {stops.size + 1}", job, before, edit plugs) { stops.push(plugs) }

  expect not stops.is_empty()
  @expect_words("")
  after = List.filled_by(before.size, at => {
    before[at].rewired(plugs[at].map(phase => phase else panic("a server was left off")))
  })

  if listing is :work_order_and_back_out { @follow_back_out(Job { ..job, after }, stops) }
  after
}

// Backs out from each place where the work could stop. `stops` has the row after each step.
fn Page.follow_back_out(edit self, job: Job, stops: [Plugs]) {
  if peak(loads_of(job.before)) > job.rating.units {
    expect @next_after("No back-out: ") is not none
  } else {
    @expect_words("Back-out: to undo the work, start at the last step that you did.")
    for at, stop in reverse stops {
      var rest = copy self, plugs = copy stop
      for number in reverse 1..=at + 1 {
        expect rest.follow_step("Undo step {number}", job, job.after, edit plugs)
      }

      expect plugs == safe_steps.plugs_of(job.before)
      @at += 3
    }
  }

  @expect_words("")
}

// `rating` and `balance` are in milliamps.
pub fn carry_out(
  report: Str,
  before: [Rack],
  rating: Int,
  balance: Int,
  listing: Listing = :by_rack,
) -> Outcome {
  has_work_order = listing is not :by_rack
  var page = Page { lines: report.lines().map(line => copy line) }, racks = copy before, moves = 0

  // A work order is done first, so that the tables above it can be checked against its result.
  var order = copy page
  if has_work_order {
    order.at = page.lines.size - 1
    order.at = page.lines.find_where(line => line.starts_with("Work order")) else order.at
  }

  order_start = order.at
  if has_work_order { racks = order.follow_work_order(before, rating, listing) }

  for position, edit rack in racks {
    found = before[position]
    summary = page.next_after("Rack {label(rack.name)}: ") else panic("each rack has a heading")
    var count = move_count(found, rack.wiring())
    while not has_work_order and page.next_after("  move ") is some(line) {
      make_move(edit rack, line)
      count += 1
    }

    expect summary.starts_with(count_text(count))
    expect not has_work_order or summary.trim_suffix(", as its search failed") == count_text(count)
    expect peak(loads_of([rack])) <= peak(loads_of([found]))
    page.expect_loads([found], [rack])
    moves += count
  }

  page.expect_words("Row: rating {amps_text(rating)} A, balance limit {amps_text(balance)} A")
  page.expect_loads(before, racks)

  none_failed = page.next_after("Failed searches:") == " none"
  var failed = List<Int>()
  for at, rack in racks {
    if page.next_after("  {label(rack.name)} timed out") is not none { failed.push(at) }
  }

  expect none_failed == failed.is_empty() and failed.all(at => racks[at] == before[at])
  page.expect_words("")
  if has_work_order {
    expect page.at == order_start
    page.at = order.at
  } else {
    page.expect_caution(before, racks, rating)
  }

  is_ok = peak(loads_of(racks)) <= rating and spread(loads_of(racks)) <= balance
  if is_ok {
    page.expect_words("OK: with {count_text(moves)}, the row is within both limits.")
  } else {
    reason = page.next_after("NO PLAN: ") else panic("there's a verdict")
    expect moves == 0
    expect reason.starts_with("none was found, but a search failed, ") == not none_failed
  }

  expect page.at == page.lines.size
  Outcome { racks, failed, is_ok }
}

// Some of these pass for parts of a report, or need quotes in a file.
const awkward_names: [Str] = [
  "web",
  "Web",
  "web (1.000 A) from phase A to B",
  "db\u{b}  move web",
  "Rack r1: 1 move",
  "\"é\", old",
]

fn some_names(edit rng: random.Rng, most: Int) -> List<Text> {
  var names: List<Text> = awkward_names.map(name => copy name)
  rng.shuffle(edit names)
  names.first_items(1 + rng.below(most))
}

// A row whose racks share server names, with draws on one of several scales.
pub fn awkward_row(edit rng: random.Rng) -> List<Rack> {
  scale = rng.choice([4, 10_000, 60_000_000]) else panic("there are scales")
  var racks = List<Rack>()
  for rack in some_names(edit rng, 4) {
    // Unlike servers, racks can't differ only in case.
    if racks.any(earlier => earlier.name.lower_ascii() == rack.lower_ascii()) { continue }

    names = some_names(edit rng, 4)
    servers = names.map(name => random_server(edit rng, name, Mix { most: scale - 1, fixed: 4 }))
    racks.push(Rack { name: rack, servers })
  }

  racks
}

// A rating and a balance limit, in milliamps, that the row may or may not be able to meet.
pub fn limits_for(edit rng: random.Rng, racks: [Rack]) -> (Int, Int) {
  total = loads_of(racks).sum()
  (total / 3 + rng.below(total / 2 + 1), rng.below(total / 2 + 1))
}
