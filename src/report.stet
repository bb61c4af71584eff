// The report for the electrician: each rack's moves and loads, then the row's, then the verdict.
import unicode
import ./limits { Limits }
import ./merge { Plan }
import ./moves
import ./row { Rack }
import ./searched { Outcome, Searched }

pub fn write(searches: [Searched], plan: Plan, limits: Limits) -> Text {
  var report = "", count = 0
  for at, search in searches {
    report.add("{rack_section(search, plan.racks[at])}\n")
    count += search.rack.moves_to(plan.racks[at].wiring())
  }

  report.add("Row: rating {limits.rating} A, balance limit {limits.balance} A\n")
  report.add(load_table(searches.map(search => search.rack), plan.racks))
  report.add("\n{failure_list(searches)}\n{verdict_line(plan, count)}\n")
  report
}

fn rack_section(search: Searched, after: Rack) -> Text {
  before = search.rack
  var section = "Rack {row.printed(before.name)}: {summary(search, after)}\n"
  for move in moves.between(before, after) { section.add(move.line()) }
  section + load_table([before], [after])
}

fn summary(search: Searched, after: Rack) -> Text {
  :proposed(plans) = search.outcome else return "no moves, as its search failed"
  count = search.rack.moves_to(after.wiring())
  if after.wiring() == plans[0] { return count_of(count) }
  if count == 0 {
    return "no moves ({search.rack.moves_to(plans[0])} proposed, but left out)"
  }

  "{count_of(count)} (a fallback plan, to suit the row)"
}

fn count_of(count: Int) -> Text {
  if count == 0 { "no moves" } else { count.with_noun("move", "moves") }
}

fn load_table(before: [Rack], after: [Rack]) -> Text {
  header: List<Text> = ["  amps", "phase A", "phase B", "phase C", "spread"]
  unicode.format_table(
    [header, load_line("  before", before), load_line("  after", after)],
    [:left, :right, :right, :right, :right],
  )
}

fn load_line(title: Str, racks: [Rack]) -> List<Text> {
  a = row.draw_on(racks, :a)
  b = row.draw_on(racks, :b)
  c = row.draw_on(racks, :c)
  [title, "{a}", "{b}", "{c}", "{max(a, max(b, c)) - min(a, min(b, c))}"]
}

fn failure_list(searches: [Searched]) -> Text {
  var lines = ""
  for search in searches {
    failure = failure_of(search.outcome) else continue
    lines.add("  {row.printed(search.rack.name)} {failure}\n")
  }

  if lines.is_empty() { "Failed searches: none\n" } else { "Failed searches:\n{lines}" }
}

fn failure_of(outcome: Outcome) -> Text? {
  match outcome {
    :proposed(_) => none
    :timed_out => "timed out"
    :crashed(crash) => "crashed ({crash})"
    :malformed(reason) => "returned a malformed plan ({reason.message})"
  }
}

fn verdict_line(plan: Plan, count: Int) -> Text {
  match plan.verdict {
    :within_limits => "OK: with {count_of(count)}, the row is within both limits."
    :impossible =>
      "NO PLAN: no choice of the racks' plans meets both limits. Keep the current wiring."
    :gave_up =>
      "NO PLAN: there are too many choices of the racks' plans to try them all, and none that was "
        + "tried meets both limits. Keep the current wiring."
  }
}
