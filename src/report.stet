// The report for the electrician: each rack's moves and loads, then the row's, then the verdict.
import unicode
import ./limits { Limits }
import ./merge { Plan, Verdict }
import ./moves { Move }
import ./partway { Overload }
import ./row { Rack, Reading, Totals }
import ./searched { Searched }
import ./work_order { BackOut, Entry }

// All that the report says, before it's laid out. `failures` has a line for each search that
// failed.
pub data Report {
  sections: List<Section>,
  limits: Limits,
  before: Totals,
  after: Totals,
  failures: List<Text>,
  guidance: Guidance,
  verdict: Verdict,
}

// How the report lists the moves: under each rack, or as a work order, which may have a back-out.
pub type Listing = by_rack | work_order | work_order_and_back_out

// How to get through the work safely. A work order is then the only list of moves that's printed.
pub type Guidance = caution(List<Overload>) | work_order(List<Entry>, BackOut?)

fn Guidance.listing(self) -> Listing {
  match self {
    :caution(_) => :by_rack
    :work_order(_, none) => :work_order
    :work_order(_, some(_)) => :work_order_and_back_out
  }
}

// `rack` is the name as it's printed.
pub data Section { rack: Text, summary: Text, moves: List<Move>, before: Totals, after: Totals }

spec fn add_up_to(racks: [Rack], totals: Totals) -> Bool {
  a = limits.carried(racks, :a)
  b = limits.carried(racks, :b)
  c = limits.carried(racks, :c)
  totals.a.units == a
    and totals.b.units == b
    and totals.c.units == c
    and totals.spread().units == max((a - b).abs(), max((b - c).abs(), (c - a).abs()))
}

// The loads and the spread that go into a table are right for any racks.
pub proof fn totals_are_right(racks: [Rack]) { claim add_up_to(racks, Totals(racks)) }

spec fn Section.describes(self, before: Rack, after: Rack) -> Bool {
  @rack == row.printed(before.name)
    and moves.lead(@moves, before, after)
    and (after != before or @moves.is_empty())
    and add_up_to([before], @before)
    and add_up_to([after], @after)
}

// Making the report's moves turns the one row into the other, and its loads are those two rows'.
// It has every overload that could come about on the way, or else a safe work order, and any
// back-out is that work order's.
pub spec fn Report.describes(self, before: [Rack], after: [Rack]) -> Bool {
  @sections.size == before.size
    and after.size == before.size
    and (every at, section in @sections { section.describes(before[at], after[at]) })
    and add_up_to(before, @before)
    and add_up_to(after, @after)
    and match @guidance {
      :caution(overloads) => partway.are_all_listed(overloads, before, after, @limits.rating)
      :work_order(entries, back_out) => work_order.leads(entries, before, after, @limits.rating)
        and if back_out is some(given) { given.is_for(entries, before, @limits.rating) }
    }
}

pub fn Report.new(
  searches: [Searched],
  plan: Plan,
  breaker: Limits,
  listing: Listing = :by_rack,
) -> Report {
  claim result.verdict == plan.verdict and result.limits == breaker
  claim result.failures.is_empty() == not searched.any_failed(searches)
  claim result.guidance.listing() == listing
  claim if row.has_distinct_names(searches.map(search => search.rack))
      and plan.racks.size == searches.size
      and every at, search in searches { row.keeps_servers(search.rack, plan.racks[at]) } {
    result.describes(searches.map(search => search.rack), plan.racks)
  }

  current = searches.map(search => search.rack)
  Report {
    sections: List.filled_by(
      searches.size,
      at => section_for(searches[at], plan.racks[at], listing),
    ),
    limits: breaker,
    before: Totals(current),
    after: Totals(plan.racks),
    failures: searches.filter_map(search => failure_line(search)),
    guidance: guidance_for(current, plan.racks, breaker.rating, listing),
    verdict: plan.verdict,
  }
}

fn guidance_for(before: [Rack], after: [Rack], rating: Reading, listing: Listing) -> Guidance {
  if listing is :by_rack { return :caution(partway.overloads(before, after, rating)) }
  entries = work_order.between(before, after, rating)
  if listing is :work_order { return :work_order(entries, none) }
  back_out = work_order.back_out(entries, before, rating)
  :work_order(entries, back_out)
}

fn section_for(search: Searched, after: Rack, listing: Listing) -> Section {
  claim if row.has_distinct_servers(search.rack) and row.keeps_servers(search.rack, after) {
    result.describes(search.rack, after)
  }

  Section {
    rack: row.printed(search.rack.name),
    summary: summary(search, after, listing),
    moves: moves.between(search.rack, after),
    before: Totals([search.rack]),
    after: Totals([after]),
  }
}

pub fn Report.text(self) -> Text {
  // Each rack's section is there once and in order, and the verdict counts the moves in them.
  claim result.bytes
    == @sections.flat_map(section => section.text(@guidance.listing()).bytes)
      + "Row: rating {@limits.rating} A, balance limit {@limits.balance} A\n".bytes
      + load_table(@before, @after).bytes
      + "\n{failure_list(@failures)}\n{@guidance.text()}{@verdict_line()}\n".bytes

  var text = ""
  for section in @sections { text.add(section.text(@guidance.listing())) }

  text.add("Row: rating {@limits.rating} A, balance limit {@limits.balance} A\n")
  text.add(load_table(@before, @after))
  text.add("\n{failure_list(@failures)}\n{@guidance.text()}{@verdict_line()}\n")
  text
}

fn Report.move_count(self) -> Int { @sections.sum(section => section.moves.size) }

fn Section.text(self, listing: Listing) -> Text {
  // Under the rack's name is a line for each of its moves, if they're listed, and then its loads.
  claim result.bytes
    == "Rack {@rack}: {@summary}\n".bytes
      + (if listing is :by_rack { @moves.flat_map(move => moves.line_for(move)) } else { [] })
      + load_table(@before, @after).bytes
      + ['\n']

  var text = "Rack {@rack}: {@summary}\n"
  if listing is :by_rack {
    for move in @moves { text.add(move.line()) }
  }

  text + load_table(@before, @after) + "\n"
}

// A work order isn't made from the racks' plans, so it doesn't say what became of them.
fn summary(search: Searched, after: Rack, listing: Listing) -> Text {
  :proposed(plans) = search.outcome else return "no moves, as its search failed"
  count = search.rack.moves_to(after.wiring())
  if listing is not :by_rack or after.wiring() == plans[0] { return count_of(count) }
  if count == 0 {
    return "no moves ({search.rack.moves_to(plans[0])} proposed, but left out)"
  }

  "{count_of(count)} (a fallback plan, to suit the row)"
}

fn count_of(count: Int) -> Text {
  if count == 0 { "no moves" } else { count.with_noun("move", "moves") }
}

fn load_table(before: Totals, after: Totals) -> Text {
  header: List<Text> = ["  amps", "phase A", "phase B", "phase C", "spread"]
  unicode.format_table(
    [header, load_line("  before", before), load_line("  after", after)],
    [:left, :right, :right, :right, :right],
  )
}

fn load_line(title: Str, loads: Totals) -> List<Text> {
  [title, "{loads.a}", "{loads.b}", "{loads.c}", "{loads.spread()}"]
}

fn failure_list(lines: [Text]) -> Text {
  if lines.is_empty() { "Failed searches: none\n" } else { "Failed searches:\n" + lines.join("") }
}

fn failure_line(search: Searched) -> Text? {
  failure: Text = match search.outcome {
    :proposed(_) => return none
    :timed_out => "timed out"
    :crashed(crash) => "crashed ({crash})"
    :malformed(reason) => "returned a malformed plan ({reason.message})"
  }

  "  {row.printed(search.rack.name)} {failure}\n"
}

fn Guidance.text(self) -> Text {
  claim match self {
    :caution(overloads) => result == caution(overloads)
    :work_order(entries, none) => result == work_order.text(entries)
    :work_order(entries, some(back_out)) =>
      result.bytes == work_order.text(entries).bytes + back_out.text().bytes
  }

  match self {
    :caution(overloads) => caution(overloads)
    :work_order(entries, none) => work_order.text(entries)
    :work_order(entries, some(back_out)) => work_order.text(entries) + back_out.text()
  }
}

fn caution(overloads: [Overload]) -> Text {
  claim result.starts_with("CAUTION:") == not overloads.is_empty()

  if overloads.is_empty() { return "" }
  lines = overloads.map(each => "  phase {each.phase.label} could carry {each.most} A\n")
  "CAUTION: partway through these moves, the breaker could be over its rating.\n"
    + lines.join("")
    + "To avoid that, take every listed server off its old phase before putting any on its new "
    + "one.\n\n"
}

fn Report.verdict_line(self) -> Text {
  claim if @verdict is :within_limits {
    result.starts_with("OK:")
  } else {
    result.starts_with("NO PLAN:")
  }

  claim result.starts_with("NO PLAN: no allowed wiring")
    == (@verdict is :impossible and @failures.is_empty())
  claim result.starts_with("NO PLAN: none was found, but a search failed")
    == (@verdict is not :within_limits and not @failures.is_empty())

  // Another run may move a failed rack's servers, so only with no failures is the row to blame.
  match (@verdict, @failures.is_empty()) {
    (:within_limits, _) => "OK: with {count_of(@move_count())}, the row is within both limits."
    (:impossible, true) => "NO PLAN: no allowed wiring meets both limits. Keep the current wiring."
    (:gave_up, true) =>
      "NO PLAN: there are too many wirings to try them all, and none that was tried meets both "
        + "limits. Keep the current wiring."
    (:impossible | :gave_up, false) =>
      "NO PLAN: none was found, but a search failed, so another run may find one. Keep the "
        + "current wiring."
  }
}
