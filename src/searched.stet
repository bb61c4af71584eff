// A rack together with what came of its search.
import exec
import ./protocol
import ./row { Rack, Server, Wiring }

pub type Outcome =
  | proposed(List<Wiring>)
  | timed_out
  | crashed(Crash)
  | malformed(protocol.Malformed)

pub type Crash = exit_code(Int) | signal(Int) | could_not_run(Text)

pub Crash is Shown {
  fn text(self) -> Text {
    match self {
      :exit_code(code) => "exit code {code}"
      :signal(signal) => "signal {signal}"
      :could_not_run(reason) => "couldn't run: {reason}"
    }
  }
}

pub type Searched { pub readonly rack: Rack, pub readonly outcome: Outcome }
  claim if @outcome is :proposed(plans) {
    plans.size > 0 and every plan in plans { @rack.allows(plan) }
  }

pub fn Searched.may_move(self, server: Server) -> Bool {
  @outcome is :proposed(_) and not server.is_fixed
}

pub fn Searched.movable_count(self) -> Int { @rack.servers.count(server => @may_move(server)) }

// How many servers aren't fixed, and aren't in a rack whose search failed.
pub spec fn movable_in(searches: [Searched]) -> Int {
  searches.sum(search => {
    if search.outcome is :proposed(_) {
      search.rack.servers.count(server => not server.is_fixed)
    } else {
      0
    }
  })
}

pub spec fn any_failed(searches: [Searched]) -> Bool {
  any search in searches { search.outcome is not :proposed(_) }
}

// What the README calls an allowed wiring, for one rack.
pub spec fn Searched.allows(self, after: Rack) -> Bool {
  row.keeps_servers(@rack, after)
    and (@outcome is :proposed(_) or after == @rack)
    and row.keeps_peak(@rack, after)
}

pub spec fn all_allow(searches: [Searched], after: [Rack]) -> Bool {
  after.size == searches.size and every at, search in searches { search.allows(after[at]) }
}

// Judges a search by how its process ended, and by what it printed.
pub fn Searched.new(rack: Rack, status: exec.ExitStatus, output: [u8]) -> Searched {
  claim result.rack == rack

  // What a search printed counts for nothing unless it then exited cleanly.
  claim if result.outcome is :proposed(_) { status is :exited(0) }

  // The plans are the ones that it printed, and a good reply is never turned down.
  claim if result.outcome is :proposed(plans) { protocol.lists_plans(output, plans) }
  claim every plans: List<Wiring> {
    if status is :exited(0)
        and protocol.lists_plans(output, plans)
        and plans.size > 0
        and every plan in plans { rack.allows(plan) } {
      result.outcome is :proposed(accepted) and accepted == plans
    }
  }

  outcome: Outcome = match status {
    :exited(0) => read_outcome(rack, output)
    :exited(code) => :crashed(:exit_code(code))
    :killed(signal) => :crashed(:signal(signal))
    :timed_out => :timed_out
    :not_runnable => :crashed(:could_not_run("it isn't a program"))
    :failed(reason) => :crashed(:could_not_run("{reason}"))
    :needs_terminal | :too_large | :canceled => :crashed(:could_not_run("it was stopped"))
  }

  Searched { rack, outcome }
}

fn read_outcome(rack: Rack, output: [u8]) -> Outcome {
  plans = protocol.read_plans(output, rack) catch reason { return :malformed(reason) }
  :proposed(plans)
}
