// A slow model of which steps of a work order are safe, and electricians' jobs to try it on. It
// adds up every load afresh, and shares no code with the program.
import random
import ./model { loads_of, peak }
import ./random_rows { Mix, random_rack }
import ./row { Phase, Rack, Reading }
import ./samples { rack_of, reading, wiring_of }
import ./steps { Step }

// `after` is an allowed wiring of `before`, and is within the rating.
pub data Job { before: List<Rack>, after: List<Rack>, rating: Reading }

// Each rack is given as for `rack_of`, with the phases that it's to end on.
pub fn job_of(racks: [(Str, Str)], rating: Reading) -> Job {
  Job {
    before: racks.map(((servers, _)) => rack_of(servers)),
    after: racks.map(((servers, phases)) => rack_of(servers).rewired(wiring_of(phases))),
    rating,
  }
}

// The rating leaves little or nothing to spare, so that servers often have to wait.
pub fn random_job(edit rng: random.Rng, racks: Int, servers: Int) -> Job {
  var before = List<Rack>(), after = List<Rack>()
  for _ in 0..racks {
    rack = random_rack(edit rng, servers, Mix { step: 1000, most: 6 })
    var rewired = copy rack
    for _ in 0..10 {
      other = rack.rewired(List.filled_by(servers, _ => Phase.all[rng.below(3)]))
      if peak(loads_of([other])) <= peak(loads_of([rack])) { rewired = other }
    }

    before.push(rack)
    after.push(rewired)
  }

  rating = reading(peak(loads_of(after)) + 1000 * rng.below(2))
  Job { before, after, rating }
}

// Each server's phase, by its rack's position and its own. It's none while the server is unplugged.
pub type Plugs = List<List<Phase?>>

pub fn plugs_of(racks: [Rack]) -> Plugs {
  racks.map(rack => rack.servers.map(server => some(server.phase)))
}

fn Job.rack_load(self, plugs: Plugs, rack: Int, phase: Phase) -> Int {
  var total = 0
  for at, server in @before[rack].servers {
    if plugs[rack][at] == phase { total += server.draw.units }
  }

  total
}

pub fn Job.row_load(self, plugs: Plugs, phase: Phase) -> Int {
  List.filled_by(plugs.size, rack => @rack_load(plugs, rack, phase)).sum()
}

// Puts a server on a phase, or unplugs it, and returns whether that was safe.
pub fn Job.put(self, edit plugs: Plugs, rack: Int, server: Int, to: Phase?) -> Bool {
  plugs[rack][server] = to
  phase = to else return true
  @row_load(plugs, phase) <= @rating.units
    and @rack_load(plugs, rack, phase) <= peak(loads_of(@before[rack..=rack]))
}

// Whether the steps do the job safely. Each server has to be where its step takes it to be.
pub fn Job.is_done_by(self, steps: [Step]) -> Bool {
  var plugs = plugs_of(@before)
  for step in steps {
    (rack, server) = (step.change.rack, step.change.server)
    (from, to) = (@before[rack].servers[server].phase, @after[rack].servers[server].phase)
    if from == to or plugs[rack][server] != if step.action is :plug { none } else { some(from) } {
      return false
    }

    if not @put(edit plugs, rack, server, if step.action is :unplug { none } else { some(to) }) {
      return false
    }
  }

  plugs == plugs_of(@after)
}

// No server could be unplugged one move later, or plugged in one move sooner, and still be safe.
pub fn Job.has_short_waits(self, steps: [Step]) -> Bool {
  for at in 1..steps.size {
    if (steps[at - 1].action, steps[at].action) is not ((:unplug, :move) | (:move, :plug)) {
      continue
    }

    var exchanged = copy steps
    exchanged.swap(at - 1, at)
    if @is_done_by(exchanged) { return false }
  }

  true
}

// The fewest servers that have to wait, and then their least draw, over every order of any steps.
pub fn Job.least_waiting(self) -> (Int, Int) {
  var known = Map<Plugs, (Int, Int)>()
  @least_waiting_from(plugs_of(@before), edit known)
}

fn Job.least_waiting_from(self, plugs: Plugs, edit known: Map<Plugs, (Int, Int)>) -> (Int, Int) {
  if plugs == plugs_of(@after) { return (0, 0) }
  if known.get(plugs) is some(least) { return least }

  var costs = List<(Int, Int)>()
  for rack, each in @after {
    for at, server in each.servers {
      for to in [some(server.phase), none] {
        if plugs[rack][at] == server.phase or plugs[rack][at] == to { continue }
        var next = copy plugs
        if not @put(edit next, rack, at, to) { continue }
        (waits, draw) = @least_waiting_from(next, edit known)
        costs.push(if to is none { (waits + 1, draw + server.draw.units) } else { (waits, draw) })
      }
    }
  }

  least = costs.min() else panic("a job can always be finished")
  known[plugs] = least
  least
}

// Steps as in "unplug 1.2, move 2.1", which gives the numbers of the rack and the server.
pub fn outline(steps: [Step]) -> Text {
  steps.map(step => "{step.action.name} {step.change.rack + 1}.{step.change.server + 1}").join(", ")
}
