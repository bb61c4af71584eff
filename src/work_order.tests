import random
import ./safe_steps { Job, job_of, random_job }
import ./model { loads_of, peak }
import ./samples { reading }
import ./steps { Action }

fn steps_for(job: Job) -> List<Step> { propose(job.before, job.after, job.rating) }

fn rehearsed(job: Job, proposed: [Step]) -> List<Entry>? {
  rehearse(proposed, job.before, job.after, job.rating)
}

test "each step has its rack, its instruction and the row's loads" {
  job = job_of([("3A 2.5B", "BA")], 3)
  expect rehearsed(job, steps_for(job)).map(entries => text(entries)) == """
    Work order: do these steps in order.
    Step 1, rack r
      unplug s2 (2.500 A) from phase B, and leave it off
      row then: A 3.000, B 0.000, C 0.000
    Step 2, rack r
      move s1 (3.000 A) from phase A to B
      row then: A 0.000, B 3.000, C 0.000
    Step 3, rack r
      plug s2 (2.500 A) into phase A
      row then: A 2.500, B 3.000, C 0.000


    """
  expect text([]) == ""
}

test "a step that misstates its server is refused" {
  job = job_of([("3A", "B")], 3)
  right = Change { rack: 0, server: 0, draw: 3, from: :a, to: :b }
  change =
    each(Change { ..right, draw: 2 }, Change { ..right, from: :c }, Change { ..right, to: :c })
  expect rehearsed(job, [Step { action: :move, change }]) is none
}

test "steps are accepted just when they do the job safely" (seed: u64) {
  var rng = random.new(seed)
  job = random_job(edit rng, 3, 3)
  right = steps_for(job)
  expect rehearsed(job, right) is not none

  for at in 0..right.size {
    var spoiled = copy right
    match rng.below(4) {
      0 => _ = spoiled.remove(at)
      1 => spoiled.insert(rng.below(right.size), right[at])
      2 => spoiled[at].action = Action.all[rng.below(3)]
      else => spoiled.swap(at, rng.below(right.size))
    }

    expect (rehearsed(job, spoiled) is not none) == job.is_done_by(spoiled)
  }
}

fn back_out_for(job: Job) -> BackOut {
  back_out(between(job.before, job.after, job.rating), job.before, job.rating)
}

test "a back-out undoes each step, last first" {
  expect back_out_for(job_of([("3A 2.5B", "BA")], 3)).text() == """
    Back-out: to undo the work, start at the last step that you did.
    Undo step 3, rack r
      unplug s2 (2.500 A) from phase A, and leave it off
      row then: A 0.000, B 3.000, C 0.000
    Undo step 2, rack r
      move s1 (3.000 A) from phase B to A
      row then: A 3.000, B 0.000, C 0.000
    Undo step 1, rack r
      plug s2 (2.500 A) into phase B
      row then: A 3.000, B 2.500, C 0.000


    """
}

test "with no steps there's nothing to undo, even on a row that's over the rating" {
  expect back_out_for(job_of([("3A", "A")], each(2, 3))).text() == ""
}

test "a back-out may bring a phase back to the rating, but not a milliamp over" {
  racks: [(Str, Str)] = each([("2A 2A", "AB")], [("2C 2C", "CA")], [("2B 2B 1A", "BAB")])
  expect back_out_for(job_of(racks, 4)) is :undos(_)
  expect back_out_for(job_of(racks, 3.999)) is :would_overload
}

test "a back-out is safe from any step, unless the row was over the rating" (seed: u64) {
  var rng = random.new(seed), job = random_job(edit rng, 3, 3)
  heaviest = reading(peak(loads_of(job.before)))
  if each(false, true) { job.rating = max(job.rating, heaviest) }

  found = back_out_for(job)
  expect (found is :would_overload) == (heaviest > job.rating)
  :undos(undos) = found else return

  var stopped = safe_steps.plugs_of(job.before)
  for last, step in steps_for(job) {
    expect do_step(job, edit stopped, step)
    var plugs = copy stopped
    for undo in reverse undos[..=last] {
      expect do_step(job, edit plugs, undo.step)
      expect Phase.all.all(phase => undo.then.at(phase).units == job.row_load(plugs, phase))
    }

    expect plugs == safe_steps.plugs_of(job.before)
  }
}

// Returns whether the server was where the step takes it to be, and the step was safe.
fn do_step(job: Job, edit plugs: safe_steps.Plugs, step: Step) -> Bool {
  Change { rack, server, from, to, .. } = step.change
  plugs[rack][server] == (if step.action is :plug { none } else { some(from) })
    and job.put(edit plugs, rack, server, if step.action is :unplug { none } else { some(to) })
}
