import random
import ./jobs { Job, job_of, random_job }
import ./steps { Action, Change }

fn steps_for(job: Job) -> List<Step> { propose(job.before, job.after, job.rating) }

fn rehearsed(job: Job, proposed: [Step]) -> List<Entry>? {
  rehearse(proposed, job.before, job.after, job.rating)
}

test "each step has its rack, its instruction and the row's loads" {
  job = job_of([("3A 2.5B", "BA")], 3)
  expect rehearsed(job, steps_for(job)).map(entries => text(entries)) == """
    Work order: do these steps in order.
    Step 1, rack r
      unplug s2 (2.500 A) from phase B, and leave it off
      row then: A 3.000, B 0.000, C 0.000
    Step 2, rack r
      move s1 (3.000 A) from phase A to B
      row then: A 0.000, B 3.000, C 0.000
    Step 3, rack r
      plug s2 (2.500 A) into phase A
      row then: A 2.500, B 3.000, C 0.000


    """
  expect text([]) == ""
}

test "a step that misstates its server is refused" {
  job = job_of([("3A", "B")], 3)
  right = Change { rack: 0, server: 0, draw: 3, from: :a, to: :b }
  change =
    each(Change { ..right, draw: 2 }, Change { ..right, from: :c }, Change { ..right, to: :c })
  expect rehearsed(job, [Step { action: :move, change }]) is none
}

test "steps are accepted just when they do the job safely" (seed: u64) {
  var rng = random.new(seed)
  job = random_job(edit rng, 3, 3)
  right = steps_for(job)
  expect rehearsed(job, right) is not none

  for at in 0..right.size {
    var spoiled = copy right
    match rng.below(4) {
      0 => _ = spoiled.remove(at)
      1 => spoiled.insert(rng.below(right.size), right[at])
      2 => spoiled[at].action = Action.all[rng.below(3)]
      else => spoiled.swap(at, rng.below(right.size))
    }

    expect (rehearsed(job, spoiled) is not none) == job.is_done_by(spoiled)
  }
}
