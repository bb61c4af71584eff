import random
import ./safe_steps { Job, job_of, outline, random_job }
import ./rewiring
import ./sequence { Sequence }

fn shortened(job: Job, found: Sequence) -> List<Step> {
  result = shorten(found.steps(), Meter(job.before, job.rating))
  expect job.is_done_by(result) and job.has_short_waits(result)
  result
}

fn best_sequence(job: Job) -> Sequence {
  var meter = Meter(job.before, job.rating)
  changes = rewiring.changes_between(job.before, job.after)
  sequence.find(edit meter, changes, changes.size) else panic("there's one")
}

test "a server is back on before another rack's swap begins" {
  job = job_of([("3A 2B", "BA"), ("1A", "C"), ("4B 5C", "CB")], 100)
  expect outline(shortened(job, best_sequence(job)))
    == "unplug 1.2, move 1.1, plug 1.2, move 2.1, unplug 3.1, move 3.2, plug 3.1"
}

test "a server that needn't wait is just moved" {
  job = job_of([("3A", "B")], 3)
  found = Sequence { waiting: rewiring.changes_between(job.before, job.after), moving: [] }
  expect outline(shortened(job, found)) == "move 1.1"
}

test "the steps stay safe, and no wait could be a step shorter" (seed: u64) {
  var rng = random.new(seed)
  (racks, servers) = each((1, 8), (3, 3), (1, 30), (12, 3))
  job = random_job(edit rng, racks, servers)
  var found = best_sequence(job)
  loop {
    expect shortened(job, found).count(step => step.action is :unplug) <= found.waiting.size

    // It's still safe with more servers waiting than have to.
    if found.moving.is_empty() { break }
    found.waiting.push(found.moving.remove(rng.below(found.moving.size)))
  }
}
