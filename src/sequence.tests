import random
import ./safe_steps { Job, job_of, outline, random_job }

fn sequence_for(job: Job, max_waits: Int = 1000) -> Sequence? {
  var meter = Meter(job.before, job.rating)
  find(edit meter, rewiring.changes_between(job.before, job.after), max_waits)
}

fn outline_for(job: Job) -> Text {
  outline((sequence_for(job) else panic("there's one")).steps())
}

test "a move is put off until the row has room for it, to the milliamp" {
  racks: [(Str, Str)] = [("2A", "B"), ("3B", "C")]
  expect outline_for(job_of(racks, 5)) == "move 1.1, move 2.1"
  expect outline_for(job_of(racks, 4.999)) == "move 2.1, move 1.1"
}

test "in a swap that a rack has no room for, the smaller server waits" {
  job = job_of([("3A 2B", "BA")], 100)
  expect outline_for(job) == "unplug 1.2, move 1.1, plug 1.2"
  expect sequence_for(job, max_waits: 0) is none
}

test "even a server that draws nothing isn't put on a phase that's over the rating" {
  expect outline_for(job_of([("0B", "A"), ("2A 2A", "AC")], 2)) == "move 2.2, move 1.1"
}

// Expects safe steps, which are just the listed moves in their order if that's safe.
fn safe_sequence_for(job: Job) -> Sequence {
  sequence = sequence_for(job) else panic("there's one")
  expect job.is_done_by(sequence.steps())
  listed = Sequence { waiting: [], moving: rewiring.changes_between(job.before, job.after) }
  expect sequence == listed or not job.is_done_by(listed.steps())
  sequence
}

test "the fewest servers wait, and then the least draw" (seed: u64) {
  var rng = random.new(seed)
  (racks, servers) = each((1, 6), (2, 3), (3, 2))
  job = random_job(edit rng, racks, servers)
  sequence = safe_sequence_for(job)
  expect (sequence.waiting.size, sequence.waiting_draw().units) == job.least_waiting()
}

test "many changes get a safe sequence too" (seed: u64) {
  var rng = random.new(seed)
  (racks, servers) = each((1, 30), (4, 8), (20, 3))
  _ = safe_sequence_for(random_job(edit rng, racks, servers))
}

test "among many changes, each swap has one server wait, and a move that it holds up has none" {
  var racks: List<(Str, Str)> = [("1C 3A 2B 1B", "ABAC")]
  racks.extend(List.filled(each(6, 300), ("3A 2B", "BA")))
  job = job_of(racks, 10_000)
  expect safe_sequence_for(job).waiting.size == racks.size
  expect sequence_for(job, max_waits: racks.size - 1) is none
}

test "some attempts do as well as trying every sequence" {
  var rng = random.new(u64(each(0..40)))
  job = random_job(edit rng, 3, 4)
  changes = rewiring.changes_between(job.before, job.after)
  var meter = Meter(job.before, job.rating)
  expect try_some_sequences(edit meter, changes, 12).map(found => found.waiting.size)
    == try_every_sequence(edit meter, changes, 12).map(found => found.waiting.size)
}
