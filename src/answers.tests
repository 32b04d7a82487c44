// These tests take generated days from their text to their answers, while leaders fail.
import random
import ./audit
import ./day
import ./failures
import ./helpers { unpadded_lines }
import ./leader { Mode }
import ./report
import ./setups
import ./simulation { Setup }

// Job n is "jn", and material n is "mn".
data PlainJob { crew: Int, after: List<Int>, changes: List<(Int, Int)>, deadline: Duration? = none }
data PlainDay { stock: List<Int>, jobs: List<PlainJob> }

fn some_of(count: Int, at_most: Int, edit rng: random.Rng) -> List<Int> {
  var numbers = List.filled_by(count, number => Int(number))
  rng.shuffle(edit numbers)
  numbers.first_items(at_most)
}

// In an orderly day, a job follows every earlier one that shares a material with it, by `after` or
// by having the same crew. So its answer can't depend on any timing.
fn random_day(is_orderly: Bool, edit rng: random.Rng) -> PlainDay {
  stock = List.filled_by(rng.between(1, 6), _ => rng.below(12))
  var jobs = List<PlainJob>()
  for number in 0..rng.between(1, 12) {
    crew = rng.below(4)
    materials = some_of(stock.size, rng.between(1, 4), edit rng)
    var after = some_of(number, rng.below(3), edit rng)
    for at, earlier in jobs {
      is_rival = earlier.crew != crew and earlier.changes.any(change => materials.has(change.0))
      if is_orderly and is_rival { after.push_unique(at) }
    }

    changes = materials.map(material => (material, rng.between(1, 5) * (rng.below(2) * 2 - 1)))
    jobs.push(PlainJob { crew, after, changes })
  }

  PlainDay { stock, jobs }
}

// No message arrives within the first, and no job takes as long as the second.
const hopeless = 1us
const ample = 1m

// Gives about half of the jobs one of these deadlines.
fn PlainDay.hurry(edit self, deadlines: [Duration], edit rng: random.Rng) {
  for edit job in @jobs {
    if rng.chance(0.5) { job.deadline = deadlines[rng.below(deadlines.size)] }
  }
}

fn PlainDay.file(self, edit rng: random.Rng) -> Text {
  var text = ""
  for material, count in @stock { text.add("material m{material} {count}\n") }
  for number, job in @jobs {
    earlier = job.after.map(at => "j{at}").join(", ")
    after = if job.after.is_empty() { "" } else { " after {earlier}" }
    changes = job.changes.map(((material, by)) => "m{material} {if by > 0 { "+" } else { "" }}{by}")
    text.add("job j{number} c{job.crew}{after}: {changes.join(", ")}\n")
    if job.deadline is some(time) { text.add("deadline j{number} {time.micros()}us\n") }
    for (material, _) in job.changes {
      moment = ["grant", "prepare", "vote", "commit"][rng.below(4)]
      kind = ["crash", "cut-off"][rng.below(2)]
      if rng.chance(0.3) { text.add("fail j{number} m{material} {moment} {kind}\n") }
    }
  }

  text
}

fn PlainDay.setup(self, edit rng: random.Rng) -> Setup {
  today = day.parse(@file(edit rng))
  Setup {
    seed: rng.below(1000),
    shards: rng.between(1, 4),
    replicas: rng.between(1, 5),
    conditions: setups.poor_network(edit rng),
    workload: today.workload,
    drawn: failures.plan(rng.below(3), @jobs.size, none, rng.next()),
    staged: today.staged,
  }
}

fn PlainDay.simulated_answers(self, edit rng: random.Rng) -> List<Text> {
  setup = @setup(edit rng)
  run = setups.run(setup, Mode.all[rng.below(2)])
  audit.check(setup.workload, run)
  write(setup.workload, run).lines().map(line => "{line}")
}

fn is_done(line: Str) -> Bool { line.ends_with(": done") or line.ends_with(": done (late)") }

// Does the jobs one at a time, in file order. None is late, since each has ample time or none.
fn PlainDay.model_answers(self) -> List<Text> {
  var counts = @stock, lines = List<Text>()
  for number, job in @jobs {
    short = job.changes.filter(((material, by)) => counts[material] + by < 0)
    if job.after.first_where(at => lines[at] != "j{at}: done") is some(cause) {
      lines.push("j{number}: skipped (after j{cause})")
    } else if job.deadline == hopeless {
      lines.push("j{number}: given up")
    } else if not short.is_empty() {
      listed = short.map(((material, by)) => "m{material} {counts[material]} of {-by}")
      lines.push("j{number}: out of stock ({listed.join(", ")})")
    } else {
      for (material, by) in job.changes { counts[material] += by }
      lines.push("j{number}: done")
    }
  }

  for material, count in counts { lines.push("m{material} = {count}") }
  lines
}

test "an orderly day is answered as if its jobs were done one at a time" (seed: Int) {
  set_time_limit(120s)
  var rng = random.new(seed)
  var plain = random_day(is_orderly: true, edit rng)
  if each(false, true) { plain.hurry([hopeless, ample], edit rng) }
  expect plain.simulated_answers(edit rng) == plain.model_answers()
}

test "when crews race, the skips and the final counts still follow from the answers" (seed: Int) {
  set_time_limit(120s)
  var rng = random.new(seed)
  var plain = random_day(is_orderly: false, edit rng)
  if each(false, true) { plain.hurry([2ms, 5ms, 15ms, 40ms, 200ms], edit rng) }
  lines = plain.simulated_answers(edit rng)
  var counts = plain.stock
  for number, job in plain.jobs {
    if job.after.first_where(at => not is_done(lines[at])) is some(cause) {
      expect lines[number] == "j{number}: skipped (after j{cause})"
    } else if is_done(lines[number]) {
      expect lines[number].starts_with("j{number}: ")
      for (material, by) in job.changes { counts[material] += by }
    } else if lines[number] == "j{number}: given up" {
      expect job.deadline is not none
    } else {
      expect lines[number].starts_with("j{number}: out of stock (m")
    }
  }

  expect lines[plain.jobs.size..] == List.filled_by(counts.size, at => "m{at} = {counts[at]}")
}

// A run, and how long each job that was done took, as timed by someone who watched it.
fn timed_run(setup: Setup, mode: Mode) -> (Run, Map<JobId, Duration>) {
  var started = Map<JobId, Duration>(), took = Map<JobId, Duration>()
  run = simulation.watch(setup, mode, (time, sighting, _) => {
    if sighting is :crew(:began(_, which)) and which.number == 1 { started[which.job] = time }
    if sighting is :crew(:finished(job, :done)) { took[job] = time - started[job] }
  })

  (run, took)
}

test "a job is shown and counted as late just if it was done after its deadline" (seed: Int) {
  set_time_limit(120s)
  var rng = random.new(seed)
  var plain = random_day(is_orderly: false, edit rng)
  plain.hurry([5ms, 15ms, 40ms, 200ms], edit rng)
  var setup = plain.setup(edit rng)
  names = setup.workload.names else panic("a day has names")

  // Some deadlines are moved to within a microsecond of one run's answers.
  for job, wait in timed_run(setup, Mode.all[rng.below(2)]).1 {
    if rng.chance(0.5) {
      setup.workload.job(job).deadline = wait + rng.between(-1, 1) * 1us
    }
  }

  var runs = List<Run>(), row = "jobs done late"
  for mode in [Mode.leaning, :waiting] {
    (run, took) = timed_run(setup, mode)
    var late = List<Text>()
    for job, name in names.jobs {
      deadline = setup.workload.job(job).deadline else continue
      if took.get(job) is some(wait) and wait > deadline { late.push("{name}: done (late)") }
    }

    listed = write(setup.workload, run)
    expect listed.lines().filter(line => line.contains("late")).join("\n") == late.join("\n")
    row.add(" {late.size}")
    runs.push(run)
  }

  printed = report.write(setup, runs[0], runs[1])
  expect unpadded_lines(printed).has(row) == setup.workload.has_deadline()
}
