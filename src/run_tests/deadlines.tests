// Whole runs with jobs that have deadlines.
import random
import ../audit
import ../failures { Staged, Trigger }
import ../helpers { first_job, txn }
import ../history { Ending }
import ../jobs { Answer, JobId }
import ../leader { Mode }
import ../setups { has_counts, hopeless_jobs, one_job_each, run, stormy, take_from_both }
import ../simulation { Run, Setup, watch }
import ../transactions { TxnId }

fn Run.ending_of(self, job: JobId) -> Ending {
  @history.endings.first_where(ending => ending.job == job) else panic("every job has one")
}

test "an answer at the very moment of the deadline is in time" {
  var setup = one_job_each([take_from_both(2)], stock: 1)
  mode = each(Mode.all)
  wait = run(setup, mode).duration
  (deadline, answer) = each((wait, Answer.out_of_stock), (wait - 1us, Answer.given_up))
  setup.workload.jobs[0][0].deadline = deadline
  result = run(setup, mode)
  expect result.ending_of(first_job(0)).answer == answer and result.history.waits() == [deadline]
}

test "a deadline runs across all of a job's tries, but not while it's held" {
  var setup = one_job_each(List.filled(2, take_from_both(2)))
  setup.workload.jobs[1][0].after = [first_job(0)]
  setup.staged = [Staged { job: first_job(1), material: 0, trigger: :grant, kind: :cut_off }]
  mode = each(Mode.all)
  starts = run(setup, mode).history.starts
  (first, second) = (starts[txn(1)].time, starts[TxnId { crew: 1, serial: 2 }].time)
  expect 0s < first < second

  setup.workload.jobs[1][0].deadline = second - first + 1us
  result = run(setup, mode)
  expect result.history.starts.size == 3 and has_counts(result, [98, 98])
  ending = result.ending_of(first_job(1))
  expect ending.answer == :given_up and ending.time == second + 1us
}

test "changes that were sent by the deadline make the job done, or else are undone first" {
  var setup = one_job_each([take_from_both(2)])
  setup.workload.jobs[0][0].deadline = 10ms
  (trigger, answer, count) =
    each((Trigger.vote, Answer.done, 98), (:commit, :done, 98), (:grant, :given_up, 100))
  setup.staged = [Staged { job: first_job(0), material: 0, trigger, kind: :cut_off }]
  result = run(setup, each(Mode.all))
  expect result.ending_of(first_job(0)).answer == answer and has_counts(result, [count, count])
  expect result.history.starts.size == 1 and result.duration > 10ms
}

test "a deadline is kept even if no message arrives" {
  var setup = one_job_each([take_from_both(1)])
  setup.conditions.loss = 100
  setup.workload.jobs[0][0].deadline = 1s
  result = run(setup, :leaning)
  expect result.history.waits() == [1s] and has_counts(result, [100, 100])
}

test "a job that's given up as it gathers its locks holds nobody up" (seed: Int) {
  var setup = Setup { ..one_job_each(List.filled(3, take_from_both(2))), seed }
  setup.conditions.loss = each(0, 30)
  setup.conditions.repeats = 30

  // That may be time for crew 1's first grant, but not for both. Its releases may be lost.
  setup.workload.jobs[1][0].deadline = 999us
  setup.workload.jobs[2][0].after = [first_job(0)]
  result = run(setup, each(Mode.all))
  expect result.ending_of(first_job(1)) is Ending { answer: :given_up, time: 999us, .. }
  expect has_counts(result, [96, 96])
}

test "a rush of jobs that are given up leaves no line for the next to wait in" {
  result = run(hopeless_jobs(1000), each(Mode.all))
  expect has_counts(result, [99, 99]) and result.duration < 30ms
}

test "deadlines that are all just met change nothing in a run" (seed: Int, mode: Mode) {
  set_time_limit(120s)
  var setup = stormy(seed, none)
  history = run(setup, mode).history
  for at, wait in history.waits() {
    job = history.endings[at].job
    setup.workload.job(job).deadline = wait
  }

  expect run(setup, mode).history == history
}

fn Setup.is_late(self, job: JobId, time: Duration, started: Map<JobId, Duration>) -> Bool {
  @workload.job(job).deadline is some(deadline) and time - started[job] > deadline
}

test "jobs with deadlines keep the rules whenever leaders fail" (seed: Int, mode: Mode) {
  set_time_limit(120s)
  var setup = stormy(seed, none), rng = random.stream(seed, 1)
  longest = setup.conditions.tick().micros() * [1, 3, 20][rng.below(3)]
  for edit jobs in setup.workload.jobs {
    for edit job in jobs {
      if rng.chance(0.7) { job.deadline = rng.between(1, longest) * 1us }
    }
  }

  // Nothing is submitted once its time is up, and a late job ends with the first outcome it hears.
  var started = Map<JobId, Duration>(), last_heard = Map<Size, Duration>(), overruns = 0
  result = watch(setup, mode, (time, sighting, _) => {
    :crew(event) = sighting else return
    match event {
      :began(_, which) => _ = started.get_or_insert(which.job, time)
      :heard(id, _) => last_heard[id.crew] = time
      :submitted(sent) => if setup.is_late(sent.job, time, started) { overruns += 1 }
      :finished(job, _) => {
        if setup.is_late(job, time, started) and last_heard.get(job.crew) != time { overruns += 1 }
      }
    }
  })

  expect overruns == 0
  expect audit.check(setup.workload, result) succeeds
}
