// Whole runs with jobs that are after others.
import random
import ../audit
import ../helpers { first_job, txn }
import ../history { History }
import ../jobs { JobId }
import ../leader { Mode }
import ../network { Conditions }
import ../setups { clear, has_counts, one_job_each, run, stormy, take_from_both }
import ../simulation { Setup }

test "a held job starts the moment that word comes, which is when its wait begins" (
  seed: Int,
  mode: Mode,
) {
  conditions = Conditions { ..clear, loss: 30 }
  var setup = Setup { ..one_job_each(List.filled(3, take_from_both(2))), seed, conditions }
  setup.workload.jobs[1][0].after = [first_job(0)]
  setup.workload.jobs[2][0].after = [first_job(1), first_job(0)]
  result = run(setup, mode)
  History { starts, endings, .. } = result.history
  expect starts[txn(1)].time == endings[0].time and starts[txn(2)].time == endings[1].time
  expect result.history.waits().sum(wait => wait.micros()) == result.duration.micros()
  expect has_counts(result, [94, 94])
}

test "skips spread at once, lock nothing and have no wait" {
  var setup = one_job_each(List.filled(50, take_from_both(2)), stock: 1)
  for crew in 1..50 { setup.workload.jobs[crew][0].after = [first_job(crew - 1)] }
  result = run(setup, each(Mode.all))
  expect result.history.endings.size == 50 and result.history.starts.keys() == [txn(0)]
  expect result.history.waits() == [result.duration]
}

test "jobs that are after others keep the rules whenever leaders fail" (seed: Int, mode: Mode) {
  set_time_limit(120s)
  var setup = stormy(seed, none), rng = random.stream(seed, 1)
  crews = setup.workload.jobs.size
  for edit jobs in setup.workload.jobs {
    for at in 1..jobs.size {
      for _ in 0..rng.below(3) {
        jobs[at].after.push_unique(JobId { crew: rng.below(crews), at: rng.below(at) })
      }
    }
  }

  result = run(setup, mode)
  expect audit.check(setup.workload, result) succeeds
}
