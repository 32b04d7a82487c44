// Each test spoils a sound run in one way, to show that the audit notices.
import ./crew { Try }
import ./helpers { first_job, txn }
import ./history { Election, Reply }
import ./jobs { Job }
import ./ledger { Ledger }
import ./setups
import ./simulation { Setup }

fn run_of(workload: Workload, shards: Size = 1) -> Run {
  setups.run(Setup { seed: 1, shards, replicas: 3, conditions: setups.clear, workload }, :leaning)
}

// Two crews each take 4 of the same material, and the second leans on the first.
fn two_jobs() -> Workload {
  job = Job { changes: Map.of_pairs([(0, -4)]) }
  Workload { stock: [10], jobs: [[job], [job]] }
}

data Sample { run: Run, first: TxnId, second: TxnId }

fn sample() -> Sample {
  run = run_of(two_jobs())
  ids = run.history.attempts.keys()
  Sample { run, first: ids[0], second: ids[1] }
}

fn Sample.attempt(self, id: TxnId) -> edit Attempt { @run.history.attempts[id] }

fn Sample.violation(self) -> Violation? {
  check(two_jobs(), @run) catch violation { return violation }
  none
}

test "a sound run passes" {
  sound = sample()
  expect sound.attempt(sound.second).writers() == [sound.first]
  expect sound.violation() is none
}

test "a reply before the writer was durable, even if the writer wasn't named" {
  var spoiled = sample()
  Sample { first, second, .. } = sample()
  spoiled.attempt(first).stored[0] = 1000
  spoiled.attempt(first).replies = [Reply { outcome: :committed, step: 1001 }]
  spoiled.attempt(second).submission.grants[0].readings[0].writer = each(first, none)
  expect spoiled.violation() == :reported_early(second)
}

test "a reply before the writer's own, though both were durable" {
  var spoiled = sample()
  Sample { first, second, .. } = sample()
  spoiled.attempt(first).replies = [Reply { outcome: :committed, step: 1000 }]
  spoiled.attempt(second).submission.grants[0].readings[0].writer = each(first, none)
  expect spoiled.violation() == :reported_early(second)
}

test "an early reply, though a later one was in time" {
  var spoiled = sample()
  second = spoiled.second
  spoiled.attempt(second).stored[0] = 1000
  spoiled.attempt(second).replies.push(Reply { outcome: :committed, step: 1001 })
  expect spoiled.violation() == :reported_early(second)
}

test "a reply before one of two parts was durable" {
  job = Job { changes: Map.of_pairs([(0, -1), (1, -1)]) }
  workload = Workload { stock: [1, 1], jobs: [[job]] }
  var run = run_of(workload, shards: 2)
  expect check(workload, run) succeeds

  id = run.history.attempts.keys()[0]
  run.history.attempts[id].stored[each(0, 1)] = 1000
  expect check(workload, run) fails :reported_early(_)
}

test "a reply for a part that was never durable" {
  var spoiled = sample()
  first = spoiled.first
  spoiled.attempt(first).stored.clear()
  expect spoiled.violation() == :reported_early(first)
}

test "a transaction that's never answered" {
  var spoiled = sample()
  first = spoiled.first
  spoiled.attempt(first).replies.clear()
  expect spoiled.violation() == :no_single_answer(first)
}

test "an answer that's taken back" {
  var spoiled = sample()
  first = spoiled.first
  spoiled.attempt(first).replies.push(Reply { outcome: :aborted, step: 1000 })
  expect spoiled.violation() == :no_single_answer(first)
}

test "an abort needs a cause, and must take its dependents with it" {
  var spoiled = sample()
  Sample { first, second, .. } = sample()
  spoiled.attempt(first).stored.clear()
  spoiled.attempt(first).replies = [Reply { outcome: :aborted, step: 1000 }]
  spoiled.run.history.elections.push(Election { shard: 0, term: 1, step: 998 })  // its own leader's
  spoiled.run.history.elections.push(Election { shard: 1, term: 2, step: 999 })
  expect spoiled.violation() == :aborted_without_cause(first)
  spoiled.run.history.elections.push(Election { shard: 0, term: 2, step: 999 })
  expect spoiled.violation() == :survived_abort(second)
}

test "a new leader doesn't excuse the abort of a durable part, or one that came before it" {
  var spoiled = sample()
  second = spoiled.second
  spoiled.attempt(second).replies = [Reply { outcome: :aborted, step: 1000 }]
  is_durable = each(true, false)
  if not is_durable { spoiled.attempt(second).stored.clear() }
  step: Step = if is_durable { 999 } else { 1001 }
  spoiled.run.history.elections.push(Election { shard: 0, term: 2, step })
  expect spoiled.violation() == :aborted_without_cause(second)
}

test "a writer that's unknown, is the reader itself, or didn't leave the count that was read" {
  var spoiled = sample()
  Sample { first, second, .. } = sample()
  spoiled.attempt(second).submission.grants[0].readings[0] = each(
    Reading { material: 0, count: 6, writer: TxnId { crew: 9, serial: 9 } },
    Reading { material: 0, count: 6, writer: second },
    Reading { material: 0, count: 10, writer: first },
  )
  expect spoiled.violation() == :wrong_writer(second)
}

test "an abort isn't excused by a writer that changed some other material" {
  var spoiled = sample()
  Sample { first, second, .. } = sample()
  spoiled.run.history.elections.push(Election { shard: 0, term: 2, step: 999 })
  for id in [first, second] {
    spoiled.attempt(id).stored.clear()
    spoiled.attempt(id).replies = [Reply { outcome: :aborted, step: 1000 }]
  }

  spoiled.attempt(first).submission.changes = Map.of_pairs([(1, -4)])
  expect spoiled.violation() == :wrong_writer(second)
}

test "a waiting shard that shows an undecided result" {
  var spoiled = sample()
  spoiled.run.mode = :waiting
  expect spoiled.violation() == :leaned_while_waiting(spoiled.second)
}

test "a stale reading" {
  var spoiled = sample()
  second = spoiled.second
  spoiled.attempt(second).submission.grants[0].readings[0] = Reading { material: 0, count: 10 }
  expect spoiled.violation() == :wrong_reading(second)
}

test "a job that's turned down while there's stock for it" {
  var spoiled = sample()
  second = spoiled.second
  spoiled.attempt(second).submission.changes.clear()
  expect spoiled.violation() == :wrong_changes(second)
}

test "a job that's skipped or done twice" {
  var spoiled = sample()
  second = spoiled.second
  if each(true, false) {
    _ = spoiled.run.history.attempts.swap_remove(second)
  } else {
    again = spoiled.attempt(second)
    spoiled.run.history.attempts[TxnId { ..second, serial: 2 }] = again
  }

  expect spoiled.violation() == :jobs_not_done_once(second.crew)
}

test "one replica with a wrong count" {
  var spoiled = sample()
  spoiled.run.ledgers[0][2] = Ledger(Map.of_pairs([(0, 6)]))
  expect spoiled.violation() == :wrong_final_count(0)
}

test "one replica with the right count, but without the commits" {
  var spoiled = sample()
  spoiled.run.ledgers[0][2] = Ledger(Map.of_pairs([(0, 2)]))
  expect spoiled.violation() == :replica_disagrees(spoiled.first)
}

test "a job with no final answer, or with two" {
  var spoiled = sample()
  last = spoiled.run.history.endings.remove(1)
  spoiled.run.history.endings.extend(List.filled(each(0, 2), last))
  expect spoiled.violation() == :not_answered_once(last.job.crew)
}

test "a final answer that isn't what was committed, or comes before the commit was reported" {
  var spoiled = sample()
  ending = spoiled.run.history.endings[0]
  spoiled.run.history.endings[0] =
    each(Ending { ..ending, answer: :out_of_stock }, Ending { ..ending, step: 1 })
  expect spoiled.violation() == :wrong_answer(ending.job.crew)
}

// Crew n has job n. Job 0 is done, 1 is after it and is out of stock, and 2 and 3 are skipped.
fn jobs_in_line() -> Workload {
  afters: List<List<Size>> = [[], [0], [0, 1], [2, 1]]
  jobs = afters.map(after => {
    List.filled(1, Job { changes: Map.of_pairs([(0, -6)]), after: after.map(first_job) })
  })

  Workload { stock: [10], jobs }
}

test "a job that starts before the one that it's after is answered" {
  var run = run_of(jobs_in_line())
  expect check(jobs_in_line(), run) succeeds
  run.history.starts[txn(1)].step = run.history.endings[0].step - 1
  expect check(jobs_in_line(), run) fails :started_early(txn(1))
}

test "a try of another crew's job, or one that submits a job that it didn't begin" {
  workload = jobs_in_line()
  var run = run_of(workload)
  stray = TxnId { crew: 1, serial: 2 }
  run.history.note_began(stray, Try { job: first_job(0), number: 2 }, 1s)
  expect check(workload, run) fails :jobs_not_done_once(1)
  run.history.starts[txn(1)].which.job = first_job(0)
  expect check(workload, run) fails :started_early(txn(1))
}

test "a job that starts, though one that it's after was out of stock" {
  var workload = jobs_in_line()
  workload.jobs[2][0].after = [first_job(0)]
  workload.jobs[3][0].after = [first_job(1)]
  var run = run_of(workload)
  expect check(workload, run) succeeds
  run.history.starts[txn(2)].step = 1000
  workload.jobs[2][0].after.push(first_job(1))
  expect check(workload, run) fails :started_early(txn(2))
}

test "a skip that comes too soon, or names the wrong job" {
  var run = run_of(jobs_in_line())
  ending = run.history.endings[3]
  expect ending.answer == :skipped(first_job(2))
  run.history.endings[3] = each(
    Ending { ..ending, step: run.history.endings[2].step - 1 },
    Ending { ..ending, answer: :skipped(first_job(1)) },
  )
  expect check(jobs_in_line(), run) fails :wrong_skip(3)
}

test "a skip of a job whose earlier ones were all done" {
  var workload = jobs_in_line()
  workload.jobs[2][0].after.truncate(each(0, 1))
  expect check(workload, run_of(jobs_in_line())) fails :wrong_skip(2)
}

test "a job that's answered as skipped, though it committed" {
  var run = run_of(jobs_in_line())
  run.history.endings[1].answer = :skipped(first_job(0))
  expect check(jobs_in_line(), run) fails :jobs_not_done_once(1)
}

// One job that takes 4. It has sent its part within 2 ms, and would be answered after about 21.
fn hurried_job(stock: Int, deadline: Duration?) -> Workload {
  Workload { stock: [stock], jobs: [[Job { changes: Map.of_pairs([(0, -4)]), deadline }]] }
}

test "a job that's given up before its deadline, or has none" {
  run = run_of(hurried_job(10, 100us))
  expect check(hurried_job(10, 100us), run) succeeds
  expect check(hurried_job(10, each(101us, none)), run) fails :given_up_early(0)
}

test "a job that's given up while its changes may commit, or after they have" {
  workload = hurried_job(10, 10ms)
  var run = run_of(workload)
  expect check(workload, run) succeeds
  run.history.endings[0].answer = :given_up
  expect check(workload, run) fails :wrong_answer(0)

  run.history.attempts[txn(0)].replies = each([], [Reply { outcome: :aborted, step: 1000 }])
  expect check(workload, run) fails :given_up_in_doubt(txn(0))
}

test "a try that begins after the deadline, and not just at it" {
  workload = hurried_job(10, 100us)
  var run = run_of(workload)
  second = TxnId { crew: 0, serial: 2 }
  run.history.note_began(second, Try { job: first_job(0), number: 2 }, 100us)
  expect check(workload, run) succeeds
  run.history.starts[second].time = 101us
  expect check(workload, run) fails :started_late(second)
}

test "a job that outlasts its deadline, though it had sent no changes" {
  expect check(hurried_job(10, 99us), run_of(hurried_job(10, 100us))) fails :answered_late(0)
  expect check(hurried_job(3, 10ms), run_of(hurried_job(3, none))) fails :answered_late(0)
}

test "giving up excuses only an abort that comes afterward" {
  workload = hurried_job(3, 10ms)
  var run = run_of(workload)
  expect run.history.attempts[txn(0)].outcome() == :committed
  expect check(workload, run) succeeds

  run.ledgers[0] = List.filled(3, Ledger(Map.of_pairs([(0, 3)])))
  step = run.history.endings[0].step
  run.history.attempts[txn(0)].replies = each([], [Reply { outcome: :aborted, step: step + 1 }])
  expect check(workload, run) succeeds
  run.history.attempts[txn(0)].replies = [Reply { outcome: :aborted, step: step - 1 }]
  expect check(workload, run) fails :aborted_without_cause(txn(0))
}

test "a job that starts too soon, though it's given up before it submits anything" {
  var workload = jobs_in_line()
  workload.jobs[1][0].deadline = 1us
  var run = run_of(workload)
  expect check(workload, run) succeeds
  run.history.starts[txn(1)].step = run.history.endings[0].step - 1
  expect check(workload, run) fails :started_early(txn(1))
}
