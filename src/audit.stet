// Checks a finished run against the rules in NOTES.md. It's written from those rules, and shares no
// logic with the nodes.
import ./history { Attempt, Ending, History, Step }
import ./jobs { Answer, JobId }
import ./simulation { Run }
import ./transactions { Changes, Material, Reading, TxnId }
import ./workload { Workload }

pub type Violation =
  | no_single_answer(TxnId)
  | reported_early(TxnId)
  | survived_abort(TxnId)
  | aborted_without_cause(TxnId)
  | wrong_writer(TxnId)
  | leaned_while_waiting(TxnId)
  | wrong_reading(TxnId)
  | wrong_changes(TxnId)
  | jobs_not_done_once(crew: Size)
  | wrong_final_count(Material)
  | replica_disagrees(TxnId)
  | not_answered_once(crew: Size)
  | wrong_answer(crew: Size)
  | started_early(TxnId)
  | wrong_skip(crew: Size)
  | given_up_in_doubt(TxnId)
  | given_up_early(crew: Size)
  | started_late(TxnId)
  | answered_late(crew: Size)

pub Violation is Shown {
  fn text(self) -> Text {
    match self {
      :no_single_answer(id) => "{id} got no answer, or two that differ"
      :reported_early(id) =>
        "{id} was reported committed before it was durable, or ahead of a writer"
      :survived_abort(id) => "{id} committed, though it read from a transaction that aborted"
      :aborted_without_cause(id) => "{id} aborted, though it lost no part and all it read was sound"
      :wrong_writer(id) => "{id} was made to lean on a transaction whose result it didn't read"
      :leaned_while_waiting(id) => "{id} was shown an undecided result by a shard that should wait"
      :wrong_reading(id) => "{id} committed on counts that no serial order gives"
      :wrong_changes(id) => "{id} didn't make the changes that its job and the stock call for"
      :jobs_not_done_once(crew) => "crew {crew} didn't do each of its jobs exactly once"
      :wrong_final_count(material) => "a replica's final count of material {material} is wrong"
      :replica_disagrees(id) => "a replica's ledger doesn't end with the answer that {id} was given"
      :not_answered_once(crew) => "crew {crew} didn't give each of its jobs one final answer"
      :wrong_answer(crew) => "crew {crew} gave a job a final answer that no shard had given it"
      :started_early(id) => "{id} began before all that its job is after were reported done"
      :wrong_skip(crew) => "crew {crew} skipped a job too soon, or without the cause that it gave"
      :given_up_in_doubt(id) => "{id} could still make its changes when its job was given up"
      :given_up_early(crew) => "crew {crew} gave up a job whose time wasn't up"
      :started_late(id) => "{id} began after its job's deadline"
      :answered_late(crew) => "crew {crew} kept a job past its deadline, with no changes in doubt"
    }
  }
}

pub fn check(workload: Workload, run: Run) {
  dropped = run.history.dropped()
  for id, attempt in run.history.attempts {
    check_writers(run, attempt)
    check_outcome(run.history, attempt, is_dropped: dropped.has(id))
  }

  endings = checked_endings(workload, run.history)
  counts = replay(workload, run.history, endings)
  for material, count in counts {
    ledgers = run.ledgers[material % run.ledgers.size]
    if ledgers.any(ledger => ledger.count(material) != count) {
      fail Violation.wrong_final_count(material)
    }
  }

  for _, attempt in run.history.attempts { check_replicas(run, attempt) }
  check_answers(run.history, endings)
  check_starts(workload, run.history, endings)
  for ending in run.history.endings { check_skip(workload, ending, endings) }
  check_deadlines(workload, run.history)
}

// The ending of each of each crew's jobs.
type Endings { by_crew: List<List<Ending>> }

fn Endings.of(self, job: JobId) -> read Ending { @by_crew[job.crew][job.at] }

// A job has to have just one, and a crew's have to come in order.
fn checked_endings(workload: Workload, history: History) -> Endings {
  var endings = List.filled(workload.jobs.size, List<Ending>())
  for ending in history.endings {
    JobId { crew, at } = ending.job
    if at != endings[crew].size { fail Violation.not_answered_once(crew) }
    endings[crew].push(ending)
  }

  for crew, jobs in workload.jobs {
    if endings[crew].size != jobs.size { fail Violation.not_answered_once(crew) }
  }

  Endings { by_crew: endings }
}

// A job is answered only after its commit was reported, and is "done" just if that made its
// changes. One that's given up may still commit, but only if that changes nothing.
fn check_answers(history: History, endings: Endings) {
  for id, attempt in history.attempts {
    if attempt.outcome() != :committed { continue }
    ending = endings.of(attempt.submission.job)
    if ending.answer == :given_up and attempt.submission.changes.is_empty() { continue }
    due: Answer = if attempt.submission.changes.is_empty() { :out_of_stock } else { :done }
    if ending.answer != due or ending.step < attempt.replies[0].step {
      fail Violation.wrong_answer(id.crew)
    }
  }
}

// Every transaction tries a job of its own crew, and begins after all that the job is after were
// answered "done".
fn check_starts(workload: Workload, history: History, endings: Endings) {
  for id, attempt in history.attempts {
    if history.starts.get(id)?.which.job != attempt.submission.job {
      fail Violation.started_early(id)
    }
  }

  for id, start in history.starts {
    if start.which.job.crew != id.crew { fail Violation.jobs_not_done_once(id.crew) }
    for earlier in workload.job(start.which.job).after {
      before = endings.of(earlier)
      if before.answer != :done or before.step > start.step { fail Violation.started_early(id) }
    }
  }
}

// A skip comes after the answers of all that the job is after, and names the first that wasn't
// done.
fn check_skip(workload: Workload, ending: Ending, endings: Endings) {
  :skipped(cause) = ending.answer else return
  awaited = workload.job(ending.job).after.map(earlier => endings.of(earlier))
  if awaited.any(before => before.step > ending.step)
      or awaited.first_where(before => before.answer != :done)?.job != cause {
    fail Violation.wrong_skip(ending.job.crew)
  }
}

// When a job with a deadline runs out of time, and its latest try.
type Timing { limit: Duration, last_try: TxnId }

// No try begins after its job's deadline, and no job is given up before it. An answer comes later
// only if the last try had sent changes.
fn check_deadlines(workload: Workload, history: History) {
  var timings = Map<JobId, Timing>()
  for id, start in history.starts {
    job = start.which.job
    deadline = workload.job(job).deadline else continue
    edit timing = timings.get_or_insert(job, Timing { limit: start.time + deadline, last_try: id })
    if start.time > timing.limit { fail Violation.started_late(id) }
    timing.last_try = id
  }

  for ending in history.endings {
    timing = timings.get(ending.job) else {
      if ending.answer == :given_up { fail Violation.given_up_early(ending.job.crew) }
      continue
    }

    if ending.answer == :given_up and ending.time < timing.limit {
      fail Violation.given_up_early(ending.job.crew)
    }

    has_sent_changes =
      history.attempts.get(timing.last_try) is some(last) and not last.submission.changes.is_empty()
    if ending.time > timing.limit and not has_sent_changes {
      fail Violation.answered_late(ending.job.crew)
    }
  }
}

// A writer's abort excuses its readers' aborts, so a leader's word for who that is won't do.
fn check_writers(run: Run, attempt: Attempt) {
  id = attempt.submission.id
  for grant in attempt.submission.grants {
    for reading in grant.readings {
      named = reading.writer else continue
      if run.mode == :waiting { fail Violation.leaned_while_waiting(id) }
      writer = run.history.attempts.get(named) else fail Violation.wrong_writer(id)
      if writer.submitted >= attempt.submitted or not has_written(writer, reading) {
        fail Violation.wrong_writer(id)
      }
    }
  }
}

// Whether it changed this material, and left it at this count.
fn has_written(writer: Attempt, reading: Reading) -> Bool {
  amount = writer.submission.changes.get(reading.material) else return false
  writer.submission.grants.any(grant => grant.readings.any(before => {
    before.material == reading.material and before.count + amount == reading.count
  }))
}

// A transaction that's dropped has let go of its locks, so it may abort, or never reach a shard.
fn check_outcome(history: History, attempt: Attempt, is_dropped: Bool) {
  id = attempt.submission.id
  if is_dropped and not attempt.submission.changes.is_empty() {
    fail Violation.given_up_in_doubt(id)
  }

  if is_dropped and attempt.replies.is_empty() { return }
  first = attempt.replies.first() else fail Violation.no_single_answer(id)
  if attempt.replies.any(reply => reply.outcome != first.outcome) {
    fail Violation.no_single_answer(id)
  }

  has_read_abort = attempt.writers().any(writer => history.attempts[writer].outcome() == :aborted)
  match first.outcome {
    :committed => if has_read_abort { fail Violation.survived_abort(id) }
    :aborted => if not (has_read_abort
        or is_dropped
        or has_lost_part(history, attempt, first.step)) {
      fail Violation.aborted_without_cause(id)
    }
  }
}

// Whether one of its parts never became durable, on a shard that had replaced the leader that
// granted its lock by this step. A durable part has to outlast its leader.
fn has_lost_part(history: History, attempt: Attempt, step: Step) -> Bool {
  attempt.submission.grants.any(grant => {
    not attempt.stored.has(grant.shard) and history.elections.any(election => {
      election.shard == grant.shard and election.term > grant.term and election.step < step
    })
  })
}

// Every replica of its shards has to have committed it if that was the answer, and otherwise none.
fn check_replicas(run: Run, attempt: Attempt) {
  id = attempt.submission.id
  for grant in attempt.submission.grants {
    for ledger in run.ledgers[grant.shard] {
      has_committed = ledger.outcome(id) == :committed
      if ledger.is_pending(id) or has_committed != (attempt.outcome() == :committed) {
        fail Violation.replica_disagrees(id)
      }
    }
  }
}

// Runs the committed transactions one at a time, and returns the final counts. Each was submitted
// while it held all its locks, so that order has to explain every reading. What each one read from
// is worked out afresh, in case a leader failed to name a writer.
fn replay(workload: Workload, history: History, endings: Endings) -> List<Int> {
  due = endings.by_crew.map(
    own => own.filter(ending => ending.answer is :done | :out_of_stock).map(ending => ending.job)
  )
  var counts = workload.stock, commit_counts = List.filled(workload.jobs.size, 0)
  var reported = List.filled(counts.size, Step(0))  // when each count's writer was first answered
  for id, attempt in history.attempts {
    if attempt.outcome() != :committed { continue }
    submission = attempt.submission
    if endings.of(submission.job).answer != :given_up {
      if due[id.crew].get(commit_counts[id.crew]) != submission.job {
        fail Violation.jobs_not_done_once(id.crew)
      }

      commit_counts[id.crew] += 1
    }

    job = workload.job(submission.job).changes
    check_work(attempt, job, counts)

    answered = attempt.replies[0].step
    durable = durable_step(attempt) else fail Violation.reported_early(id)
    if answered < durable or job.any((material, _) => answered < reported[material]) {
      fail Violation.reported_early(id)
    }

    for material, amount in submission.changes {
      counts[material] += amount
      reported[material] = answered
    }
  }

  for crew, jobs in due {
    if commit_counts[crew] != jobs.size { fail Violation.jobs_not_done_once(crew) }
  }

  counts
}

// It must have read these counts, and done its whole job unless that would overdraw one.
fn check_work(attempt: Attempt, job: Changes, counts: [Int]) {
  submission = attempt.submission
  readings = submission.grants.flat_map(grant => grant.readings)
  seen = Map.of(readings, reading => (reading.material, reading.count))
  if job.any((material, _) => seen.get(material) != counts[material]) {
    fail Violation.wrong_reading(submission.id)
  }

  would_overdraw = job.any((material, amount) => -amount > counts[material])
  is_right = if would_overdraw { submission.changes.is_empty() } else { submission.changes == job }
  if not is_right { fail Violation.wrong_changes(submission.id) }
}

// When its last part became durable, if they all did.
fn durable_step(attempt: Attempt) -> Step? {
  var last: Step = 0
  for grant in attempt.submission.grants { last = max(last, try attempt.stored.get(grant.shard)) }
  last
}
