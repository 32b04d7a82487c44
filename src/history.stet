// What an observer of every node saw in one run. The audit and the report are made from it.
import ./crew { Submission, Try }
import ./failures { Failure }
import ./jobs { Answer, JobId }
import ./protocol { Event }
import ./raft { Peer, Term }
import ./transactions { Outcome, Shard, TxnId }
import ./workload { Workload }

// A position in the order of everything that was seen. Unlike a time, it has no ties.
pub type Step = Size

// What a shard told a crew, as it was sent.
pub data Reply { outcome: Outcome, step: Step }

pub data Attempt {
  submission: Submission,
  submitted: Step,
  stored: Map<Shard, Step> = Map(),  // when each part became durable
  replies: List<Reply> = [],
}

pub fn Attempt.outcome(self) -> Outcome? { @replies.first()?.outcome }

// The undecided transactions that it read from.
pub fn Attempt.writers(self) -> List<TxnId> {
  @submission.grants.flat_map(grant => grant.readings.filter_map(reading => reading.writer))
}

// When a crew began a transaction, which is before it asked for any lock.
pub data Start { which: Try, time: Duration, step: Step }

// A job's final answer, and when its crew had it.
pub data Ending { job: JobId, answer: Answer, time: Duration, step: Step }

pub data Election { shard: Shard, term: Term, step: Step }

pub data Node { shard: Shard, peer: Peer }

// A planned failure that happened.
pub data Strike { time: Duration, node: Node, failure: Failure }

// Something that a person who is following the run would want to see.
pub type Sighting = replica(Node, Event) | crew(crew.Event) | strike(Node, Failure) | recovery(Node)

pub data History {
  attempts: Map<TxnId, Attempt> = Map(),  // in the order that they were submitted
  starts: Map<TxnId, Start> = Map(),
  endings: List<Ending> = [],
  elections: List<Election> = [],
  strikes: List<Strike> = [],
  steps: Step = 0,
}

// How many jobs have their final answers, whatever those are.
pub fn History.jobs_finished(self) -> Size { @endings.size }

// When the latest of those answers came.
pub fn History.last_answer_at(self) -> Duration { @endings.last()?.time else 0s }

// The job that this transaction is a try of.
pub fn History.job_of(self, id: TxnId) -> JobId { @starts[id].which.job }

// For each job that started, the time from then until its crew heard its final answer.
pub fn History.waits(self) -> List<Duration> {
  started = @start_times()
  @endings.filter_map(ending => started.get(ending.job).map(time => ending.time - time))
}

// The jobs that were done after their deadlines. An answer at that very moment is in time.
pub fn History.late_jobs(self, workload: Workload) -> Set<JobId> {
  if not workload.has_deadline() { return Set() }
  started = @start_times()
  var late = Set<JobId>()
  for ending in @endings {
    job = ending.job
    deadline = workload.job(job).deadline else continue
    if ending.answer == :done and ending.time - started[job] > deadline { late.add(job) }
  }

  late
}

// When each job's first try began.
fn History.start_times(self) -> Map<JobId, Duration> {
  var started = Map<JobId, Duration>()
  for _, start in @starts { _ = started.get_or_insert(start.which.job, start.time) }
  started
}

// The transactions that had been submitted, but not yet answered, when their jobs were given up.
pub fn History.dropped(self) -> Set<TxnId> {
  given_up = @endings.filter(ending => ending.answer == :given_up)
  steps = Map.of(given_up, ending => (ending.job, ending.step))
  var ids = Set<TxnId>()
  for id, attempt in @attempts {
    step = steps.get(attempt.submission.job) else continue
    if attempt.replies.all(reply => reply.step > step) { ids.add(id) }
  }

  ids
}

pub fn History.note_began(edit self, id: TxnId, which: Try, time: Duration) {
  step = @next_step()
  @starts[id] = Start { which, time, step }
}

pub fn History.note_finished(edit self, job: JobId, answer: Answer, time: Duration) {
  step = @next_step()
  @endings.push(Ending { job, answer, time, step })
}

pub fn History.note_submitted(edit self, take submission: Submission) {
  submitted = @next_step()
  @attempts[submission.id] = Attempt { submission, submitted }
}

pub fn History.note_stored(edit self, id: TxnId, shard: Shard) {
  step = @next_step()
  _ = @attempts[id].stored.get_or_insert(shard, step)
}

pub fn History.note_reply(edit self, id: TxnId, outcome: Outcome) {
  step = @next_step()
  @attempts[id].replies.push(Reply { outcome, step })
}

pub fn History.note_elected(edit self, shard: Shard, term: Term) {
  step = @next_step()
  @elections.push(Election { shard, term, step })
}

fn History.next_step(edit self) -> Step {
  @steps += 1
  @steps
}
