// When and how leaders fail. Drawn failures go by the jobs that have finished and not by the clock,
// so that a fast run and a slow one can follow the same plan.
import random
import ./jobs { JobId }
import ./protocol { Event }
import ./transactions { Material, Shard, TxnId, shard_of }

// What a leader has just done when it fails. Some of these only happen after another failure.
pub table Trigger | description: Str                           | follows_failure: Bool {
  grant           | "just after granting a lock"               | false
  prepare         | "just after preparing, before replication" | false
  vote            | "just after voting yes"                    | false
  commit          | "just after reporting a commit"            | false
  abort           | "in the middle of an abort"                | true
  election        | "just after taking over"                   | true
}

fn trigger_of(event: Event) -> Trigger? {
  match event {
    :granted(_) => :grant
    :prepared(_) => :prepare
    :voted(_) => :vote
    :committed(_) => :commit
    :aborted(_, _) => :abort
    :elected(_) => :election
    :stored(_, _) => none          // Followers do this too.
    :inherited_refusal(_) => none  // This is part of taking over.
  }
}

// A leader that's cut off can't reach its replicas, but goes on serving crews as if it could.
pub table Kind | description: Str {
  crash        | "crashed"
  cut_off      | "was cut off"
}

pub data Failure { trigger: Trigger, kind: Kind, ticks: Size }

pub Failure is Shown {
  fn text(self) -> Text { "{@kind.description} {@trigger.description}" }
}

// A failure of whichever leader first reaches its moment, once this many jobs have finished.
pub data Drawn { after_jobs: Size, failure: Failure }

// The shortest outages end before an election, and the longest well after one.
const min_outage_ticks = 2
const max_outage_ticks = 30

// Spreads the failures evenly over the jobs, with random triggers unless one is given. A failure
// that has to follow another is due together with the one before it.
pub fn plan(count: Size, job_count: Size, only: Trigger?, seed: u64) -> List<Drawn> {
  var rng = random.new(seed), failures = List<Drawn>()
  for number in 0..count {
    previous = failures.last()
    may_follow = previous is some(drawn) and not drawn.failure.trigger.follows_failure
    trigger = pick_trigger(only, may_follow, edit rng)
    after_jobs = match previous {
      some(drawn) if trigger.follows_failure => drawn.after_jobs
      else => job_count * (number + 1) / (count + 1)
    }

    kind = Kind.all[rng.below(Kind.all.size)]
    ticks = rng.between(min_outage_ticks, max_outage_ticks)
    failures.push(Drawn { after_jobs, failure: Failure { trigger, kind, ticks } })
  }

  failures
}

fn pick_trigger(only: Trigger?, may_follow: Bool, edit rng: random.Rng) -> Trigger {
  possible = Trigger.all.filter(trigger => may_follow or not trigger.follows_failure)
  wanted = only else return possible[rng.below(possible.size)]
  if possible.has(wanted) { wanted } else { :prepare }
}

// A failure of the leader that keeps this material, for when it reaches its moment with this job.
pub data Staged { job: JobId, material: Material, trigger: Trigger, kind: Kind }

const staged_outage_ticks = 30

// The failures that are still to come.
pub type Schedule {
  staged: Map<(JobId, Shard, Trigger), Deque<Failure>>,  // by their moment, and then in file order
  drawn: List<Drawn>,                                    // in order of `after_jobs`
}

pub fn Schedule.new(staged: [Staged], take drawn: List<Drawn>, shard_count: Size) -> Schedule {
  var schedule = Schedule { staged: Map(), drawn }
  for line in staged {
    moment = (line.job, shard_of(line.material, shard_count), line.trigger)
    failure = Failure { trigger: line.trigger, kind: line.kind, ticks: staged_outage_ticks }
    schedule.staged.get_or_insert(moment, Deque()).push_back(failure)
  }

  schedule
}

// Removes and returns the one failure that strikes after a step in which this shard's leader did
// these things. A staged failure goes before a drawn one, and any others go on waiting.
pub fn Schedule.take_triggered(
  edit self,
  shard: Shard,
  events: [Event],
  jobs_finished: Size,
  job_of: fn(TxnId) -> JobId,
) -> Failure? {
  @take_staged(shard, events, job_of) else @take_drawn(events, jobs_finished)
}

// The failure that's staged for the earliest of these events.
fn Schedule.take_staged(
  edit self,
  shard: Shard,
  events: [Event],
  job_of: fn(TxnId) -> JobId,
) -> Failure? {
  if @staged.is_empty() { return none }
  for event in events {
    trigger = trigger_of(event) else continue
    id = transaction_of(event) else continue
    edit waiting = @staged.get((job_of(id), shard, trigger)) else continue
    if waiting.pop_front() is some(failure) { return failure }
  }

  none
}

// The first drawn failure that's due, and is set off by any of these events.
fn Schedule.take_drawn(edit self, events: [Event], jobs_finished: Size) -> Failure? {
  for at in 0..@drawn.partition_point(drawn => drawn.after_jobs <= jobs_finished) {
    trigger = @drawn[at].failure.trigger
    if events.any(event => trigger_of(event) == trigger) { return @drawn.remove(at).failure }
  }

  none
}

fn transaction_of(event: Event) -> TxnId? {
  match event {
    :granted(id) | :stored(id, _) | :voted(id) | :committed(id) | :aborted(id, _) => id
    :inherited_refusal(id) => id
    :prepared(part) => part.id
    :elected(_) => none
  }
}
