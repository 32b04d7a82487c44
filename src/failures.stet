// When and how leaders fail. A plan goes by the jobs done and not by the clock, so that a fast run
// and a slow one can follow the same plan.
import random
import ./jobs { JobId }
import ./protocol { Event }
import ./transactions { Material, Shard, TxnId, shard_of }

// What a leader has just done when it fails. Some of these only happen after another failure.
pub table Trigger | description: Str                           | follows_failure: Bool {
  grant           | "just after granting a lock"               | false
  prepare         | "just after preparing, before replication" | false
  vote            | "just after voting yes"                    | false
  commit          | "just after reporting a commit"            | false
  abort           | "in the middle of an abort"                | true
  election        | "just after taking over"                   | true
}

fn trigger_of(event: Event) -> Trigger? {
  match event {
    :granted(_) => :grant
    :prepared(_) => :prepare
    :voted(_) => :vote
    :committed(_) => :commit
    :aborted(_, _) => :abort
    :elected(_) => :election
    :stored(_, _) => none          // Followers do this too.
    :inherited_refusal(_) => none  // This is part of taking over.
  }
}

// A leader that's cut off can't reach its replicas, but goes on serving crews as if it could.
pub table Kind | description: Str {
  crash        | "crashed"
  cut_off      | "was cut off"
}

pub data Failure { after_jobs: Size, trigger: Trigger, kind: Kind, ticks: Size }

pub Failure is Shown {
  fn text(self) -> Text { "{@kind.description} {@trigger.description}" }
}

// The shortest outages end before an election, and the longest well after one.
const min_outage_ticks = 2
const max_outage_ticks = 30

// Spreads the failures evenly over the jobs, with random triggers unless one is given. A failure
// that has to follow another is due together with the one before it.
pub fn plan(count: Size, job_count: Size, only: Trigger?, seed: u64) -> List<Failure> {
  var rng = random.new(seed), failures = List<Failure>()
  for number in 0..count {
    previous = failures.last()
    may_follow = previous is some(failure) and not failure.trigger.follows_failure
    trigger = pick_trigger(only, may_follow, edit rng)
    after_jobs = match previous {
      some(failure) if trigger.follows_failure => failure.after_jobs
      else => job_count * (number + 1) / (count + 1)
    }

    kind = Kind.all[rng.below(Kind.all.size)]
    ticks = rng.between(min_outage_ticks, max_outage_ticks)
    failures.push(Failure { after_jobs, trigger, kind, ticks })
  }

  failures
}

fn pick_trigger(only: Trigger?, may_follow: Bool, edit rng: random.Rng) -> Trigger {
  possible = Trigger.all.filter(trigger => may_follow or not trigger.follows_failure)
  wanted = only else return possible[rng.below(possible.size)]
  if possible.has(wanted) { wanted } else { :prepare }
}

// Removes and returns the first failure that's due and is set off by one of these events. The plan
// is in order of `after_jobs`.
pub fn take_triggered(edit plan: List<Failure>, jobs_done: Size, events: [Event]) -> Failure? {
  for at in 0..plan.partition_point(failure => failure.after_jobs <= jobs_done) {
    if events.any(event => trigger_of(event) == plan[at].trigger) { return plan.remove(at) }
  }

  none
}

// A failure of the leader that keeps this material, for when it reaches its moment with this job.
pub data Staged { job: JobId, material: Material, trigger: Trigger, kind: Kind }

const staged_outage_ticks = 30

// The staged failures that are still to come. Those that wait for the same moment stay in order.
pub type Stage { waiting: Map<(JobId, Shard, Trigger), Deque<Kind>> }

pub fn Stage.new(staged: [Staged], shard_count: Size) -> Stage {
  var stage = Stage { waiting: Map() }
  for line in staged {
    moment = (line.job, shard_of(line.material, shard_count), line.trigger)
    stage.waiting.get_or_insert(moment, Deque()).push_back(line.kind)
  }

  stage
}

// Removes and returns the failure that's staged for the earliest of these events on this shard.
pub fn Stage.take_triggered(
  edit self,
  shard: Shard,
  events: [Event],
  job_of: fn(TxnId) -> JobId,
) -> Failure? {
  if @waiting.is_empty() { return none }
  for event in events {
    trigger = trigger_of(event) else continue
    id = transaction_of(event) else continue
    edit kinds = @waiting.get((job_of(id), shard, trigger)) else continue
    kind = kinds.pop_front() else continue
    return Failure { after_jobs: 0, trigger, kind, ticks: staged_outage_ticks }
  }

  none
}

fn transaction_of(event: Event) -> TxnId? {
  match event {
    :granted(id) | :stored(id, _) | :voted(id) | :committed(id) | :aborted(id, _) => id
    :inherited_refusal(id) => id
    :prepared(part) => part.id
    :elected(_) => none
  }
}
