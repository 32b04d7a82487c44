import ./helpers { first_job, txn }

test "failures are spread evenly over the jobs" {
  failures = plan(3, 100, :vote, 1)
  expect failures.map(drawn => (drawn.after_jobs, drawn.failure.trigger))
    == [(25, :vote), (50, :vote), (75, :vote)]
}

test "a failure that needs an earlier one is given one" {
  failures = plan(4, 100, :election, 1)
  expect failures.map(drawn => (drawn.after_jobs, drawn.failure.trigger))
    == [(20, :prepare), (20, :election), (60, :prepare), (60, :election)]
}

test "a plan is in order" (count: u8, job_count: u16, only: Trigger?, seed: u64) {
  failures = plan(count, job_count, only, seed)
  expect failures.size == count and failures.map(drawn => drawn.after_jobs).is_sorted()
}

// Every transaction is a try of its crew's first job.
fn Schedule.strike(
  edit self,
  shard: Shard,
  events: [Event],
  jobs_finished: Size = 0,
) -> (Trigger, Kind)? {
  failure = try @take_triggered(shard, events, jobs_finished, id => first_job(id.crew))
  (failure.trigger, failure.kind)
}

test "a drawn failure strikes once, when it's due and its moment comes" {
  var schedule = Schedule([], plan(1, 100, :vote, 1), 1)
  expect schedule.strike(0, [:voted(txn(1))], jobs_finished: 49) is none
  expect schedule.strike(0, [:granted(txn(1))], jobs_finished: 50) is none
  expect schedule.strike(0, [:granted(txn(1)), :voted(txn(1))], jobs_finished: 50) is not none
  expect schedule.drawn.is_empty()
}

fn staged(trigger: Trigger, kind: Kind) -> Staged {
  Staged { job: first_job(1), material: 4, trigger, kind }
}

test "a staged failure strikes once, for any try of its own job, on its material's shard" {
  var schedule = Schedule([staged(:vote, :crash)], [], 3)
  retry = TxnId { crew: 1, serial: each(1, 2) }
  expect schedule.strike(0, [:voted(retry)]) is none
  expect schedule.strike(1, [:voted(txn(2)), :granted(retry), :stored(retry, 0), :elected(2)])
    is none
  expect schedule.strike(1, [:voted(txn(2)), :voted(retry)]) == (:vote, :crash)
  expect schedule.strike(1, [:voted(retry)]) is none
}

test "staged failures that are set off together go by their moments, and then in order" {
  var schedule =
    Schedule([staged(:commit, :crash), staged(:vote, :cut_off), staged(:vote, :crash)], [], 1)
  events: List<Event> = [:voted(txn(1)), :committed(txn(1))]
  expect schedule.strike(0, events) == (:vote, :cut_off)
  expect schedule.strike(0, events) == (:vote, :crash)
  expect schedule.strike(0, events) == (:commit, :crash)
  expect schedule.strike(0, events) is none
}

test "a staged failure goes before a drawn one, even if that one's moment came first" {
  cut = Drawn { after_jobs: 0, failure: Failure { trigger: :vote, kind: :cut_off, ticks: 2 } }
  var schedule = Schedule([staged(:commit, :crash)], [cut], 1)
  events: List<Event> = [:voted(txn(1)), :committed(txn(1))]
  expect schedule.strike(0, events) == (:commit, :crash)
  expect schedule.strike(0, events) == (:vote, :cut_off)
  expect schedule.strike(0, events) is none
}
