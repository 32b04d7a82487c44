import ./helpers { first_job, txn }

test "failures are spread evenly over the jobs" {
  failures = plan(3, 100, :vote, 1)
  expect failures.map(failure => (failure.after_jobs, failure.trigger))
    == [(25, :vote), (50, :vote), (75, :vote)]
}

test "a failure that needs an earlier one is given one" {
  failures = plan(4, 100, :election, 1)
  expect failures.map(failure => (failure.after_jobs, failure.trigger))
    == [(20, :prepare), (20, :election), (60, :prepare), (60, :election)]
}

test "a plan is in order" (count: u8, job_count: u16, only: Trigger?, seed: u64) {
  failures = plan(count, job_count, only, seed)
  expect failures.size == count and failures.map(failure => failure.after_jobs).is_sorted()
}

test "a failure strikes once, when it's due and its moment comes" {
  var failures = plan(1, 100, :vote, 1)
  expect take_triggered(edit failures, 49, [:voted(txn(1))]) is none
  expect take_triggered(edit failures, 50, [:granted(txn(1))]) is none
  expect take_triggered(edit failures, 50, [:granted(txn(1)), :voted(txn(1))]) is not none
  expect failures.is_empty()
}

fn Stage.strike(edit self, shard: Shard, events: [Event]) -> (Trigger, Kind)? {
  failure = try @take_triggered(shard, events, id => first_job(id.crew))
  (failure.trigger, failure.kind)
}

fn staged(trigger: Trigger, kind: Kind) -> Staged {
  Staged { job: first_job(1), material: 4, trigger, kind }
}

test "a staged failure strikes once, for any try of its own job, on its material's shard" {
  var stage = Stage([staged(:vote, :crash)], 3)
  retry = TxnId { crew: 1, serial: each(1, 2) }
  expect stage.strike(0, [:voted(retry)]) is none
  expect stage.strike(1, [:voted(txn(2)), :granted(retry), :stored(retry, 0), :elected(2)]) is none
  expect stage.strike(1, [:voted(txn(2)), :voted(retry)]) == (:vote, :crash)
  expect stage.strike(1, [:voted(retry)]) is none
}

test "staged failures that are set off together go by their moments, and then in order" {
  var stage = Stage([staged(:commit, :crash), staged(:vote, :cut_off), staged(:vote, :crash)], 1)
  events: List<Event> = [:voted(txn(1)), :committed(txn(1))]
  expect stage.strike(0, events) == (:vote, :cut_off)
  expect stage.strike(0, events) == (:vote, :crash)
  expect stage.strike(0, events) == (:commit, :crash)
  expect stage.strike(0, events) is none
}
