import ./helpers { txn }

test "failures are spread evenly over the jobs" {
  failures = plan(3, 100, :vote, 1)
  expect failures.map(failure => (failure.after_jobs, failure.trigger))
    == [(25, :vote), (50, :vote), (75, :vote)]
}

test "a failure that needs an earlier one is given one" {
  failures = plan(4, 100, :election, 1)
  expect failures.map(failure => (failure.after_jobs, failure.trigger))
    == [(20, :prepare), (20, :election), (60, :prepare), (60, :election)]
}

test "a plan is in order" (count: u8, job_count: u16, only: Trigger?, seed: u64) {
  failures = plan(count, job_count, only, seed)
  expect failures.size == count and failures.map(failure => failure.after_jobs).is_sorted()
}

test "a failure strikes once, when it's due and its moment comes" {
  var failures = plan(1, 100, :vote, 1)
  expect take_triggered(edit failures, 49, [:voted(txn(1))]) is none
  expect take_triggered(edit failures, 50, [:granted(txn(1))]) is none
  expect take_triggered(edit failures, 50, [:granted(txn(1)), :voted(txn(1))]) is not none
  expect failures.is_empty()
}
