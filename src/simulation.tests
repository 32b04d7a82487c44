import ./transactions { Changes }

const clear = Conditions { hop: 500us, replication: 10ms }

// Two shards, with one material each, and one job for each crew.
fn one_job_each(jobs: [Changes], stock: Int = 100) -> Setup {
  workload = Workload { stock: [stock, stock], jobs: jobs.map(job => List.filled(1, job)) }
  Setup { seed: 1, shards: 2, replicas: 3, conditions: clear, workload }
}

fn take_from_both(amount: Int) -> Changes { Map.of_pairs([(0, -amount), (1, -amount)]) }

fn Run.has_counts(self, counts: [Int]) -> Bool {
  every shard, ledgers in @ledgers { ledgers.all(ledger => ledger.count(shard) == counts[shard]) }
}

test "five crews on the same counts share one wait for replication, in place of five" {
  setup = one_job_each(List.filled(5, take_from_both(2)))
  leaning = run(setup, :leaning)
  waiting = run(setup, :waiting)
  expect leaning.has_counts([90, 90]) and waiting.has_counts([90, 90])
  expect 20ms < leaning.duration < 40ms
  expect 100ms < waiting.duration < 120ms
  expect leaning.history.attempts.count((_, attempt) => not attempt.writers().is_empty()) == 4
  expect waiting.history.attempts.all((_, attempt) => attempt.writers().is_empty())
}

test "crews that race for the last of the stock don't overdraw it" {
  setup = one_job_each(List.filled(5, take_from_both(4)), stock: 9)
  expect run(setup, each(Mode.all)).has_counts([1, 1])
}

test "lost and repeated messages don't change the counts" (seed: Int, mode: Mode) {
  conditions = Conditions { ..clear, loss: 20, repeats: 20 }
  setup = Setup { ..one_job_each(List.filled(5, take_from_both(2))), seed, conditions }
  expect run(setup, mode).has_counts([90, 90])
}

test "a network that delivers nothing is given up on" {
  setup = Setup {
    ..one_job_each([take_from_both(1)]),
    conditions: Conditions { ..clear, loss: 100 },
  }

  expect run(setup, :leaning) fails Stalled { jobs_done: 0, .. }
}
