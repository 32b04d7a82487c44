// What the tests of whole runs share.
import random
import ./failures { Kind, Staged, Trigger }
import ./jobs { Job, JobId }
import ./leader { Mode }
import ./network { Conditions }
import ./simulation { Run, Setup }
import ./transactions { Changes }
import ./workload { Firm, Workload }

pub fn run(setup: Setup, mode: Mode) -> Run {
  simulation.watch(setup, mode, (_, _, _) => {})
}

// The default delays, with no message lost or repeated.
pub const clear = Conditions { hop: 500us, replication: 10ms }

pub fn poor_network(edit rng: random.Rng) -> Conditions {
  Conditions {
    hop: rng.between(100, 5000) * 1us,
    replication: rng.between(1, 10) * 1ms,
    loss: rng.below(3) * 10,
    repeats: rng.below(3) * 20,
  }
}

// Two shards, with one material each, and one job for each crew.
pub fn one_job_each(jobs: [Changes], stock: Int = 100) -> Setup {
  workload = Workload {
    stock: [stock, stock],
    jobs: jobs.map(changes => List.filled(1, Job { changes })),
  }

  Setup { seed: 1, shards: 2, replicas: 3, conditions: clear, workload }
}

pub fn take_from_both(amount: Int) -> Changes { Map.of_pairs([(0, -amount), (1, -amount)]) }

// Whether every replica of shard n ends with counts[n] of material n.
pub fn has_counts(result: Run, counts: [Int]) -> Bool {
  every shard, ledgers in result.ledgers {
    ledgers.all(ledger => ledger.count(shard) == counts[shard])
  }
}

// A small firm with little stock, on a poor network, whose leaders keep failing.
pub fn stormy(seed: Int, trigger: Trigger?) -> Setup {
  var rng = random.new(seed)
  firm = Firm { crews: rng.between(2, 6), jobs_per_crew: 8, materials: rng.between(1, 5), stock: 8 }
  conditions = poor_network(edit rng)
  workload = workload.generate(firm, rng.next())
  Setup {
    seed,
    shards: rng.between(1, 4),
    replicas: rng.between(1, 5),
    conditions,
    workload,
    drawn: failures.plan(rng.between(1, 8), workload.job_count(), trigger, rng.next()),
  }
}

// A storm in which leaders are mostly cut off, and so come back believing that they lead. Some
// failure is nearly always waiting for them.
pub fn restless(seed: Int) -> Setup {
  var setup = stormy(seed, none), rng = random.stream(seed, 1)
  setup.drawn = failures.plan(rng.below(30), setup.workload.job_count(), none, rng.next())
  for edit drawn in setup.drawn {
    if rng.chance(0.7) { drawn.failure.kind = :cut_off }
  }

  for crew, jobs in setup.workload.jobs {
    for at, job in jobs {
      if rng.chance(0.5) { continue }
      kind: Kind = if rng.chance(0.7) { :cut_off } else { :crash }
      material = job.changes.keys()[0]
      setup.staged.push(Staged { job: JobId { crew, at }, material, trigger: :grant, kind })
    }
  }

  setup
}

// One crew gives up this many jobs before any shard has heard of them, and then has one more.
pub fn hopeless_jobs(job_count: Size) -> Setup {
  var setup = one_job_each([take_from_both(1)])
  hopeless = Job { changes: take_from_both(1), deadline: 1us }
  setup.workload.jobs[0] = List.filled(job_count, hopeless) + setup.workload.jobs[0]
  setup
}
