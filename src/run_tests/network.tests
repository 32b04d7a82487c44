// Whole runs on networks that lose and repeat messages.
import random
import ../audit
import ../failures
import ../jobs { Job }
import ../leader { Mode }
import ../network { Conditions }
import ../setups { clear, has_counts, one_job_each, run, stormy, take_from_both }
import ../simulation { Setup }
import ../transactions { Changes }
import ../workload { Firm, Workload }

test "lost and repeated messages don't change the counts" (seed: Int, mode: Mode) {
  conditions = Conditions { ..clear, loss: 20, repeats: 20 }
  setup = Setup { ..one_job_each(List.filled(5, take_from_both(2))), seed, conditions }
  expect has_counts(run(setup, mode), [90, 90])
}

test "the rules hold when so much is lost that leaders are unseated" (seed: Int, mode: Mode) {
  set_time_limit(120s)
  var setup = stormy(seed, none)
  setup.conditions.loss = 70
  expect audit.check(setup.workload, run(setup, mode)) succeeds
}

// Each shard gets work done on such a network, but they're seldom all calm at the same moment.
test "however many nodes there are, a run ends and passes if most messages arrive" (seed: Int) {
  set_time_limit(120s)
  var rng = random.new(seed)
  firm = Firm { crews: 2, jobs_per_crew: 2, materials: rng.between(1, 40), stock: 8 }
  setup = Setup {
    seed,
    shards: rng.between(1, 40),
    replicas: rng.between(1, 7),
    conditions: Conditions { ..clear, loss: rng.between(30, 45) },
    workload: workload.generate(firm, rng.next()),
    drawn: failures.plan(rng.below(4), 4, none, rng.next()),
  }

  result = run(setup, Mode.all[rng.below(2)])
  expect audit.check(setup.workload, result) succeeds
}

// It needs every one of their leaders to last from its grant until its part is durable.
test "a lone job on up to 50 shards is done at up to 45% loss" (seed: Int, mode: Mode) {
  set_time_limit(120s)
  var rng = random.new(seed)
  shards: Size = if rng.chance(0.5) { 50 } else { rng.between(1, 50) }
  delays = [1us, 500us, 10ms, 1m]
  conditions = Conditions {
    hop: delays[rng.below(delays.size)],
    replication: delays[rng.below(delays.size)],
    loss: if rng.chance(0.5) { 45 } else { rng.between(0, 45) },
    repeats: [0, 0, 20, 100][rng.below(4)],
  }

  changes: Changes = Map.of_pairs(List.filled_by(shards, material => (Size(material), -1)))
  workload = Workload { stock: List.filled(shards, 100), jobs: [[Job { changes }]] }
  result = run(Setup { seed, shards, replicas: rng.between(1, 7), conditions, workload }, mode)
  expect audit.check(workload, result) succeeds
  expect has_counts(result, List.filled(shards, 99))
}
