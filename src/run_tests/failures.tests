// Whole runs in which leaders fail, by drawn failures and by staged ones.
import ../audit
import ../failures { Drawn, Failure, Kind, Staged, Trigger }
import ../helpers { first_job, txn }
import ../history { Node }
import ../jobs { Job }
import ../leader { Mode }
import ../network { Conditions }
import ../setups { clear, has_counts, one_job_each, restless, run, stormy, take_from_both }
import ../simulation { Setup, watch }
import ../transactions { shard_of }
import ../workload { Workload }

test "a lost prepare undoes the chain on it, while another shard's work carries on" {
  chain = List.filled(4, List.filled(1, Job { changes: take_from_both(2) }))
  elsewhere = Job { changes: Map.of_pairs([(2, -1)]) }
  workload = Workload { stock: [100, 100, 100], jobs: chain + [List.filled(20, elsewhere)] }
  cut = Drawn { after_jobs: 0, failure: Failure { trigger: :grant, kind: :cut_off, ticks: 30 } }
  setup = Setup { seed: 1, shards: 3, replicas: 3, conditions: clear, workload, drawn: [cut] }
  result = run(setup, :leaning)
  expect result.history.strikes.map(strike => strike.node.shard) == [0]

  aborted = result.history.attempts.values().filter(attempt => attempt.outcome() == :aborted)
  first_tries = aborted.filter(attempt => attempt.submission.id.serial == 1)
  expect first_tries.map(attempt => attempt.submission.id.crew).sorted() == [0, 1, 2, 3]
  expect first_tries.count(attempt => not attempt.writers().is_empty()) == 3

  // A second try can be lost too, if the old leader's grant reaches the crew before the new one's.
  // It then takes with it whatever leaned on it.
  fallen = aborted.map(attempt => attempt.submission.id)
  expect aborted.all(attempt => {
    grant = attempt.submission.grants[0]
    grant.shard == 0 and (grant.term == 1 or attempt.writers().any(writer => fallen.has(writer)))
  })

  expect has_counts(result, [92, 92, 80])
  audit.check(workload, result)
}

test "the rules hold whenever leaders fail" (seed: Int, trigger: Trigger?, mode: Mode) {
  set_time_limit(120s)
  setup = stormy(seed, trigger)
  result = run(setup, mode)
  expect audit.check(setup.workload, result) succeeds
  expect result.ledgers.all(ledgers => ledgers.all(ledger => ledger.pending.is_empty()))
}

test "a crew's waits add up to its whole day, retries included" (seed: Int, mode: Mode) {
  workload = Workload { stock: [5, 5], jobs: [List.filled(4, Job { changes: take_from_both(2) })] }
  crash = Drawn { after_jobs: 1, failure: Failure { trigger: :grant, kind: :crash, ticks: 30 } }
  conditions = Conditions { ..clear, loss: 10 }
  result = run(Setup { seed, shards: 2, replicas: 3, conditions, workload, drawn: [crash] }, mode)
  waits = result.history.waits()
  expect waits.size == 4 and waits.sum(wait => wait.micros()) == result.duration.micros()
}

test "each trigger brings a leader down" {
  trigger = each(Trigger.all)
  expect [1, 2, 3].any(seed => {
    run(stormy(seed, trigger), :leaning).history.strikes
      .any(strike => { strike.failure.trigger == trigger })
  })
}

test "a staged failure comes just after its moment, and lasts 30 ticks" {
  trigger: Trigger = each(:grant, :prepare, :vote, :commit)
  staged = Staged { job: first_job(1), material: 1, trigger, kind: each(Kind.all) }
  setup = Setup { ..one_job_each(List.filled(3, take_from_both(2))), staged: [staged] }
  leader = Node { shard: 1, peer: 0 }
  var moments = List<Duration>(), recoveries = List<Duration>()
  result = watch(setup, each(Mode.all), (time, sighting, _) => {
    is_moment = match sighting {
      :replica(node, :granted(id)) => (node, id, trigger) == (leader, txn(1), :grant)
      :replica(node, :prepared(part)) => (node, part.id, trigger) == (leader, txn(1), :prepare)
      :replica(node, :voted(id)) => (node, id, trigger) == (leader, txn(1), :vote)
      :replica(node, :committed(id)) => (node, id, trigger) == (leader, txn(1), :commit)
      else => false
    }

    if is_moment { moments.push(time) }
    if sighting is :recovery(_) { recoveries.push(time) }
  })

  expect result.history.strikes.map(strike => (strike.time, strike.node, strike.failure.kind))
    == [(moments[0], leader, staged.kind)]
  expect recoveries == [moments[0] + clear.tick() * 30]
  expect has_counts(result, [94, 94])
}

test "a staged failure spares a leader that's still cut off, and waits for the next" {
  first = Staged { job: first_job(0), material: 0, trigger: :grant, kind: :cut_off }
  second = Staged { ..first, trigger: :prepare, kind: :crash }
  result =
    run(Setup { ..one_job_each([take_from_both(2)]), staged: [first, second] }, each(Mode.all))
  strikes = result.history.strikes
  expect strikes.map(strike => strike.failure.trigger) == [:grant, :prepare]
  expect strikes[0].node.peer == 0 and strikes[1].node.peer != 0
  expect has_counts(result, [98, 98])
}

test "failures strike only a shard's newest leader, and wait for it" (seed: Int, mode: Mode) {
  set_time_limit(120s)
  setup = restless(seed)
  var leaders = List.filled(setup.shards, (Size(1), Size(0)))  // each shard's term and replica
  var failed = Set<Node>(), misplaced = List<Node>(), due = List<(Duration, Node)>()
  var waiting = Set.of(setup.staged.map(line => (line.job, shard_of(line.material, setup.shards))))
  result = watch(setup, mode, (time, sighting, history) => match sighting {
    :replica(node, :elected(term)) => if term > leaders[node.shard].0 {
      leaders[node.shard] = (term, node.peer)
    }
    :replica(node, :granted(id)) => if leaders[node.shard].1 == node.peer and not failed.has(node) {
      if waiting.swap_remove((history.job_of(id), node.shard)) { due.push((time, node)) }
    }
    :strike(node, _) => {
      failed.add(node)
      if leaders[node.shard].1 != node.peer { misplaced.push(node) }
    }
    :recovery(node) => _ = failed.swap_remove(node)
    else => {}
  })

  expect misplaced == []
  struck = result.history.strikes.map(strike => (strike.time, strike.node))
  expect due.filter(moment => not struck.has(moment)) == []
}
