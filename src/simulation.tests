// The plainest runs, and the tests that look inside a World. The rest are in run_tests/, by topic.
import ./helpers { first_job, txn }
import ./setups { has_counts, one_job_each, run, take_from_both }

test "five crews on the same counts share one wait for replication, in place of five" {
  setup = one_job_each(List.filled(5, take_from_both(2)))
  leaning = run(setup, :leaning)
  waiting = run(setup, :waiting)
  expect has_counts(leaning, [90, 90]) and has_counts(waiting, [90, 90])
  expect 20ms < leaning.duration < 40ms
  expect 100ms < waiting.duration < 120ms
  expect leaning.history.attempts.count((_, attempt) => not attempt.writers().is_empty()) == 4
  expect waiting.history.attempts.all((_, attempt) => attempt.writers().is_empty())
}

test "crews that race for the last of the stock don't overdraw it" {
  setup = one_job_each(List.filled(5, take_from_both(4)), stock: 9)
  expect has_counts(run(setup, each(Mode.all)), [1, 1])
}

test "a part counts as durable only once most of its shard's disks have it, whoever says so" {
  replicas: Size = each(2, 3, 4, 5)
  var world = World(Setup { ..one_job_each([take_from_both(1)]), replicas }, :leaning)
  leader = Node { shard: 0, peer: 0 }
  for copies in 1..=replicas / 2 + 1 {
    while world.shards[0].count(replica => replica.has_logged(txn(0), 0)) < copies { world.step() }
    world.observe(leader, :stored(txn(0), 1))
    expect not world.history.attempts[txn(0)].stored.has(0)
    world.observe(leader, :stored(txn(0), 0))
    expect world.history.attempts[txn(0)].stored.has(0) == (copies > replicas / 2)
  }

  expect not world.shards[0][0].has_logged(txn(1), 0)
}

// The audit would also pass, and mean much less, if a crash did no harm.
test "a crashed leader forgets that it led, loses some of what it sent, and is idle until it's back" {
  var world = World(one_job_each([take_from_both(1)]), :leaning)
  node = Node { shard: 0, peer: 0 }
  sent: Happening = :message(:to_shard(1, :release(txn(9))), node)
  for _ in 0..40 { world.network.send(:hop, sent) }
  world.strike(node, Failure { trigger: :grant, kind: :crash, ticks: 30 })
  expect not world.shards[0][0].is_leader()

  var network = copy world.network, survivors = 0
  while network.next() is some(happening) {
    if happening == sent { survivors += 1 }
  }

  expect 0 < survivors < 40

  var steps = 0
  world.step_replica(node, replica => {
    steps += 1
    replica.tick()
  })

  expect steps == 0
  while world.outages.is_crashed(node) { world.step() }
  world.step_replica(node, replica => {
    steps += 1
    replica.tick()
  })

  expect steps == 1
}

// Has a replica do this, whatever its own state.
fn World.act_out(edit self, peer: Size, event: Event) {
  output = replica.Output { messages: [], replication: [], events: [event] }
  @step_replica(Node { shard: 0, peer }, _ => output)
}

test "a replaced leader uses up no failure, until it takes over again" {
  var setup = one_job_each([take_from_both(1)])
  if each(true, false) {
    setup.staged = [Staged { job: first_job(0), material: 0, trigger: :grant, kind: :cut_off }]
  } else {
    cut = Failure { trigger: :grant, kind: :cut_off, ticks: 30 }
    setup.drawn = [Drawn { after_jobs: 0, failure: cut }]
  }

  var world = World(setup, :leaning)
  world.keep_busy(0)
  world.act_out(2, :elected(3))
  world.act_out(1, :elected(2))  // Its followers' word was late, so it's replaced already.
  for peer in 0..=1 { world.act_out(peer, :granted(txn(0))) }
  expect world.history.strikes == []

  leader: Size = each(0, 2)
  if leader == 0 { world.act_out(0, :elected(4)) }
  world.act_out(leader, :granted(txn(0)))
  expect world.history.strikes.map(strike => strike.node.peer) == [leader]
}
