import ./audit
import ./failures { Trigger }
import ./helpers { first_job, txn }
import ./history { Ending }
import ./jobs { Job }
import ./labels { Labels }
import ./setups { clear, poor_network, run }
import ./timeline
import ./transactions { Changes }
import ./workload { Firm }

// Two shards, with one material each, and one job for each crew.
fn one_job_each(jobs: [Changes], stock: Int = 100) -> Setup {
  workload = Workload {
    stock: [stock, stock],
    jobs: jobs.map(changes => List.filled(1, Job { changes })),
  }

  Setup { seed: 1, shards: 2, replicas: 3, conditions: clear, workload }
}

fn take_from_both(amount: Int) -> Changes { Map.of_pairs([(0, -amount), (1, -amount)]) }

fn Run.has_counts(self, counts: [Int]) -> Bool {
  every shard, ledgers in @ledgers { ledgers.all(ledger => ledger.count(shard) == counts[shard]) }
}

test "five crews on the same counts share one wait for replication, in place of five" {
  setup = one_job_each(List.filled(5, take_from_both(2)))
  leaning = run(setup, :leaning)
  waiting = run(setup, :waiting)
  expect leaning.has_counts([90, 90]) and waiting.has_counts([90, 90])
  expect 20ms < leaning.duration < 40ms
  expect 100ms < waiting.duration < 120ms
  expect leaning.history.attempts.count((_, attempt) => not attempt.writers().is_empty()) == 4
  expect waiting.history.attempts.all((_, attempt) => attempt.writers().is_empty())
}

test "crews that race for the last of the stock don't overdraw it" {
  setup = one_job_each(List.filled(5, take_from_both(4)), stock: 9)
  expect run(setup, each(Mode.all)).has_counts([1, 1])
}

test "lost and repeated messages don't change the counts" (seed: Int, mode: Mode) {
  conditions = Conditions { ..clear, loss: 20, repeats: 20 }
  setup = Setup { ..one_job_each(List.filled(5, take_from_both(2))), seed, conditions }
  expect run(setup, mode).has_counts([90, 90])
}

test "a network that delivers nothing is given up on" {
  setup = Setup {
    ..one_job_each([take_from_both(1)]),
    conditions: Conditions { ..clear, loss: 100 },
  }

  expect run(setup, :leaning) fails Stalled { jobs_done: 0, .. }
}

test "a lost prepare undoes the chain on it, while another shard's work carries on" {
  chain = List.filled(4, List.filled(1, Job { changes: take_from_both(2) }))
  elsewhere = Job { changes: Map.of_pairs([(2, -1)]) }
  workload = Workload { stock: [100, 100, 100], jobs: chain + [List.filled(20, elsewhere)] }
  cut = Failure { after_jobs: 0, trigger: :grant, kind: :cut_off, ticks: 30 }
  setup = Setup { seed: 1, shards: 3, replicas: 3, conditions: clear, workload, failures: [cut] }
  result = run(setup, :leaning)
  expect result.history.strikes.map(strike => strike.node.shard) == [0]

  aborted = result.history.attempts.values().filter(attempt => attempt.outcome() == :aborted)
  first_tries = aborted.filter(attempt => attempt.submission.id.serial == 1)
  expect first_tries.map(attempt => attempt.submission.id.crew).sorted() == [0, 1, 2, 3]
  expect first_tries.count(attempt => not attempt.writers().is_empty()) == 3

  // A second try can be lost too, if the old leader's grant reaches the crew before the new one's.
  // It then takes with it whatever leaned on it.
  fallen = aborted.map(attempt => attempt.submission.id)
  expect aborted.all(attempt => {
    grant = attempt.submission.grants[0]
    grant.shard == 0 and (grant.term == 1 or attempt.writers().any(writer => fallen.has(writer)))
  })

  expect result.has_counts([92, 92, 80])
  audit.check(workload, result)
}

// The audit would also pass, and mean much less, if a crash did no harm.
test "a crashed leader forgets that it led, loses some of what it sent, and is idle until it's back" {
  var world = World(one_job_each([take_from_both(1)]), :leaning)
  node = Node { shard: 0, peer: 0 }
  sent: Happening = :message(:to_shard(1, :release(txn(9))), node)
  for _ in 0..40 { world.network.send(:hop, sent) }
  world.strike(node, Failure { after_jobs: 0, trigger: :grant, kind: :crash, ticks: 30 })
  expect not world.shards[0][0].is_leader()

  var network = copy world.network, survivors = 0
  while network.next() is some(happening) {
    if happening == sent { survivors += 1 }
  }

  expect 0 < survivors < 40

  var steps = 0
  world.step_replica(node, replica => {
    steps += 1
    replica.tick()
  })

  expect steps == 0
  while not world.outages.is_empty() { world.step() }
  world.step_replica(node, replica => {
    steps += 1
    replica.tick()
  })

  expect steps == 1
}

test "a part counts as durable only once most of its shard's disks have it, whoever says so" {
  replicas: Size = each(2, 3, 4, 5)
  var world = World(Setup { ..one_job_each([take_from_both(1)]), replicas }, :leaning)
  leader = Node { shard: 0, peer: 0 }
  for copies in 1..=replicas / 2 + 1 {
    while world.shards[0].count(replica => replica.has_logged(txn(0), 0)) < copies { world.step() }
    world.observe(leader, :stored(txn(0), 1))
    expect not world.history.attempts[txn(0)].stored.has(0)
    world.observe(leader, :stored(txn(0), 0))
    expect world.history.attempts[txn(0)].stored.has(0) == (copies > replicas / 2)
  }

  expect not world.shards[0][0].has_logged(txn(1), 0)
}

// A small firm with little stock, on a poor network, whose leaders keep failing.
fn stormy(seed: Int, trigger: Trigger?) -> Setup {
  var rng = random.new(seed)
  firm = Firm { crews: rng.between(2, 6), jobs_per_crew: 8, materials: rng.between(1, 5), stock: 8 }
  conditions = poor_network(edit rng)
  workload = workload.generate(firm, rng.next())
  Setup {
    seed,
    shards: rng.between(1, 4),
    replicas: rng.between(1, 5),
    conditions,
    workload,
    failures: failures.plan(rng.between(1, 8), workload.job_count(), trigger, rng.next()),
  }
}

test "the rules hold whenever leaders fail" (seed: Int, trigger: Trigger?, mode: Mode) {
  set_time_limit(120s)
  setup = stormy(seed, trigger)
  result = run(setup, mode)
  expect audit.check(setup.workload, result) succeeds
  expect result.ledgers.all(ledgers => ledgers.all(ledger => ledger.pending.is_empty()))
}

test "the rules hold when so much is lost that leaders are unseated" (seed: Int, mode: Mode) {
  set_time_limit(120s)
  var setup = stormy(seed, none)
  setup.conditions.loss = 70
  expect audit.check(setup.workload, run(setup, mode)) succeeds
}

test "each trigger brings a leader down" {
  trigger = each(Trigger.all)
  expect [1, 2, 3].any(seed => {
    run(stormy(seed, trigger), :leaning).history.strikes
      .any(strike => { strike.failure.trigger == trigger })
  })
}

// Each shard gets work done on such a network, but they're seldom all calm at the same moment.
test "however many nodes there are, a run ends and passes if most messages arrive" (seed: Int) {
  set_time_limit(120s)
  var rng = random.new(seed)
  firm = Firm { crews: 2, jobs_per_crew: 2, materials: rng.between(1, 40), stock: 8 }
  setup = Setup {
    seed,
    shards: rng.between(1, 40),
    replicas: rng.between(1, 7),
    conditions: Conditions { ..clear, loss: rng.between(30, 45) },
    workload: workload.generate(firm, rng.next()),
    failures: failures.plan(rng.below(4), 4, none, rng.next()),
  }

  result = run(setup, Mode.all[rng.below(2)])
  expect audit.check(setup.workload, result) succeeds
}

// It needs every one of their leaders to last from its grant until its part is durable.
test "a lone job on up to 50 shards is done at up to 45% loss" (seed: Int, mode: Mode) {
  set_time_limit(120s)
  var rng = random.new(seed)
  shards: Size = if rng.chance(0.5) { 50 } else { rng.between(1, 50) }
  delays = [1us, 500us, 10ms, 1m]
  conditions = Conditions {
    hop: delays[rng.below(delays.size)],
    replication: delays[rng.below(delays.size)],
    loss: if rng.chance(0.5) { 45 } else { rng.between(0, 45) },
    repeats: [0, 0, 20, 100][rng.below(4)],
  }

  changes: Changes = Map.of_pairs(List.filled_by(shards, material => (Size(material), -1)))
  workload = Workload { stock: List.filled(shards, 100), jobs: [[Job { changes }]] }
  result = run(Setup { seed, shards, replicas: rng.between(1, 7), conditions, workload }, mode)
  expect audit.check(workload, result) succeeds
  expect result.has_counts(List.filled(shards, 99))
}

test "a crew's waits add up to its whole day, retries included" (seed: Int, mode: Mode) {
  workload = Workload { stock: [5, 5], jobs: [List.filled(4, Job { changes: take_from_both(2) })] }
  crash = Failure { after_jobs: 1, trigger: :grant, kind: :crash, ticks: 30 }
  conditions = Conditions { ..clear, loss: 10 }
  result =
    run(Setup { seed, shards: 2, replicas: 3, conditions, workload, failures: [crash] }, mode)
  waits = result.history.waits()
  expect waits.size == 4 and waits.sum(wait => wait.micros()) == result.duration.micros()
}

test "a held job starts the moment that word comes, which is when its wait begins" (
  seed: Int,
  mode: Mode,
) {
  conditions = Conditions { ..clear, loss: 30 }
  var setup = Setup { ..one_job_each(List.filled(3, take_from_both(2))), seed, conditions }
  setup.workload.jobs[1][0].after = [first_job(0)]
  setup.workload.jobs[2][0].after = [first_job(1), first_job(0)]
  result = run(setup, mode)
  History { starts, endings, .. } = result.history
  expect starts[txn(1)].time == endings[0].time and starts[txn(2)].time == endings[1].time
  expect result.history.waits().sum(wait => wait.micros()) == result.duration.micros()
  expect result.has_counts([94, 94])
}

test "skips spread at once, lock nothing and have no wait" {
  var setup = one_job_each(List.filled(50, take_from_both(2)), stock: 1)
  for crew in 1..50 { setup.workload.jobs[crew][0].after = [first_job(crew - 1)] }
  result = run(setup, each(Mode.all))
  expect result.history.endings.size == 50 and result.history.starts.keys() == [txn(0)]
  expect result.history.waits() == [result.duration]
}

test "jobs that are after others keep the rules whenever leaders fail" (seed: Int, mode: Mode) {
  set_time_limit(120s)
  var setup = stormy(seed, none), rng = random.stream(seed, 1)
  crews = setup.workload.jobs.size
  for edit jobs in setup.workload.jobs {
    for at in 1..jobs.size {
      for _ in 0..rng.below(3) {
        jobs[at].after.push_unique(JobId { crew: rng.below(crews), at: rng.below(at) })
      }
    }
  }

  result = run(setup, mode)
  expect audit.check(setup.workload, result) succeeds
}

test "a staged failure comes just after its moment, and lasts 30 ticks" {
  trigger: Trigger = each(:grant, :prepare, :vote, :commit)
  staged = Staged { job: first_job(1), material: 1, trigger, kind: each(Kind.all) }
  setup = Setup { ..one_job_each(List.filled(3, take_from_both(2))), staged: [staged] }
  leader = Node { shard: 1, peer: 0 }
  var moments = List<Duration>(), recoveries = List<Duration>()
  result = watch(setup, each(Mode.all), (time, sighting, _) => {
    is_moment = match sighting {
      :replica(node, :granted(id)) => (node, id, trigger) == (leader, txn(1), :grant)
      :replica(node, :prepared(part)) => (node, part.id, trigger) == (leader, txn(1), :prepare)
      :replica(node, :voted(id)) => (node, id, trigger) == (leader, txn(1), :vote)
      :replica(node, :committed(id)) => (node, id, trigger) == (leader, txn(1), :commit)
      else => false
    }

    if is_moment { moments.push(time) }
    if sighting is :recovery(_) { recoveries.push(time) }
  })

  expect result.history.strikes.map(strike => (strike.time, strike.node, strike.failure.kind))
    == [(moments[0], leader, staged.kind)]
  expect recoveries == [moments[0] + clear.tick() * 30]
  expect result.has_counts([94, 94])
}

test "a staged failure spares a leader that's still cut off, and waits for the next" {
  first = Staged { job: first_job(0), material: 0, trigger: :grant, kind: :cut_off }
  second = Staged { ..first, trigger: :prepare, kind: :crash }
  result =
    run(Setup { ..one_job_each([take_from_both(2)]), staged: [first, second] }, each(Mode.all))
  strikes = result.history.strikes
  expect strikes.map(strike => strike.failure.trigger) == [:grant, :prepare]
  expect strikes[0].node.peer == 0 and strikes[1].node.peer != 0
  expect result.has_counts([98, 98])
}

// A storm in which leaders are mostly cut off, and so come back believing that they lead. Some
// failure is nearly always waiting for them.
fn restless(seed: Int) -> Setup {
  var setup = stormy(seed, none), rng = random.stream(seed, 1)
  setup.failures = failures.plan(rng.below(30), setup.workload.job_count(), none, rng.next())
  for edit failure in setup.failures {
    if rng.chance(0.7) { failure.kind = :cut_off }
  }

  for crew, jobs in setup.workload.jobs {
    for at, job in jobs {
      if rng.chance(0.5) { continue }
      kind: Kind = if rng.chance(0.7) { :cut_off } else { :crash }
      material = job.changes.keys()[0]
      setup.staged.push(Staged { job: JobId { crew, at }, material, trigger: :grant, kind })
    }
  }

  setup
}

test "failures strike only a shard's newest leader, and wait for it" (seed: Int, mode: Mode) {
  set_time_limit(120s)
  setup = restless(seed)
  var leaders = List.filled(setup.shards, (Size(1), Size(0)))  // each shard's term and replica
  var failed = Set<Node>(), misplaced = List<Node>(), due = List<(Duration, Node)>()
  var waiting = Set.of(setup.staged.map(line => (line.job, shard_of(line.material, setup.shards))))
  result = watch(setup, mode, (time, sighting, history) => match sighting {
    :replica(node, :elected(term)) => if term > leaders[node.shard].0 {
      leaders[node.shard] = (term, node.peer)
    }
    :replica(node, :granted(id)) => if leaders[node.shard].1 == node.peer and not failed.has(node) {
      if waiting.swap_remove((history.starts[id].which.job, node.shard)) { due.push((time, node)) }
    }
    :strike(node, _) => {
      failed.add(node)
      if leaders[node.shard].1 != node.peer { misplaced.push(node) }
    }
    :recovery(node) => _ = failed.swap_remove(node)
    else => {}
  })

  expect misplaced == []
  struck = result.history.strikes.map(strike => (strike.time, strike.node))
  expect due.filter(moment => not struck.has(moment)) == []
}

// Has a replica do this, whatever its own state.
fn World.act_out(edit self, peer: Size, event: Event) {
  output = replica.Output { messages: [], replication: [], events: [event] }
  @step_replica(Node { shard: 0, peer }, _ => output)
}

test "a replaced leader uses up no failure, until it takes over again" {
  var setup = one_job_each([take_from_both(1)])
  if each(true, false) {
    setup.staged = [Staged { job: first_job(0), material: 0, trigger: :grant, kind: :cut_off }]
  } else {
    setup.failures = [Failure { after_jobs: 0, trigger: :grant, kind: :cut_off, ticks: 30 }]
  }

  var world = World(setup, :leaning)
  world.keep_busy(0)
  world.act_out(2, :elected(3))
  world.act_out(1, :elected(2))  // Its followers' word was late, so it's replaced already.
  for peer in 0..=1 { world.act_out(peer, :granted(txn(0))) }
  expect world.history.strikes == []

  leader: Size = each(0, 2)
  if leader == 0 { world.act_out(0, :elected(4)) }
  world.act_out(leader, :granted(txn(0)))
  expect world.history.strikes.map(strike => strike.node.peer) == [leader]
}

fn trace_of(setup: Setup, mode: Mode) -> List<Text> {
  var lines = List<Text>()
  _ = watch(setup, mode, (time, sighting, history) => {
    labels = Labels { workload: setup.workload, history }
    if timeline.line(time, sighting, labels) is some(line) { lines.push(line) }
  })

  lines
}

test "a trace shows each abort, with a true reason, before anyone acts on it" (
  seed: Int,
  mode: Mode,
) {
  set_time_limit(120s)
  var aborted_on = Map<Text, Set<Text>>(), leaned = Set<(Text, Text)>(), voted = Set<(Text, Text)>()
  var has_lost_leader = Set<Text>()
  for line in trace_of(restless(seed), mode) {
    words = line.words().map(word => word.trim_chars(ascii_set(",()")))
    match words[2..] {
      ["shard", shard, _, _, "takes", "over", ..] => has_lost_leader.add(shard)
      ["shard", shard, _, _, "votes", "yes", "for", id] => voted.add((shard, id))
      ["crew", _, "submits", id, ..] => for word in words[6..] { leaned.add((id, word)) }
      ["crew", _, "hears", "that", id, "aborted"] => expect aborted_on.has(id)
      ["shard", shard, _, _, "aborts", id, ..] => {
        match words[8..] {
          ["which", "leaned", "on", writer] =>
            expect leaned.has((id, writer)) and aborted_on.has(writer)
          ["as", "another", "shard", "did"] =>
            expect aborted_on.get(id) is some(shards) and shards.any(other => other != shard)
          ["whose", "lock", "was", "lost"] => {
            expect has_lost_leader.has(shard) or aborted_on.has(id)
            expect not voted.has((shard, id))
          }
          else => panic("an unknown reason: {line}")
        }

        aborted_on.get_or_insert(id, Set()).add(shard)
      }
      else => {}
    }
  }
}

fn Run.ending_of(self, job: JobId) -> Ending {
  @history.endings.first_where(ending => ending.job == job) else panic("every job has one")
}

test "a job that's given up as it gathers its locks holds nobody up" (seed: Int) {
  var setup = Setup { ..one_job_each(List.filled(3, take_from_both(2))), seed }
  setup.conditions.loss = each(0, 30)
  setup.conditions.repeats = 30

  // That may be time for crew 1's first grant, but not for both. Its releases may be lost.
  setup.workload.jobs[1][0].deadline = 999us
  setup.workload.jobs[2][0].after = [first_job(0)]
  result = run(setup, each(Mode.all))
  expect result.ending_of(first_job(1)) is Ending { answer: :given_up, time: 999us, .. }
  expect result.has_counts([96, 96])
}

test "an answer at the very moment of the deadline is in time" {
  var setup = one_job_each([take_from_both(2)], stock: 1)
  mode = each(Mode.all)
  wait = run(setup, mode).duration
  (deadline, answer) = each((wait, Answer.out_of_stock), (wait - 1us, Answer.given_up))
  setup.workload.jobs[0][0].deadline = deadline
  result = run(setup, mode)
  expect result.ending_of(first_job(0)).answer == answer and result.history.waits() == [deadline]
}

test "a deadline runs across all of a job's tries, but not while it's held" {
  var setup = one_job_each(List.filled(2, take_from_both(2)))
  setup.workload.jobs[1][0].after = [first_job(0)]
  setup.staged = [Staged { job: first_job(1), material: 0, trigger: :grant, kind: :cut_off }]
  mode = each(Mode.all)
  starts = run(setup, mode).history.starts
  (first, second) = (starts[txn(1)].time, starts[TxnId { crew: 1, serial: 2 }].time)
  expect 0s < first < second

  setup.workload.jobs[1][0].deadline = second - first + 1us
  result = run(setup, mode)
  expect result.history.starts.size == 3 and result.has_counts([98, 98])
  ending = result.ending_of(first_job(1))
  expect ending.answer == :given_up and ending.time == second + 1us
}

test "changes that were sent by the deadline make the job done, or else are undone first" {
  var setup = one_job_each([take_from_both(2)])
  setup.workload.jobs[0][0].deadline = 10ms
  (trigger, answer, count) =
    each((Trigger.vote, Answer.done, 98), (:commit, :done, 98), (:grant, :given_up, 100))
  setup.staged = [Staged { job: first_job(0), material: 0, trigger, kind: :cut_off }]
  result = run(setup, each(Mode.all))
  expect result.ending_of(first_job(0)).answer == answer and result.has_counts([count, count])
  expect result.history.starts.size == 1 and result.duration > 10ms
}

test "a deadline is kept even if no message arrives" {
  var setup = one_job_each([take_from_both(1)])
  setup.conditions.loss = 100
  setup.workload.jobs[0][0].deadline = 1s
  result = run(setup, :leaning)
  expect result.history.waits() == [1s] and result.has_counts([100, 100])
}

test "deadlines that are all just met change nothing in a run" (seed: Int, mode: Mode) {
  set_time_limit(120s)
  var setup = stormy(seed, none)
  history = run(setup, mode).history
  for at, wait in history.waits() {
    job = history.endings[at].job
    setup.workload.jobs[job.crew][job.at].deadline = wait
  }

  expect run(setup, mode).history == history
}

test "jobs with deadlines keep the rules whenever leaders fail" (seed: Int, mode: Mode) {
  set_time_limit(120s)
  var setup = stormy(seed, none), rng = random.stream(seed, 1)
  longest = setup.conditions.tick().micros() * [1, 3, 20][rng.below(3)]
  for edit jobs in setup.workload.jobs {
    for edit job in jobs {
      if rng.chance(0.7) { job.deadline = rng.between(1, longest) * 1us }
    }
  }

  // Nothing is submitted once its time is up, and a late job ends with the first outcome it hears.
  var started = Map<JobId, Duration>(), last_heard = Map<Size, Duration>(), overruns = 0
  result = watch(setup, mode, (time, sighting, _) => {
    :crew(event) = sighting else return
    match event {
      :began(_, which) => _ = started.get_or_insert(which.job, time)
      :heard(id, _) => last_heard[id.crew] = time
      :submitted(sent) => {
        if setup.is_late(JobId { crew: sent.id.crew, at: sent.job }, time, started) {
          overruns += 1
        }
      }
      :finished(job, _) => {
        if setup.is_late(job, time, started) and last_heard.get(job.crew) != time { overruns += 1 }
      }
    }
  })

  expect overruns == 0
  expect audit.check(setup.workload, result) succeeds
}

fn Setup.is_late(self, job: JobId, time: Duration, started: Map<JobId, Duration>) -> Bool {
  @workload.jobs[job.crew][job.at].deadline is some(deadline) and time - started[job] > deadline
}

// One crew gives up this many jobs before any shard has heard of them, and then has one more.
fn rush(job_count: Size) -> Setup {
  var setup = one_job_each([take_from_both(1)])
  hopeless = Job { changes: take_from_both(1), deadline: 1us }
  setup.workload.jobs[0] = List.filled(job_count, hopeless) + setup.workload.jobs[0]
  setup
}

test "a rush of jobs that are given up leaves no line for the next to wait in" {
  result = run(rush(1000), each(Mode.all))
  expect result.has_counts([99, 99]) and result.duration < 30ms
}

test "a run isn't stalled while it clears the locks of jobs whose giving up was lost" {
  set_time_limit(120s)
  conditions = Conditions { hop: 500us, replication: 1us, loss: 45 }
  result = run(Setup { ..rush(20_000), conditions, replicas: 1 }, :leaning)
  expect result.has_counts([99, 99]) and result.duration > conditions.tick() * stall_ticks
}
