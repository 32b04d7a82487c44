// Runs the crews and the replicas on a simulated network, until every job has its final answer.
import random
import ./crew { Crew }
import ./failures { Drawn, Failure, Schedule, Staged }
import ./history { History, Node, Sighting, Strike }
import ./jobs { Answer, JobId }
import ./leader { Mode }
import ./ledger { Ledger }
import ./network { Conditions, Network }
import ./outages { Outages }
import ./protocol { Event, Message }
import ./replica { Replica, Replication, Seat }
import ./stalls { Stalled, Watchdog }
import ./transactions { Material, Shard, TxnId, shard_of }
import ./workload { Workload }

pub data Setup {
  seed: Int,
  shards: Size,
  replicas: Size,
  conditions: Conditions,
  workload: Workload,
  drawn: List<Drawn> = [],
  staged: List<Staged> = [],
} where shards > 0 and replicas > 0

pub data Run {
  mode: Mode,
  history: History,
  duration: Duration,           // until the last job had its final answer
  ledgers: List<List<Ledger>>,  // by shard, and then by replica
}

pub fn Run.final_count(self, material: Material) -> Int {
  @ledgers[shard_of(material, @ledgers.size)][0].count(material)
}

type Happening =
  | message(Message, from: Node?)  // A crew isn't a Node.
  | replication(Shard, Replication)
  | word(to: Size, JobId, Answer)  // It passes between crews at once, and is never lost.
  | deadline(JobId)
  | crew_tick(Size)
  | replica_tick(Node)
  | recovery(Node)

// Carries messages and timers between the nodes, and records what they do.
type World {
  tick: Duration,
  network: Network<Happening>,
  crews: List<Crew>,
  followers: Map<JobId, Set<Size>>,  // the crews that have a job after each one
  resting: Set<Size> = Set(),  // the crews whose ticks have stopped, since they have no job in hand
  shards: List<List<Replica>>,
  outages: Outages,
  history: History = History {},
  sightings: List<Sighting> = [],  // from the current step
}

// Makes a whole run, and passes on each sighting with its time and the history so far.
pub fn watch(setup: Setup, mode: Mode, show: fn(Duration, Sighting, History)) -> Run {
  var world = World(setup, mode)
  var watchdog = Watchdog(world.tick)
  job_count = setup.workload.job_count()
  while world.history.jobs_finished() < job_count or not world.is_at_rest() {
    jobs_finished = world.history.jobs_finished()
    if watchdog.is_stalled(world.network.now) { fail Stalled { jobs_finished } }

    // Lost heartbeats set off elections, so many shards might never be at rest all at once.
    if jobs_finished == job_count { world.network.stop_losing() }

    world.step()
    for sighting in world.sightings {
      watchdog.observe(world.network.now, sighting, world.history)
      show(world.network.now, sighting, world.history)
    }

    world.sightings.clear()
  }

  ledgers = world.shards.map(replicas => replicas.map(replica => replica.ledger))
  duration = world.history.last_answer_at()
  Run { mode, history: take world.history, duration, ledgers }
}

fn World.new(setup: Setup, mode: Mode) -> World {
  var seeds = random.new(setup.seed)
  var network = Network<Happening>.new(setup.conditions, random.new(seeds.next()))
  tick = setup.conditions.tick()
  patience = setup.conditions.patience()

  var crews = List<Crew>()
  for number, jobs in setup.workload.jobs {
    crews.push(Crew(number, setup.shards, jobs))
    network.schedule(0s, :crew_tick(number))
  }

  var shards = List<List<Replica>>()
  for shard in 0..setup.shards {
    ledger = Ledger(starting_counts(setup, shard))
    shards.push([])
    for peer in 0..setup.replicas {
      seat = Seat { shard, peer, group_size: setup.replicas }
      shards[shard].push(Replica(seat, mode, patience, ledger, random.new(seeds.next())))
      phase = network.up_to(tick)
      network.schedule(phase, :replica_tick(Node { shard, peer }))
    }
  }

  World {
    tick,
    network,
    crews,
    followers: followers_in(setup.workload),
    shards,
    outages: Outages(Schedule(setup.staged, setup.drawn, setup.shards), setup.shards),
  }
}

fn followers_in(workload: Workload) -> Map<JobId, Set<Size>> {
  var followers = Map<JobId, Set<Size>>()
  for number, jobs in workload.jobs {
    for job in jobs {
      for earlier in job.after { followers.get_or_insert(earlier, Set()).add(number) }
    }
  }

  followers
}

fn starting_counts(setup: Setup, shard: Shard) -> Map<Material, Int> {
  var counts = Map<Material, Int>()
  for material, count in setup.workload.stock {
    if shard_of(material, setup.shards) == shard { counts[material] = count }
  }

  counts
}

// Whether every shard has a leader with nothing to do, and every replica has caught up with it.
fn World.is_at_rest(self) -> Bool {
  @shards.all(replicas => {
    leader = replicas.first_where(replica => replica.is_leader()) else return false
    replicas.all(replica => replica.is_at_rest_with(leader))
  })
}

fn World.step(edit self) {
  match @network.next() else panic("every replica always has a tick due") {
    :message(:to_crew(number, message), _) => {
      @handle_crew_output(@crews[number].receive(message))
      @keep_busy(number)
    }
    :message(:to_shard(shard, message), _) => for peer in 0..@shards[shard].size {
      @step_replica(Node { shard, peer }, replica => replica.receive(message))
    }
    :replication(shard, message) => {
      node = Node { shard, peer: message.to }
      from = Node { shard, peer: message.from }
      if @outages.is_cut_off(node) or @outages.is_cut_off(from) { return }
      @step_replica(node, replica => replica.receive_replication(message))
    }
    :word(number, job, answer) => {
      @crews[number].take_word(job, answer)
      @keep_busy(number)
    }
    :deadline(job) => {
      @handle_crew_output(@crews[job.crew].pass_deadline(job))
      @keep_busy(job.crew)
    }
    :crew_tick(number) => {
      @keep_busy(number)  // The first tick starts the first job.
      @handle_crew_output(@crews[number].tick())
      if @crews[number].is_working() {
        @network.schedule(@tick, :crew_tick(number))
      } else {
        @resting.add(number)
      }
    }
    :replica_tick(node) => {
      @step_replica(node, replica => replica.tick())
      @network.schedule(@tick, :replica_tick(node))
    }
    :recovery(node) => {
      @outages.end(node)
      @sightings.push(:recovery(node))
    }
  }
}

// Has the crew go on through its jobs, until it's at work, is held or has finished them all.
fn World.keep_busy(edit self, number: Size) {
  while @crews[number].take_up_job() is some(output) { @handle_crew_output(output) }
  if @crews[number].is_working() and @resting.swap_remove(number) {
    @network.schedule(@tick, :crew_tick(number))
  }
}

fn World.handle_crew_output(edit self, take output: crew.Output) {
  for message in take output.messages { @network.send(:hop, :message(message, none)) }
  for event in take output.events { @observe_crew(event) }
}

fn World.observe_crew(edit self, take event: crew.Event) {
  @sightings.push(:crew(event))
  match take event {
    :began(id, which) => {
      @history.note_began(id, which, @network.now)
      if which.number == 1 and @crews[id.crew].deadline_of(which.job) is some(limit) {
        @network.schedule_last(limit, :deadline(which.job))
      }
    }
    :submitted(submission) => @history.note_submitted(submission)
    :heard(_, _) => {}
    :finished(job, answer) => {
      @history.note_finished(job, answer, @network.now)
      followers = @followers.get(job) else return
      for number in followers { @network.schedule(0s, :word(number, job, answer)) }
    }
  }
}

fn World.step_replica(edit self, node: Node, act: fn(edit Replica) -> replica.Output) {
  if @outages.is_crashed(node) { return }

  output = act(edit @shards[node.shard][node.peer])
  for event in output.events { @observe(node, event) }
  for message in take output.messages {
    if message is :to_crew(_, :decided(id, outcome)) { @history.note_reply(id, outcome) }
    @network.send(:hop, :message(message, node))
  }

  for message in take output.replication {
    @network.send(:replication, :replication(node.shard, message))
  }

  if @outages.follow_step(node, output.events, @history) is some(failure) { @strike(node, failure) }
}

fn World.strike(edit self, node: Node, failure: Failure) {
  @history.strikes.push(Strike { time: @network.now, node, failure })
  @sightings.push(:strike(node, failure))
  @outages.begin(node, failure.kind)
  @network.schedule(@tick * failure.ticks, :recovery(node))
  if failure.kind == :crash {
    @shards[node.shard][node.peer].crash()
    @network.lose_some(happening => sender(happening) == node)
  }
}

fn sender(happening: Happening) -> Node? {
  match happening {
    :message(_, from) => from
    :replication(shard, message) => Node { shard, peer: message.from }
    :word(_, _, _) | :deadline(_) | :crew_tick(_) | :replica_tick(_) | :recovery(_) => none
  }
}

fn World.observe(edit self, node: Node, event: Event) {
  @sightings.push(:replica(node, event))
  if event is :stored(id, position) and @is_on_most_disks(node.shard, id, position) {
    @history.note_stored(id, node.shard)
  }

  if event is :elected(term) { @history.note_elected(node.shard, term) }
}

// A replica may be wrong about what's durable, so its word alone won't do for the audit.
fn World.is_on_most_disks(self, shard: Shard, id: TxnId, position: Size) -> Bool {
  replicas = @shards[shard]
  2 * replicas.count(replica => replica.has_logged(id, position)) > replicas.size
}
