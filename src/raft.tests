// A group whose messages are delivered by hand.
type Group { nodes: List<Raft<Int>>, in_flight: List<Message<Int>> = [] }

fn Group.new(size: Size, seed: Int = 1) -> Group {
  Group {
    nodes: List.filled_by(
      size,
      me => Raft<Int>.new(me, size, patience: 4, random.stream(seed, me)),
    ),
  }
}

fn Group.collect(edit self) {
  for edit node in @nodes { @in_flight.append(node.take_messages()) }
}

// Delivers messages among these nodes until there are no more. The others are lost.
fn Group.exchange(edit self, among: [Peer]) {
  @collect()
  while not @in_flight.is_empty() {
    message = @in_flight.remove(0)
    if among.has(message.from) and among.has(message.to) { @nodes[message.to].receive(message) }
    @collect()
  }
}

fn Group.run(edit self, among: [Peer], ticks: Int = 100) {
  for _ in 0..ticks {
    for peer in among {
      @nodes[peer].tick()
      @exchange(among)
    }
  }
}

fn Raft.durable_records<R: Copy>(self) -> List<R> {
  @log[..@durable].filter_map(entry => entry.record)
}

test "a record is durable once a majority has it" {
  var group = Group(5)
  group.nodes[0].propose(7)
  group.run([0, 1], ticks: 2)
  expect group.nodes[0].durable_records() == []
  group.run([0, 1, 2], ticks: 2)
  expect group.nodes[0].durable_records() == [7] and group.nodes[2].durable_records() == [7]
}

test "a lone replica needs nobody, and leads again after a restart" {
  var group = Group(1)
  group.nodes[0].propose(7)
  expect group.nodes[0].durable_records() == [7]
  group.nodes[0].restart()
  expect not group.nodes[0].is_serving()
  group.run([0])
  expect group.nodes[0].is_serving() and group.nodes[0].durable_records() == [7]
}

test "a new leader keeps what was durable, and overwrites what the old one kept to itself" {
  var group = Group(3)
  group.nodes[0].propose(7)
  group.exchange([0, 1])
  group.nodes[0].propose(8)
  group.run([1, 2])
  expect group.nodes[1].is_serving()
  group.nodes[1].propose(9)
  group.run([0, 1, 2])
  for node in group.nodes { expect node.durable_records() == [7, 9] }
  expect not group.nodes[0].is_serving()
}

// Replica 1 of three, which has two entries from term 1 that may not last.
fn follower() -> Raft<Int> {
  var node = Raft<Int>.new(1, 3, patience: 4, random.new(1))
  entries: List<Entry<Int>> = [Entry { term: 1, record: 7 }, Entry { term: 1, record: 8 }]
  _ = node.answer(0, 1, :append(Batch { start: 0, previous_term: 0, entries, durable: 0 }))
  node
}

fn Raft.answer<R: Copy + Owned>(
  edit self,
  from: Peer,
  term: Term,
  take body: Body<R>,
) -> List<Body<R>> {
  @receive(Message { from, to: @me, term, body })
  @take_messages().map(message => message.body)
}

test "a follower vouches only for the entries that its leader has matched" {
  var node = follower()
  heartbeat = Batch<Int> { start: 1, previous_term: 1, entries: [], durable: 2 }
  expect node.answer(2, 2, :append(heartbeat)) == [:stored(1)]
  expect node.durable_records() == [7]
}

test "a vote goes to one candidate in a term, and not to one that's behind" {
  var node = follower()
  expect node.answer(0, 2, :ask_for_vote(1, 1)) == []
  expect node.answer(0, 2, :ask_for_vote(0, 9)) == []
  expect node.answer(2, 2, :ask_for_vote(1, 2)) == [:vote]
  node.restart()
  expect node.answer(0, 2, :ask_for_vote(1, 2)) == []

  node.stand_for_election()
  _ = node.take_messages()
  expect node.answer(0, 3, :ask_for_vote(1, 2)) == []
}

test "whatever is lost, repeated or restarted, durable records never change" (seed: Int) {
  var rng = random.new(seed)
  size = rng.between(2, 5)
  var group = Group(size, seed), agreed = List<Int>(), leaders = Map<Term, Peer>()
  for step in 0..1500 {
    peer = rng.below(size)
    match rng.below(40) {
      0 => group.nodes[peer].restart()
      1..=12 => group.nodes[peer].tick()
      13..=15 => if group.nodes[peer].is_serving() { group.nodes[peer].propose(step) }
      else => if not group.in_flight.is_empty() {
        at = rng.below(group.in_flight.size)
        message = if rng.chance(0.1) { group.in_flight[at] } else { group.in_flight.remove(at) }
        if rng.chance(0.8) { group.nodes[message.to].receive(message) }
      }
    }

    group.collect()
    for me, node in group.nodes {
      records = node.durable_records()
      if records.size > agreed.size { agreed.extend(records[agreed.size..]) }
      expect records[..] == agreed[..records.size]
      if node.is_serving() { expect leaders.get_or_insert(node.term, me) == me }
    }
  }

  group.run(List.filled_by(size, peer => Size(peer)))
  expect group.nodes.count(node => node.is_serving()) == 1
  for node in group.nodes {
    expect node.log == group.nodes[0].log and node.durable == node.log.size
    expect node.durable_records()[..agreed.size] == agreed[..]
  }
}

test "a group of any size replaces its leader while most messages arrive" (seed: Int) {
  var rng = random.new(seed)
  size = rng.between(1, 60)
  var group = Group(size, seed), ticks = 0
  group.nodes[0].restart()
  while not group.nodes.any(node => node.is_serving()) {
    ticks += 1
    expect ticks < 1000
    for edit node in group.nodes { node.tick() }
    for _ in 0..2 {
      group.collect()
      for message in take replace(edit group.in_flight, []) {
        if rng.chance(0.55) { group.nodes[message.to].receive(message) }
      }
    }
  }
}
