import ./helpers { txn }
import ./locks { Lock }
import ./protocol { Grant }
import ./transactions { Changes, Outcome, Part, TxnId }

// A shard whose replication is delivered by hand.
type Group { replicas: List<Replica>, in_flight: List<Replication> = [], sent: List<Message> = [] }

fn Group.new(group_size: Size) -> Group {
  replicas = List.filled_by(group_size, peer => {
    seat = Seat { shard: 0, peer, group_size }
    Replica(seat, :leaning, patience: 4, Ledger(Map.of_pairs([(0, 10)])), random.new(peer))
  })

  Group { replicas }
}

fn Group.collect(edit self, output: Output) {
  @in_flight.extend(output.replication)
  @sent.extend(output.messages)
}

fn Group.submit(edit self, crew: Size, amount: Int) {
  output = @replicas[0].receive(:lock(Lock { id: txn(crew), materials: [0] }))
  [:to_crew(_, :granted(grant))] = output.messages else panic("the material is free")
  part = Part(txn(crew), [0], grant.readings, Map.of_pairs([(0, amount)]))
  @collect(output)
  @collect(@replicas[0].receive(:prepare(Frozen.of(part), 1)))
}

fn Group.deliver(edit self, among: [Peer]) {
  while not @in_flight.is_empty() {
    message = @in_flight.remove(0)
    if among.has(message.from) and among.has(message.to) {
      @collect(@replicas[message.to].receive_replication(message))
    }
  }
}

fn Group.run(edit self, among: [Peer]) {
  for _ in 0..50 {
    for peer in among {
      @collect(@replicas[peer].tick())
      @deliver(among)
    }
  }
}

fn Group.has_committed(self, crew: Size) -> Bool {
  @sent.has(:to_crew(crew, :decided(txn(crew), :committed)))
}

test "a chain commits once it's replicated, and reaches every replica" {
  var group = Group(3)
  group.submit(1, -3)
  group.submit(2, -4)
  expect not group.has_committed(1)
  group.run([0, 1, 2])
  expect group.has_committed(1) and group.has_committed(2)
  for replica in group.replicas {
    expect replica.ledger.count(0) == 3 and replica.is_at_rest_with(group.replicas[0])
  }
}

test "a lone replica commits in one step" {
  var group = Group(1)
  group.submit(1, -3)
  expect group.has_committed(1) and group.replicas[0].ledger.count(0) == 7
}

test "a new leader finishes a part that was replicated, and never sees one that wasn't" {
  var group = Group(3)
  group.submit(1, -3)
  batch = group.in_flight[0]
  _ = group.replicas[batch.to].receive_replication(batch)
  group.submit(2, -4)
  group.replicas[0].crash()

  group.run([1, 2])
  group.run([0, 1, 2])
  expect group.has_committed(1) and not group.has_committed(2)
  for replica in group.replicas { expect replica.ledger.count(0) == 7 }
}

// Any message about one of a few transactions. A prepare may use any grant so far, however old.
fn random_message(grants: [Grant], newest: Size, edit rng: random.Rng) -> ToShard {
  id = txn(newest + rng.below(4))
  match rng.below(12) {
    0 => :release(id)
    1 => :decided(id, Outcome.all[rng.below(2)])
    2..=4 => :yes(id, rng.below(2))
    5..=8 if not grants.is_empty() => {
      grant = grants[grants.size - 1 - rng.below(min(grants.size, 4))]
      amount = rng.between(-4, 4)
      changes: Changes = if grant.readings[0].count + amount < 0 {
        Map()
      } else {
        Map.of_pairs([(0, amount)])
      }

      :prepare(Frozen.of(Part(grant.id, [0, rng.below(2)], grant.readings, changes)), grant.term)
    }
    else => :lock(Lock { id, materials: [0] })
  }
}

// The leader's own ledger is proved, but not that its records add up to the same one elsewhere.
test "whatever a leader is sent, its replicas end with the outcomes that it told" (seed: Int) {
  var rng = random.new(seed), group = Group(3), grants = List<Grant>()
  for step in 0..300 {
    output = group.replicas[0].receive(random_message(grants, step / 10, edit rng))
    for message in output.messages {
      if message is :to_crew(_, :granted(grant)) { grants.push(grant) }
    }

    group.collect(output)
    if rng.below(8) == 0 { group.deliver([0, 1, 2]) }
  }

  group.run([0, 1, 2])
  var told = Map<TxnId, Outcome>()
  for message in group.sent {
    :to_crew(_, :decided(id, outcome)) = message else continue
    expect told.get_or_insert(id, outcome) == outcome
  }

  for replica in group.replicas {
    expect replica.ledger.reading(0) == group.replicas[0].ledger.reading(0)
    for crew in 0..35 {
      expect replica.ledger.outcome(txn(crew)) == told.get(txn(crew))
    }
  }
}
