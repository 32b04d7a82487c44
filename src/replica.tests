import ./helpers { txn }
import ./locks { Lock }
import ./transactions { Part }

// A shard whose replication is delivered by hand.
type Group { replicas: List<Replica>, in_flight: List<Replication> = [], sent: List<Message> = [] }

fn Group.new(group_size: Size) -> Group {
  replicas = List.filled_by(group_size, peer => {
    seat = Seat { shard: 0, peer, group_size }
    Replica(seat, :leaning, Ledger(Map.of_pairs([(0, 10)])), random.new(peer))
  })

  Group { replicas }
}

fn Group.collect(edit self, output: Output) {
  @in_flight.extend(output.replication)
  @sent.extend(output.messages)
}

fn Group.submit(edit self, crew: Size, amount: Int) {
  output = @replicas[0].receive(:lock(Lock { id: txn(crew), materials: [0] }))
  [:to_crew(_, :granted(grant))] = output.messages else panic("the material is free")
  part = Part(txn(crew), [0], grant.readings, Map.of_pairs([(0, amount)]))
  @collect(output)
  @collect(@replicas[0].receive(:prepare(Frozen.of(part), 1)))
}

fn Group.deliver(edit self, among: [Peer]) {
  while not @in_flight.is_empty() {
    message = @in_flight.remove(0)
    if among.has(message.from) and among.has(message.to) {
      @collect(@replicas[message.to].receive_replication(message))
    }
  }
}

fn Group.run(edit self, among: [Peer]) {
  for _ in 0..50 {
    for peer in among {
      @collect(@replicas[peer].tick())
      @deliver(among)
    }
  }
}

fn Group.has_committed(self, crew: Size) -> Bool {
  @sent.has(:to_crew(crew, :decided(txn(crew), :committed)))
}

test "a chain commits once it's replicated, and reaches every replica" {
  var group = Group(3)
  group.submit(1, -3)
  group.submit(2, -4)
  expect not group.has_committed(1)
  group.run([0, 1, 2])
  expect group.has_committed(1) and group.has_committed(2)
  for replica in group.replicas {
    expect replica.ledger.count(0) == 3 and replica.is_at_rest_with(group.replicas[0])
  }
}

test "a lone replica commits in one step" {
  var group = Group(1)
  group.submit(1, -3)
  expect group.has_committed(1) and group.replicas[0].ledger.count(0) == 7
}

test "a new leader finishes a part that was replicated, and never sees one that wasn't" {
  var group = Group(3)
  group.submit(1, -3)
  batch = group.in_flight[0]
  _ = group.replicas[batch.to].receive_replication(batch)
  group.submit(2, -4)
  group.replicas[0].crash()

  group.run([1, 2])
  group.run([0, 1, 2])
  expect group.has_committed(1) and not group.has_committed(2)
  for replica in group.replicas { expect replica.ledger.count(0) == 7 }
}
