import ./helpers { part, txn }
import ./transactions { Material, Reading }

const term: Term = 2

fn stocked() -> Ledger { Ledger(Map.of_pairs([(0, 10), (1, 20)])) }

fn Leader.hear(edit self, message: ToShard) -> ignorable Effects {
  var out = Effects {}
  @receive(message, edit out)
  out
}

fn Leader.replicate(edit self, record: Record) -> ignorable Effects {
  var out = Effects {}
  @note_durable(record, edit out)
  out
}

// Locks and prepares a part, and returns its record, which isn't durable yet.
fn Leader.run(
  edit self,
  crew: Size,
  changes: [(Material, Int)],
  shards: [Shard] = [0],
) -> ignorable Record {
  @hear(:lock(Lock { id: txn(crew), materials: changes.map(change => change.0) }))
  next = Frozen.of(part(@ledger, crew, changes, shards))
  @hear(:prepare(next, term)).records[0]
}

fn reply(crew: Size, outcome: Outcome) -> Message { :to_crew(crew, :decided(txn(crew), outcome)) }

fn grant(crew: Size, reading: Reading) -> Message {
  :to_crew(crew, :granted(Grant { id: txn(crew), shard: 0, term, readings: [reading] }))
}

test "a leaning leader shows a result that's still being replicated" {
  var leader = Leader(0, term, :leaning, stocked())
  leader.run(1, [(0, -3)])
  expect leader.hear(:lock(Lock { id: txn(2), materials: [0] })).messages
    == [grant(2, Reading { material: 0, count: 7, writer: txn(1) })]
}

test "a waiting leader hides it until it commits" {
  var leader = Leader(0, term, :waiting, stocked())
  first = leader.run(1, [(0, -3)])
  expect leader.hear(:lock(Lock { id: txn(2), materials: [0] })).messages == []
  expect leader.replicate(first).messages
    == [reply(1, :committed), grant(2, Reading { material: 0, count: 7 })]
}

test "a durable transaction's reply waits for the one that it leans on" {
  var leader = Leader(0, term, :leaning, stocked())
  first = leader.run(1, [(0, -3)], shards: [0, 1])
  second = leader.run(2, [(0, -4)])
  expect leader.replicate(first).messages == [:to_shard(1, :yes(txn(1), 0))]
  expect leader.replicate(second).messages == []
  expect leader.hear(:yes(txn(1), 1)).messages == [reply(1, :committed), reply(2, :committed)]
  expect leader.is_idle() and leader.ledger.count(0) == 3
}

test "an abort on another shard spreads to the dependents' shards, and spares the rest" {
  var leader = Leader(0, term, :leaning, stocked())
  leader.run(1, [(0, -3)], shards: [0, 1])
  leader.run(2, [(0, -4)], shards: [0, 2])
  unrelated = leader.run(3, [(1, -5)])
  expect leader.hear(:decided(txn(1), :aborted)).messages
    == [reply(1, :aborted), :to_shard(2, :decided(txn(2), :aborted)), reply(2, :aborted)]
  expect leader.replicate(unrelated).messages == [reply(3, :committed)]
}

test "a transaction whose reading was undone while it held the lock is aborted at once" {
  var leader = Leader(0, term, :leaning, stocked())
  leader.run(1, [(0, -3)], shards: [0, 1])
  leader.hear(:lock(Lock { id: txn(2), materials: [0] }))
  doomed = Frozen.of(part(leader.ledger, 2, [(0, -4)]))
  leader.hear(:decided(txn(1), :aborted))
  expect leader.hear(:prepare(doomed, term)).messages == [reply(2, :aborted)]
  expect leader.is_idle()
}

test "an earlier leader's grant is refused, but nobody is told until that's durable" {
  var leader = Leader(0, term, :leaning, stocked())
  stale: ToShard = :prepare(Frozen.of(part(stocked(), 1, [(0, -3)], shards: [0, 1])), term - 1)
  leader.hear(:lock(Lock { id: txn(1), materials: [0] }))  // a late copy of the request
  expect leader.hear(stale) == Effects { records: [:refuse(txn(1))] }
  expect leader.hear(stale) == Effects {} and leader.hear(:yes(txn(1), 1)) == Effects {}
  expect leader.replicate(:refuse(txn(1))).messages
    == [:to_shard(1, :decided(txn(1), :aborted)), reply(1, :aborted)]
}

test "a vote for an unknown transaction gets it refused, unless it still holds its lock" {
  var leader = Leader(0, term, :leaning, stocked())
  leader.hear(:lock(Lock { id: txn(1), materials: [0] }))
  expect leader.hear(:yes(txn(1), 1)).records == []
  expect leader.hear(:yes(txn(2), 1)).records == [:refuse(txn(2))]
}

test "a new leader votes again for what it inherited, and answers repeats once it knows" {
  var ledger = stocked(), out = Effects {}
  inherited = Frozen.of(part(stocked(), 1, [(0, -3)], shards: [0, 1, 2]))
  ledger.prepare(inherited)
  var leader = Leader(0, term, :leaning, ledger)
  leader.tick(edit out)
  expect out.messages.has(:to_shard(1, :yes(txn(1), 0)))
  expect leader.hear(:decided(txn(1), :committed)).messages == [reply(1, :committed)]
  expect leader.hear(:prepare(inherited, term - 1)).messages == [reply(1, :committed)]
  expect leader.hear(:yes(txn(1), 2)).messages == [:to_shard(2, :decided(txn(1), :committed))]
}

test "a replaced leader keeps out of what its successor granted" {
  var leader = Leader(0, term, :leaning, stocked())
  leader.hear(:decided(txn(1), :aborted))
  readings: List<Reading> = [Reading { material: 0, count: 7, writer: txn(1) }]
  doomed = Frozen.of(Part(txn(2), [0], readings, Map.of_pairs([(0, -4)])))
  expect leader.hear(:prepare(doomed, term + 1)) == Effects {}
}

test "what an earlier leader granted is refused in the usual way, even if it leaned on an abort" {
  var leader = Leader(0, term, :leaning, stocked())
  leader.hear(:decided(txn(1), :aborted))
  readings: List<Reading> = [Reading { material: 0, count: 7, writer: txn(1) }]
  doomed = Frozen.of(Part(txn(2), [0], readings, Map.of_pairs([(0, -4)])))
  expect leader.hear(:prepare(doomed, term - 1)) == Effects { records: [:refuse(txn(2))] }
  expect leader.replicate(:refuse(txn(2))).messages == [reply(2, :aborted)]
}

test "late copies of a lock and a prepare don't put a stale part on top of newer work" {
  var leader = Leader(0, term, :leaning, stocked())
  request: ToShard = :lock(Lock { id: txn(1), materials: [0] })
  leader.hear(request)
  stale = Frozen.of(part(leader.ledger, 1, [(0, -10)], shards: [0, 1]))
  leader.hear(:release(txn(1)))  // It has aborted on the other shard.
  leader.run(2, [(0, -10)])

  leader.hear(request)
  expect leader.hear(:prepare(stale, term)) == Effects { records: [:refuse(txn(1))] }
  expect leader.ledger.reading(0) == Reading { material: 0, count: 0, writer: txn(2) }
}

test "a refused or finished transaction keeps nobody waiting for a lock" {
  var leader = Leader(0, term, :leaning, stocked())
  request: ToShard = :lock(Lock { id: txn(1), materials: [0] })
  leader.hear(request)
  leader.hear(:lock(Lock { id: txn(2), materials: [0] }))
  stale = Frozen.of(part(stocked(), 1, [(0, -3)]))
  expect leader.hear(:prepare(stale, term - 1)).messages
    == [grant(2, Reading { material: 0, count: 10 })]

  leader.hear(:release(txn(2)))
  leader.replicate(:refuse(txn(1)))
  expect leader.hear(request) == Effects {} and leader.is_idle()
}

test "no vote in its name stands in for a leader's own" {
  var leader = Leader(0, term, :leaning, stocked())
  record = leader.run(1, [(0, -3)], shards: [0, 1])
  for voter in 0..=1 { expect leader.hear(:yes(txn(1), voter)) == Effects {} }
  expect leader.replicate(record).messages == [:to_shard(1, :yes(txn(1), 0)), reply(1, :committed)]
}

test "a transaction that's given up keeps nobody waiting, even if its request comes afterward" {
  var leader = Leader(0, term, :leaning, stocked())
  request: ToShard = :lock(Lock { id: txn(1), materials: [0] })
  if each(true, false) { leader.hear(request) }
  leader.hear(:give_up(txn(1)))
  expect leader.hear(request) == Effects {} and leader.is_idle()
  expect leader.hear(:lock(Lock { id: txn(2), materials: [0] })).messages
    == [grant(2, Reading { material: 0, count: 10 })]
}
