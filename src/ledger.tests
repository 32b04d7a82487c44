import ./helpers { part, txn }

fn stocked() -> Ledger { Ledger(Map.of_pairs([(0, 10), (1, 20), (2, 30)])) }

test "a prepared change can be read at once, and counts when it commits" {
  var ledger = stocked()
  ledger.prepare(part(1, [(0, -3)]))
  expect ledger.reading(0) == Reading { material: 0, count: 7, writer: txn(1) }
  expect ledger.reading(1) == Reading { material: 1, count: 20 }
  expect ledger.count(0) == 10

  ledger.commit(txn(1))
  expect ledger.reading(0) == Reading { material: 0, count: 7 }
  expect ledger.count(0) == 7 and ledger.outcome(txn(1)) == :committed
}

test "a part is supported only once all that it read from has committed" {
  var ledger = stocked()
  last = part(3, [(0, 1), (1, 1)], leans_on: [1, 2])
  for each in [part(1, [(0, -3)]), part(2, [(1, 5)]), last] { ledger.prepare(each) }
  ledger.commit(txn(2))
  expect not ledger.is_supported(last)
  ledger.commit(txn(1))
  expect ledger.is_supported(last)
}

test "an abort spreads through other materials, and spares earlier and unrelated work" {
  var ledger = stocked()
  ledger.prepare(part(1, [(0, -1)]))
  ledger.prepare(part(2, [(0, -2)], leans_on: [1]))
  ledger.prepare(part(3, [(2, -3)]))
  ledger.prepare(part(4, [(0, -4), (1, -4)], leans_on: [2]))
  ledger.prepare(part(5, [(1, -5)], leans_on: [4]))

  expect ledger.abort(txn(2)).map(undone => undone.id.crew) == [2, 4, 5]
  expect ledger.pending.map(kept => kept.id.crew) == [1, 3]
  expect ledger.outcome(txn(5)) == :aborted
  expect ledger.reading(0) == Reading { material: 0, count: 9, writer: txn(1) }
  expect ledger.reading(1) == Reading { material: 1, count: 20 }
}

test "an abort of something that was never prepared is remembered" {
  var ledger = stocked()
  ledger.prepare(part(1, [(0, -1)]))
  expect ledger.abort(txn(9)).is_empty() and ledger.abort(txn(9)).is_empty()
  expect ledger.outcome(txn(9)) == :aborted and ledger.is_pending(txn(1))
}
