import ./helpers { part, txn }

fn stocked() -> Ledger { Ledger(Map.of_pairs([(0, 10), (1, 20), (2, 30)])) }

fn Ledger.stack(edit self, crew: Size, changes: [(Material, Int)]) {
  next = part(self, crew, changes)
  @prepare(next)
}

test "a prepared change can be read at once, and counts when it commits" {
  var ledger = stocked()
  ledger.stack(1, [(0, -3)])
  expect ledger.reading(0) == Reading { material: 0, count: 7, writer: txn(1) }
  expect ledger.reading(1) == Reading { material: 1, count: 20 }
  expect ledger.count(0) == 10

  ledger.commit(txn(1))
  expect ledger.reading(0) == Reading { material: 0, count: 7 }
  expect ledger.count(0) == 7 and ledger.outcome(txn(1)) == :committed
}

test "a part is supported only once all that it read from has committed" {
  var ledger = stocked()
  ledger.stack(1, [(0, -3)])
  ledger.stack(2, [(1, 5)])
  last = part(ledger, 3, [(0, 1), (1, 1)])
  ledger.prepare(last)
  ledger.commit(txn(2))
  expect not ledger.is_supported(last)
  ledger.commit(txn(1))
  expect ledger.is_supported(last)
}

test "an abort spreads through other materials, and spares earlier and unrelated work" {
  var ledger = stocked()
  ledger.stack(1, [(0, -1)])
  ledger.stack(2, [(0, -2)])
  ledger.stack(3, [(2, -3)])
  ledger.stack(4, [(0, -4), (1, -4)])
  ledger.stack(5, [(1, -5)])

  expect ledger.abort(txn(2)).map(undone => undone.id.crew) == [2, 4, 5]
  expect ledger.pending.map(kept => kept.id.crew) == [1, 3]
  expect ledger.outcome(txn(5)) == :aborted
  expect ledger.reading(0) == Reading { material: 0, count: 9, writer: txn(1) }
  expect ledger.reading(1) == Reading { material: 1, count: 20 }
}

test "an abort of something that was never prepared is remembered" {
  var ledger = stocked()
  ledger.stack(1, [(0, -1)])
  expect ledger.abort(txn(9)).is_empty() and ledger.abort(txn(9)).is_empty()
  expect ledger.outcome(txn(9)) == :aborted and ledger.is_pending(txn(1))
}

test "a part stays current when its writer commits, but not when it's undone or overtaken" {
  var ledger = stocked()
  ledger.stack(1, [(0, -1)])
  reader = part(ledger, 2, [(0, -2)])
  expect ledger.is_current(reader)

  var undone = copy ledger
  undone.abort(txn(1))
  expect not undone.is_current(reader)

  ledger.commit(txn(1))
  expect ledger.is_current(reader)
  ledger.stack(3, [(0, 0)])  // The count is the same, but it has another writer.
  expect not ledger.is_current(reader)
}
