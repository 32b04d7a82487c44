import ./crew { Submission }
import ./helpers { txn }
import ./protocol { Grant }
import ./transactions { Reading }

fn History.submit(edit self, crew: Size, leans_on: [Size] = []) {
  readings = leans_on.map(writer => Reading { material: writer, count: 0, writer: txn(writer) })
  grant = Grant { id: txn(crew), shard: 0, term: 1, readings }
  @note_submitted(Submission { id: txn(crew), job: 0, grants: [grant], changes: Map() })
}

fn History.chain_of(self, crew: Size) -> List<Size> {
  chain(self, @attempts[txn(crew)]).map(id => id.crew)
}

test "a chain takes the longest way back" {
  var history = History {}
  history.submit(1)
  history.submit(2, leans_on: [1])
  history.submit(3)
  history.submit(4, leans_on: [3, 1, 2])
  expect history.chain_of(3) == [3] and history.chain_of(4) == [1, 2, 4]
}

test "a chain leaves out what was answered before it was joined" {
  var history = History {}
  history.submit(1)
  history.submit(2, leans_on: [1])
  history.note_reply(txn(1), :committed)
  history.submit(3, leans_on: [2])
  expect history.chain_of(2) == [1, 2] and history.chain_of(3) == [2, 3]
}

test "each abort is counted once, under the failure that began it" {
  var history = History {}
  history.submit(1)
  history.submit(2, leans_on: [1])
  history.submit(3)
  history.submit(4, leans_on: [1, 2, 3])
  history.submit(5, leans_on: [4])
  history.note_reply(txn(1), :committed)
  for crew in 2..=5 { history.note_reply(txn(crew), :aborted) }
  expect cascades(history)
    == [Cascade { root: txn(2), dependents: [txn(4), txn(5)] }, Cascade { root: txn(3) }]
}
