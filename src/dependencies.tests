import random
import ./helpers { first_job, submission_of, txn }
import ./transactions { Reading }

fn History.submit(edit self, crew: Size, leans_on: [Size] = []) {
  readings = leans_on.map(writer => Reading { material: writer, count: 0, writer: txn(writer) })
  @note_submitted(submission_of(crew, readings, Map()))
}

fn History.chain_of(self, crew: Size) -> List<Size> {
  chain(self, @attempts[txn(crew)]).map(id => id.crew)
}

test "a chain takes the longest way back" {
  var history = History {}
  history.submit(1)
  history.submit(2, leans_on: [1])
  history.submit(3)
  history.submit(4, leans_on: [3, 1, 2])
  expect history.chain_of(3) == [3] and history.chain_of(4) == [1, 2, 4]
}

test "a chain leaves out what was answered before it was joined" {
  var history = History {}
  history.submit(1)
  history.submit(2, leans_on: [1])
  history.note_reply(txn(1), :committed)
  history.submit(3, leans_on: [2])
  expect history.chain_of(2) == [1, 2] and history.chain_of(3) == [2, 3]
}

// The length of the longest way back, by trying every way.
fn History.slow_length(self, id: TxnId, answered: Set<TxnId>) -> Int {
  open = @attempts[id].writers().filter(writer => not answered.has(writer))
  1 + (open.map(writer => @slow_length(writer, answered)).max() else 0)
}

test "a chain is a longest line of what was unanswered, whatever leans on what" (seed: Int) {
  var rng = random.new(seed), history = History {}, answered = Set<TxnId>(), lengths = List<Int>()
  var answered_before = List<Set<TxnId>>()
  for crew in 0..12 {
    history.submit(crew, leans_on: List.filled_by(min(crew, rng.below(4)), _ => rng.below(crew)))
    lengths.push(history.slow_length(txn(crew), answered))
    answered_before.push(answered)
    if rng.chance(0.4) {
      id = txn(rng.below(crew + 1))
      history.note_reply(id, :aborted)
      answered.add(id)
    }
  }

  for crew in 0..12 {
    line = chain(history, history.attempts[txn(crew)])
    expect line.size == lengths[crew] and line.last() == txn(crew)
    expect not line.any(id => answered_before[crew].has(id))
    for at in 1..line.size {
      expect history.attempts[line[at]].writers().has(line[at - 1])
    }
  }
}

// This is far past a test's time limit, unless each transaction is visited only a few times.
test "a long chain is found quickly, however many shortcuts it has" (seed: Int) {
  var rng = random.new(seed), history = History {}
  length = 40_000
  reach = rng.between(2, 20)
  history.submit(0)
  for crew in 1..length {
    var writers = List.filled_by(2, _ => Size(crew - rng.between(1, min(crew, reach))))
    writers.insert(rng.below(3), crew - 1)
    history.submit(crew, leans_on: writers)
  }

  expect history.chain_of(length - 1) == List.filled_by(length, crew => Size(crew))
}

test "each abort is counted once, under the failure that began it" {
  var history = History {}
  history.submit(1)
  history.submit(2, leans_on: [1])
  history.submit(3)
  history.submit(4, leans_on: [1, 2, 3])
  history.submit(5, leans_on: [4])
  history.note_reply(txn(1), :committed)
  for crew in 2..=5 { history.note_reply(txn(crew), :aborted) }
  expect cascades(history)
    == [Cascade { root: txn(2), dependents: [txn(4), txn(5)] }, Cascade { root: txn(3) }]
}

test "an abort that comes after its job was given up isn't put down to a failure" {
  var history = History {}
  history.submit(1)
  history.submit(2)
  history.submit(3, leans_on: [1])
  history.note_reply(txn(1), :aborted)
  for crew in 1..=3 { history.note_finished(first_job(crew), :given_up, 1ms) }
  for crew in 1..=3 { history.note_reply(txn(crew), :aborted) }
  expect cascades(history) == [Cascade { root: txn(1), dependents: [txn(3)] }]
}
