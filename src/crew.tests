import ./helpers { first_job, txn }
import ./transactions { Reading }

// Crew 1, whose one job takes 4 of material 3 on shard 1, and adds 2 of material 0 on shard 0.
fn idle_fitter() -> Crew {
  Crew(1, 2, [Job { changes: Map.of_pairs([(3, -4), (0, 2)]) }])
}

// The same, once it has started that job.
fn fitter() -> Crew {
  var crew = idle_fitter()
  _ = crew.take_up_job()
  crew
}

fn lock(shard: Shard, material: Material, serial: Size = 1) -> Message {
  :to_shard(shard, :lock(Lock { id: TxnId { crew: 1, serial }, materials: [material] }))
}

fn granted(shard: Shard, reading: Reading) -> ToCrew {
  :granted(Grant { id: txn(1), shard, term: 5 + shard, readings: [reading] })
}

fn prepare(shard: Shard, reading: Reading, changes: [(Material, Int)]) -> Message {
  part = Part(txn(1), [0, 1], [reading], Map.of_pairs(changes))
  :to_shard(shard, :prepare(Frozen.of(part), 5 + shard))
}

const none_left = Reading { material: 0, count: 0 }

// Crew 7 has left this much of material 3.
fn leaning(count: Int) -> Reading { Reading { material: 3, count, writer: txn(7) } }

// Grants both locks.
fn Crew.read_count(edit self, count: Int) -> ignorable List<Message> {
  _ = @receive(granted(0, none_left))
  @receive(granted(1, leaning(count))).messages
}

test "a crew locks its shards in order, and ignores a repeated grant" {
  var crew = idle_fitter()
  expect crew.take_up_job() == Output {
    messages: [lock(0, 0)],
    events: [:began(txn(1), Try { job: first_job(1), number: 1 })],
  }

  expect crew.take_up_job() is none
  first = granted(0, Reading { material: 0, count: 0 })
  expect crew.receive(first).messages == [lock(1, 3)]
  expect crew.receive(first).messages == []
}

test "each part inherits the writers that were read on its shard" {
  var crew = fitter()
  expect crew.read_count(4) == [prepare(0, none_left, [(0, 2)]), prepare(1, leaning(4), [(3, -4)])]
}

test "with too little stock it changes nothing, but still leans on what it read" {
  var crew = fitter()
  expect crew.read_count(3) == [prepare(0, none_left, []), prepare(1, leaning(3), [])]
}

test "an unanswered request is repeated after a whole tick" {
  var crew = fitter()
  sent = crew.read_count(4)
  expect crew.tick().messages == []
  expect crew.tick().messages == sent
}

test "an aborted job starts again, and the old transaction's messages don't disturb it" {
  var crew = fitter()
  crew.read_count(4)
  retry: Event = :began(TxnId { crew: 1, serial: 2 }, Try { job: first_job(1), number: 2 })
  expect crew.receive(:decided(txn(1), :aborted))
    == Output { messages: [lock(0, 0, serial: 2)], events: [:heard(txn(1), :aborted), retry] }
  expect crew.receive(:decided(txn(1), :aborted)) == Output {}
  expect crew.receive(granted(0, Reading { material: 0, count: 0 })).messages
    == [:to_shard(0, :release(txn(1)))]
}

test "a committed job is answered once, as done or as out of stock" {
  var crew = fitter()
  (count, answer) = each((4, Answer.done), (3, Answer.out_of_stock))
  crew.read_count(count)
  expect crew.receive(:decided(txn(1), :committed))
    == Output { events: [:heard(txn(1), :committed), :finished(first_job(1), answer)] }
  expect crew.receive(:decided(txn(1), :committed)) == Output {}
  expect not crew.is_working() and crew.take_up_job() is none
}

test "a crew that hasn't started its job sends nothing, whatever it's told" {
  var crew = idle_fitter()
  expect crew.receive(granted(0, none_left)) == Output {}
  expect crew.receive(:decided(txn(1), each(Outcome.all))) == Output {}
  expect crew.tick() == Output {}
}

test "a grant from a leader that's known to be replaced is ignored" {
  var crew = fitter()
  readings: List<Reading> = [Reading { material: 0, count: 0 }]
  _ = crew.receive(:granted(Grant {
    id: TxnId { crew: 1, serial: 0 },
    shard: 0,
    term: 6,
    readings,
  }))

  expect crew.receive(:granted(Grant { id: txn(1), shard: 0, term: 5, readings })) == Output {}
  expect crew.receive(:granted(Grant { id: txn(1), shard: 0, term: 6, readings })).messages
    == [lock(1, 3)]
}

// Crew 1, whose first job is after those of crews 5 and 6, and whose second is after nothing.
fn follower() -> Crew {
  changes: Changes = Map.of_pairs([(0, 1)])
  Crew(1, 2, [Job { changes, after: [first_job(5), first_job(6)] }, Job { changes }])
}

test "a job is held until all that it's after are done, in any order" {
  var crew = follower()
  for other in each([5, 6], [6, 5]) {
    expect crew.take_up_job() is none and crew.tick() == Output {}
    crew.take_word(first_job(other), :done)
  }

  expect crew.take_up_job()?.messages == [lock(0, 0)]
}

test "a skip waits for every answer, names the first that wasn't done, and frees the crew" {
  var crew = follower()
  bad: Answer = each(:out_of_stock, :skipped(first_job(9)))
  crew.take_word(first_job(6), bad)
  expect crew.take_up_job() is none

  (other, cause) = each((Answer.done, first_job(6)), (bad, first_job(5)))
  crew.take_word(first_job(5), other)
  expect crew.take_up_job() == Output { events: [:finished(first_job(1), :skipped(cause))] }
  expect crew.take_up_job()?.messages == [lock(0, 0)]
}

test "a job that's sure to be skipped still holds its crew" {
  var crew = follower()
  crew.take_word(first_job(5), :out_of_stock)
  expect crew.take_up_job() is none
}

// The fitter at work, if its job has a deadline and is followed by another.
fn hurried_fitter() -> Crew {
  job = Job { changes: Map.of_pairs([(3, -4), (0, 2)]), deadline: 50ms }
  var crew = Crew(1, 2, [job, job])
  _ = crew.take_up_job()
  crew
}

fn let_go(shard: Shard) -> Message { :to_shard(shard, :give_up(txn(1))) }

const gave_up: Event = :finished(first_job(1), :given_up)

test "at its deadline a job lets go of the locks that it has or has asked for" {
  var crew = hurried_fitter()
  has_first_lock = each(false, true)
  if has_first_lock { _ = crew.receive(granted(0, none_left)) }
  messages: List<Message> = if has_first_lock { [let_go(0), let_go(1)] } else { [let_go(0)] }
  expect crew.pass_deadline(first_job(1)) == Output { messages, events: [gave_up] }
  expect crew.take_up_job()?.messages == [lock(0, 0, serial: 2)]

  // The shard didn't hear.
  expect crew.receive(granted(0, none_left))
    == Output { messages: [:to_shard(0, :release(txn(1)))] }
}

test "a job that found too little stock is given up on time, and a late answer is ignored" {
  var crew = hurried_fitter()
  crew.read_count(3)
  expect crew.pass_deadline(first_job(1))
    == Output { messages: [let_go(0), let_go(1)], events: [gave_up] }
  _ = crew.take_up_job()
  expect crew.receive(:decided(txn(1), each(Outcome.all))) == Output {}
}

test "a job whose changes were sent is seen through, and is done if they commit" {
  var crew = hurried_fitter()
  sent = crew.read_count(4)
  expect crew.pass_deadline(first_job(1)) == Output {} and crew.take_up_job() is none
  _ = crew.tick()
  expect crew.tick().messages == sent
  expect crew.receive(:decided(txn(1), :committed))
    == Output { events: [:heard(txn(1), :committed), :finished(first_job(1), :done)] }

  // The next job isn't overdue.
  _ = crew.take_up_job()
  expect crew.receive(:decided(TxnId { crew: 1, serial: 2 }, :aborted)).messages
    == [lock(0, 0, serial: 3)]
}

test "if they abort, it's given up and isn't tried again" {
  var crew = hurried_fitter()
  crew.read_count(4)
  _ = crew.pass_deadline(first_job(1))
  expect crew.receive(:decided(txn(1), :aborted))
    == Output { messages: [let_go(0), let_go(1)], events: [:heard(txn(1), :aborted), gave_up] }
}

test "only the job in hand is given up, and only if it has a deadline" {
  var patient = fitter(), crew = hurried_fitter()
  expect patient.pass_deadline(first_job(1)) == Output {}
  _ = crew.pass_deadline(first_job(1))
  expect crew.pass_deadline(JobId { crew: 1, at: 1 }) == Output {}
  _ = crew.take_up_job()
  expect crew.pass_deadline(first_job(1)) == Output {} and crew.is_working()
}
