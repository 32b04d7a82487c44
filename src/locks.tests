import ./helpers { txn }

fn Locks.ask(edit self, crew: Size, materials: [Material]) {
  @request(Lock { id: txn(crew), materials })
}

fn Locks.granted_crews(edit self, hidden: [Material] = []) -> List<Size> {
  @grant(material => hidden.has(material)).map(lock => lock.id.crew)
}

test "requests for one material take turns, and others don't wait" {
  var locks = Locks()
  locks.ask(1, [0])
  locks.ask(2, [0, 1])
  locks.ask(3, [1])  // Material 1 is free, but crew 2 asked first.
  locks.ask(4, [2])
  expect locks.granted_crews() == [1, 4]
  locks.release(txn(1))
  expect locks.granted_crews() == [2]
  locks.release(txn(2))
  expect locks.granted_crews() == [3]
}

test "a repeated request is granted once" {
  var locks = Locks()
  locks.ask(1, [0])
  locks.ask(1, [0])
  expect locks.granted_crews() == [1]
  locks.ask(1, [0])
  locks.release(txn(1))
  expect locks.granted_crews() == []
}

test "a hidden material isn't granted" {
  var locks = Locks()
  locks.ask(1, [0, 1])
  expect locks.granted_crews(hidden: [1]) == []
  expect locks.granted_crews() == [1]
}

type Few = Int where 0 <= it <= 3
type Step = ask(Few, Few, Few) | release(Few)

test "no material has two holders, and nobody waits while nothing is held" (steps: List<Step>) {
  var locks = Locks()
  for step in steps {
    match step {
      :ask(crew, first, second) => locks.ask(crew, [first, second])
      :release(crew) => locks.release(txn(crew))
    }

    _ = locks.granted_crews()
    for material in 0..=3 {
      expect locks.held.count((_, lock) => lock.materials.has(material)) <= 1
    }

    expect locks.waiting.is_empty() or not locks.held.is_empty()
  }
}
