// A leader's queues for its materials. A transaction holds its lock only from reading the counts
// until it's prepared. Locks aren't replicated, so they're lost with their leader.
import ./transactions { Material, TxnId }

pub data Lock { id: TxnId, materials: List<Material> }

pub type Locks {
  pub readonly held: Map<TxnId, Lock> = Map(),
  waiting: Map<TxnId, Lock> = Map(),
  queues: Map<Material, List<TxnId>> = Map(),  // None is empty.
  pub readonly given_up: Set<TxnId> = Set(),
}
  // A material has one holder at a time.
  claim every id, lock in @held {
    every other_id, other in @held {
      id == other_id or every material in lock.materials { not other.materials.has(material) }
    }
  }

  // That's because a holder stays at the front of each of its queues.
  claim every id, lock in @held {
    lock.id == id and every material in lock.materials { is_first(@queues, material, id) }
  }
  claim every id, lock in @waiting { lock.id == id and not @held.has(id) }

  // A transaction that's given up never holds a lock or waits for one again.
  claim every id in @given_up { not @held.has(id) and not @waiting.has(id) }
  claim every method {
    every id in old @given_up { @given_up.has(id) }
  }

spec fn is_first(queues: Map<Material, List<TxnId>>, material: Material, id: TxnId) -> Bool {
  queues.get(material) is some(queue) and queue.size > 0 and queue[0] == id
}

pub fn Locks.new() -> Locks {
  claim result.held.is_empty()

  Locks {}
}

pub fn Locks.is_held_by(self, id: TxnId) -> Bool { @held.has(id) }

// Joins the queue for each material. A repeated request keeps its place.
pub fn Locks.request(edit self, take lock: Lock) {
  claim identical(@held, old @held)

  if @held.has(lock.id) or @waiting.has(lock.id) or @given_up.has(lock.id) { return }
  for material in lock.materials { @queues.get_or_insert(material, []).push(lock.id) }
  @waiting[lock.id] = lock
}

// Gives up the transaction's lock, or its place in the queues.
pub fn Locks.release(edit self, id: TxnId) {
  claim not @held.has(id)
  claim every other: TxnId { other == id or @held.get(other) == (old @held).get(other) }

  lock = @held.swap_remove(id) else @waiting.swap_remove(id) else return
  for material in lock.materials {
    edit queue = @queues.get(material) else continue
    queue.retain(other => other != id)
    if queue.is_empty() { _ = @queues.swap_remove(material) }
  }
}

// Like `release`, and also turns away a request that this has overtaken.
pub fn Locks.give_up(edit self, id: TxnId) {
  claim @given_up.has(id)
  claim every other: TxnId { other == id or @held.get(other) == (old @held).get(other) }

  @release(id)
  @given_up.add(id)
}

// Grants and returns each request that's first in line for all its materials, if none is hidden.
// Nothing overtakes, so nothing starves.
pub fn Locks.grant(edit self, is_hidden: fn(Material) -> Bool) -> List<Lock> {
  claim every lock in result {
    @held.get(lock.id) == lock and not lock.materials.any(is_hidden)
  }

  claim every id, lock in old @held { @held.get(id) == lock }

  var granted = List<Lock>()
  for _, queue in @queues {
    lock = @waiting.get(queue[0]) else continue
    is_next = lock.materials.all(material => @queues[material][0] == lock.id)
    if not is_next or lock.materials.any(is_hidden) { continue }

    granted.push(lock)
    @held[lock.id] = lock
    _ = @waiting.swap_remove(queue[0])
  }

  granted
}
