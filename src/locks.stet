// A leader's queues for its materials. A transaction holds its lock only from reading the counts
// until it's prepared. Locks aren't replicated, so they're lost with their leader.
import ./transactions { Material, TxnId }

pub data Lock { id: TxnId, materials: List<Material> }

pub type Locks {
  pub readonly held: Map<TxnId, Lock> = Map(),
  waiting: Map<TxnId, Lock> = Map(),
  // No queue is empty, and a holder stays at the front of each of its queues.
  queues: Map<Material, List<TxnId>> = Map(),
}

pub fn Locks.new() -> Locks { Locks {} }

pub fn Locks.is_held_by(self, id: TxnId) -> Bool { @held.has(id) }

// Joins the queue for each material. A repeated request keeps its place.
pub fn Locks.request(edit self, take lock: Lock) {
  if @held.has(lock.id) or @waiting.has(lock.id) { return }
  for material in lock.materials { @queues.get_or_insert(material, []).push(lock.id) }
  @waiting[lock.id] = lock
}

// Gives up the transaction's lock, or its place in the queues.
pub fn Locks.release(edit self, id: TxnId) {
  lock = @held.swap_remove(id) else @waiting.swap_remove(id) else return
  for material in lock.materials {
    edit queue = @queues.get(material) else continue
    queue.retain(other => other != id)
    if queue.is_empty() { _ = @queues.swap_remove(material) }
  }
}

// Grants and returns each request that's first in line for all its materials, if none is hidden.
// Nothing overtakes, so nothing starves.
pub fn Locks.grant(edit self, is_hidden: fn(Material) -> Bool) -> List<Lock> {
  var granted = List<Lock>()
  for _, queue in @queues {
    lock = @waiting.get(queue[0]) else continue
    is_first = lock.materials.all(material => @queues[material][0] == lock.id)
    if not is_first or lock.materials.any(is_hidden) { continue }

    granted.push(lock)
    @held[lock.id] = lock
    _ = @waiting.swap_remove(queue[0])
  }

  granted
}
