// A leader's queue for its materials. A transaction holds its lock only from reading the counts
// until it's prepared. Locks aren't replicated, so they're lost with their leader.
import ./transactions { Material, TxnId }

pub data Lock { id: TxnId, materials: List<Material> }

pub type Locks { pub readonly held: List<Lock> = [], waiting: List<Lock> = [] }

pub fn Locks.new() -> Locks { Locks {} }

pub fn Locks.is_held_by(self, id: TxnId) -> Bool { @held.any(lock => lock.id == id) }

// Joins the queue. A repeated request keeps its place.
pub fn Locks.request(edit self, take lock: Lock) {
  if @is_held_by(lock.id) or @waiting.any(other => other.id == lock.id) { return }
  @waiting.push(lock)
}

// Gives up the transaction's lock, or its place in the queue.
pub fn Locks.release(edit self, id: TxnId) {
  @held.retain(lock => lock.id != id)
  @waiting.retain(lock => lock.id != id)
}

// Grants and returns each request whose materials are all free and not hidden. A request never
// overtakes an earlier one for the same material, so none can starve.
pub fn Locks.grant(edit self, is_hidden: fn(Material) -> Bool) -> List<Lock> {
  var spoken_for = Set<Material>(), granted = List<Lock>()
  for lock in @held { spoken_for.extend(lock.materials) }
  for lock in take replace(edit @waiting, []) {
    is_free = lock.materials.all(material => not spoken_for.has(material))
      and not lock.materials.any(is_hidden)
    spoken_for.extend(lock.materials)
    if is_free { granted.push(lock) } else { @waiting.push(lock) }
  }

  @held.extend(granted)
  granted
}
