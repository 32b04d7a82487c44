// One shard's counts, and the prepared transactions that are stacked on top of them.
import ./transactions { Changes, Material, Outcome, Part, Reading, TxnId }

pub type Ledger {
  pub readonly counts: Map<Material, Int>,  // with only the committed changes
  pub readonly pending: List<Part> = [],    // prepared and undecided, oldest first
  outcomes: Map<TxnId, Outcome> = Map(),
  start: ProofOnly<Map<Material, Int>>,
  committed: ProofOnly<List<Part>> = proof_only([]),
}
  // The counts are the starting counts plus exactly the committed changes, each made once.
  claim every material: Material {
    (@counts.get(material) else 0)
      == (@start.get(material) else 0) + @committed.sum(part => part.changes.get(material) else 0)
  }
  claim every id: TxnId {
    @committed.count(part => part.id == id) == if @outcomes.get(id) == :committed { 1 } else { 0 }
  }

  // Nothing has committed unless all that it read from has.
  claim every part in @committed {
    every reading in part.readings {
      if reading.writer is some(writer) { @outcomes.get(writer) == :committed }
    }
  }

  // Nothing that was built on an aborted transaction is left for others to read.
  claim every part in @pending {
    every reading in part.readings {
      if reading.writer is some(writer) { @outcomes.get(writer) != :aborted }
    }
  }

  // A pending transaction is undecided, and is there only once.
  claim every part in @pending { not @outcomes.has(part.id) }
  claim every i in 0..@pending.size {
    every j in 0..i { @pending[i].id != @pending[j].id }
  }

pub fn Ledger.new(stock: Map<Material, Int>) -> Ledger {
  claim result.start == stock and result.outcomes.is_empty() and result.pending.is_empty()

  Ledger { counts: stock, start: proof_only(stock) }
}

pub fn Ledger.count(self, material: Material) -> Int { @counts.get(material) else 0 }

pub fn Ledger.outcome(self, id: TxnId) -> Outcome? { @outcomes.get(id) }

pub fn Ledger.is_pending(self, id: TxnId) -> Bool { @pending.any(part => part.id == id) }

// The newest undecided transaction that changes this material.
pub fn Ledger.writer(self, material: Material) -> TxnId? {
  @pending.last_where(part => part.changes.has(material))?.id
}

// The count that the next transaction sees, which includes every prepared change.
pub fn Ledger.reading(self, material: Material) -> Reading {
  // Nobody sees uncommitted work without being given a writer to depend on.
  claim result.writer is not none or result.count == @count(material)

  count = @count(material) + @pending.sum(part => part.change_to(material))
  Reading { material, count, writer: @writer(material) }
}

// Whether the part read what it would read now, except that its writers may since have committed.
pub fn Ledger.is_current(self, part: Part) -> Bool {
  part.readings.all(reading => {
    now = @reading(reading.material)
    open_writer: TxnId? = if @is_settled(reading) { none } else { reading.writer }
    now.count == reading.count and now.writer == open_writer
  })
}

// Whether everything that the part read from has committed.
pub fn Ledger.is_supported(self, part: Part) -> Bool {
  part.readings.all(reading => @is_settled(reading))
}

fn Ledger.is_settled(self, reading: Reading) -> Bool {
  writer = reading.writer else return true
  @outcome(writer) == :committed
}

// Something that the part read from, and that has aborted.
pub fn Ledger.aborted_writer(self, part: Part) -> TxnId? {
  reading = try part.readings.first_where(reading => is_undone(reading, @outcomes))
  reading.writer
}

// Exposes the part's changes to later transactions.
// allow(slow-guard): few parts are pending, and a mistake in the protocol has to stop here.
pub fn Ledger.prepare(edit self, take part: Part) {
  require @outcome(part.id) is none and not @is_pending(part.id)
  require @is_current(part)
  claim identical(self, Ledger { ..old self, pending: @pending })
  claim @pending == old @pending + [old part]

  @pending.push(part)
}

// allow(slow-guard): it searches the pending parts anyway.
pub fn Ledger.commit(edit self, id: TxnId) {
  require @pending.any(part => part.id == id and @is_supported(part))
  claim @outcome(id) == :committed and identical(@start, old @start)
  claim every other: TxnId { other == id or @outcome(other) == (old self).outcome(other) }
  claim every part in old @pending {
    if part.id == id { @committed == old @committed + [part] } else { @pending.has(part) }
  }

  at = @pending.find_where(part => part.id == id) else panic("it's required to be pending")
  part = @pending.remove(at)
  add_changes(edit @counts, part.changes)
  @outcomes[id] = :committed
  @committed = proof_only(@committed + [part])
}

fn add_changes(edit counts: Map<Material, Int>, changes: Changes) {
  claim every material: Material {
    (counts.get(material) else 0)
      == ((old counts).get(material) else 0) + (changes.get(material) else 0)
  }

  for material, amount in changes { counts.get_or_insert(material, 0) += amount }
}

// Whether the part is the root's own, or leans on the root or on one of `fallen`.
spec fn is_built_on(part: Part, root: TxnId, fallen: [Part]) -> Bool {
  part.id == root or part.leans_on(root) or fallen.any(earlier => part.leans_on(earlier.id))
}

// Aborts the transaction, which needn't be prepared here, and all that's built on it. Returns the
// parts that were undone, each after the one that brought it down.
pub fn Ledger.abort(edit self, id: TxnId) -> ignorable List<Part> {
  require @outcome(id) != :committed
  claim @outcome(id) == :aborted
  claim identical(self, Ledger { ..old self, pending: @pending, outcomes: @outcomes })

  // Each pending part is either kept, or is aborted and returned.
  claim every part in old @pending { @pending.has(part) or result.has(part) }
  claim every part in result { (old @pending).has(part) and @outcome(part.id) == :aborted }
  claim every part in @pending { (old @pending).has(part) }

  // Unrelated work is left alone: all that's undone can be traced back to this transaction.
  claim every at, part in result { is_built_on(part, id, result[..at]) }
  claim every other: TxnId {
    other == id
      or result.any(part => part.id == other)
      or @outcome(other) == (old self).outcome(other)
  }

  var undone = List<Part>()
  @outcomes[id] = :aborted
  while @pending.find_where(part => part.id == id or leans_on_abort(part, @outcomes)) is some(at) {
    invariant @outcomes.get(id) == :aborted
    invariant every part in old @pending { @pending.has(part) or undone.has(part) }
    invariant every part in undone {
      (old @pending).has(part) and @outcomes.get(part.id) == :aborted
    }

    invariant every part in @pending { (old @pending).has(part) }
    invariant every part in @pending { part.id == id or not @outcomes.has(part.id) }
    invariant every i in 0..@pending.size {
      every j in 0..i { @pending[i].id != @pending[j].id }
    }

    invariant every i, part in undone { is_built_on(part, id, undone[..i]) }
    invariant every other: TxnId {
      other == id
        or undone.any(part => part.id == other)
        or @outcomes.get(other) == (old @outcomes).get(other)
    }

    invariant every other: TxnId {
      (@outcomes.get(other) == :committed) == ((old @outcomes).get(other) == :committed)
    }

    part = @pending.remove(at)
    @outcomes[part.id] = :aborted
    undone.push(part)
  }

  undone
}

fn leans_on_abort(part: Part, outcomes: Map<TxnId, Outcome>) -> Bool {
  part.readings.any(reading => is_undone(reading, outcomes))
}

fn is_undone(reading: Reading, outcomes: Map<TxnId, Outcome>) -> Bool {
  reading.writer is some(writer) and outcomes.get(writer) == :aborted
}
