// One shard's counts, and the prepared transactions that are stacked on top of them.
part proofs/ledger

import ./transactions { Changes, Material, Outcome, Part, Reading, TxnId }

pub type Ledger {
  pub readonly counts: Map<Material, Int>,  // with only the committed changes
  pub readonly pending: List<Part> = [],    // prepared and undecided, oldest first
  outcomes: Map<TxnId, Outcome> = Map(),
  start: ProofOnly<Map<Material, Int>>,
  pub readonly committed: ProofOnly<List<Part>> = proof_only([]),
}
  // The counts are the starting counts plus exactly the committed changes, each made once.
  claim every material: Material {
    (@counts.get(material) else 0)
      == (@start.get(material) else 0) + @committed.sum(part => part.changes.get(material) else 0)
  }
  claim every id: TxnId {
    @committed.count(part => part.id == id) == if @outcomes.get(id) == :committed { 1 } else { 0 }
  }

  // Nothing has committed unless all that it read from has.
  claim every part in @committed {
    every reading in part.readings {
      if reading.writer is some(writer) { @outcomes.get(writer) == :committed }
    }
  }

  // Nothing that was built on an aborted transaction is left for others to read.
  claim every part in @pending {
    every reading in part.readings {
      if reading.writer is some(writer) { @outcomes.get(writer) != :aborted }
    }
  }

  // No change takes a count below zero.
  claim every material: Material {
    (@counts.get(material) else 0) >= min(0, @start.get(material) else 0)
  }

  // Each pending part is built on just those below it.
  claim is_stack(@pending, @counts, @outcomes)

  // A pending transaction is undecided, and is there only once.
  claim every part in @pending { not @outcomes.has(part.id) }
  claim every i in 0..@pending.size {
    every j in 0..i { @pending[i].id != @pending[j].id }
  }

  // An outcome never changes.
  claim every method {
    every id, outcome in old @outcomes { @outcomes.get(id) == outcome }
  }

  // A part can't commit before one that it read from, and is aborted along with it.
  claim every method {
    every j, part in old @pending {
      every i in 0..j {
        earlier = (old @pending)[i]
        if part.reads_from(earlier) {
          (@outcomes.get(part.id) != :committed or @outcomes.get(earlier.id) == :committed)
            and (@outcomes.get(earlier.id) != :aborted or @outcomes.get(part.id) == :aborted)
        }
      }
    }
  }

spec fn is_stack(parts: [Part], counts: Map<Material, Int>, outcomes: Map<TxnId, Outcome>) -> Bool {
  every at, part in parts {
    every reading in part.readings { fits(part, reading, parts[..at], counts, outcomes) }
  }
}

// The reading names the newest writer below it, or else none that's undecided. If the part changes
// that count, it read what those below it leave.
spec fn fits(
  part: Part,
  reading: Reading,
  below: [Part],
  counts: Map<Material, Int>,
  outcomes: Map<TxnId, Outcome>,
) -> Bool {
  material = reading.material
  names_writer = match newest_writer(below, material) {
    some(writer) => reading.writer == writer
    none => if reading.writer is some(writer) { outcomes.get(writer) == :committed }
  }

  names_writer
    and if part.changes.has(material) {
      reading.count == (counts.get(material) else 0) + total_change(below, material)
    }
}

pub spec fn newest_writer(parts: [Part], material: Material) -> TxnId? {
  claim (result is none) == every part in parts { not part.changes.has(material) }
  claim if result is some(id) {
    any part in parts { part.id == id and part.changes.has(material) }
  }

  last = parts.last() else return none
  if last.changes.has(material) {
    last.id
  } else {
    newest_writer(parts[..parts.size - 1], material)
  }
}

pub spec fn total_change(parts: [Part], material: Material) -> Int {
  parts.sum(part => part.changes.get(material) else 0)
}

pub fn Ledger.new(stock: Map<Material, Int>) -> Ledger {
  claim result.start == stock and result.outcomes.is_empty() and result.pending.is_empty()

  Ledger { counts: stock, start: proof_only(stock) }
}

pub fn Ledger.count(self, material: Material) -> Int { @counts.get(material) else 0 }

pub fn Ledger.outcome(self, id: TxnId) -> Outcome? { @outcomes.get(id) }

pub fn Ledger.is_pending(self, id: TxnId) -> Bool { @pending.any(part => part.id == id) }

// The newest undecided transaction that changes this material.
pub fn Ledger.writer(self, material: Material) -> TxnId? {
  claim result == newest_writer(@pending, material) by { newest_is_last(@pending, material) }

  @pending.last_where(part => part.changes.has(material))?.id
}

// Whether it's the committed count plus the pending changes, and names the newest of those.
pub spec fn Ledger.gives(self, reading: Reading) -> Bool {
  reading.count == @count(reading.material) + total_change(@pending, reading.material)
    and reading.writer == newest_writer(@pending, reading.material)
}

// The count that the next transaction sees, which includes every prepared change.
pub fn Ledger.reading(self, material: Material) -> Reading {
  // Nobody sees uncommitted work without being given a writer to depend on.
  claim result.writer is not none or result.count == @count(material)
  claim result.material == material and @gives(result)

  count = @count(material) + @pending.sum(part => part.change_to(material))
  Reading { material, count, writer: @writer(material) }
}

// Whether the part is new here, and is built on just what's pending.
pub spec fn Ledger.may_prepare(self, part: Part) -> Bool {
  @outcome(part.id) is none and not @is_pending(part.id) and @fits_on_top(part)
}

pub spec fn Ledger.fits_on_top(self, part: Part) -> Bool {
  every reading in part.readings {
    @gives(if @is_settled(reading) { Reading { ..reading, writer: none } } else { reading })
  }
}

// Whether the part read what it would read now, except that its writers may since have committed.
pub fn Ledger.is_current(self, part: Part) -> Bool {
  claim result == @fits_on_top(part)

  part.readings.all(reading => {
    now = @reading(reading.material)
    open_writer: TxnId? = if @is_settled(reading) { none } else { reading.writer }
    now.count == reading.count and now.writer == open_writer
  })
}

// Whether everything that the part read from has committed.
pub fn Ledger.is_supported(self, part: Part) -> Bool {
  part.readings.all(reading => @is_settled(reading))
}

fn Ledger.is_settled(self, reading: Reading) -> Bool {
  writer = reading.writer else return true
  @outcome(writer) == :committed
}

// Something that the part read from, and that has aborted.
pub fn Ledger.aborted_writer(self, part: Part) -> TxnId? {
  reading = try part.readings.first_where(reading => is_undone(reading, @outcomes))
  reading.writer
}

// Exposes the part's changes to later transactions.
pub fn Ledger.prepare(edit self, take part: Part) {
  proved require @may_prepare(part)
  claim identical(self, Ledger { ..old self, pending: @pending })
  claim @pending == old @pending + [old part]

  @pending.push(part)
}

pub fn Ledger.may_commit(self, id: TxnId) -> Bool {
  @pending.any(part => part.id == id and @is_supported(part))
}

pub fn Ledger.commit(edit self, id: TxnId) {
  proved require @may_commit(id)
  claim @outcome(id) == :committed and identical(@start, old @start)
  claim every other: TxnId { other == id or @outcome(other) == (old self).outcome(other) }
  claim every part in old @pending {
    if part.id == id { identical(@committed, old @committed + [part]) } else { @pending.has(part) }
  }

  claim every part in @pending { (old @pending).has(part) }

  // No update is lost: each count that it changes is still the one that it read.
  claim every part in old @pending {
    every reading in part.readings {
      if part.id == id and part.changes.has(reading.material) {
        @count(reading.material) == reading.count + part.change_to(reading.material)
      }
    }
  }

  at = @pending.find_where(part => part.id == id) else panic("it's required to be pending")
  proof reads_nothing_pending(@pending, at, @counts, @outcomes)
  part = @pending.remove(at)
  add_changes(edit @counts, part.changes)
  @outcomes[id] = :committed
  proof commit_keeps_stack(old @pending, at, old @counts, old @outcomes, @counts, @outcomes)
  @committed = proof_only(@committed + [part])
}

fn add_changes(edit counts: Map<Material, Int>, changes: Changes) {
  claim every material: Material {
    (counts.get(material) else 0)
      == ((old counts).get(material) else 0) + (changes.get(material) else 0)
  }

  for material, amount in changes { counts.get_or_insert(material, 0) += amount }
}

// Whether the part is the root's own, or read from one of `fallen`.
spec fn is_built_on(part: Part, root: TxnId, fallen: [Part]) -> Bool {
  part.id == root
    or any earlier in fallen { part.leans_on(earlier.id) and part.reads_from(earlier) }
}

// Aborts the transaction, which needn't be prepared here, and all that's built on it. Returns the
// parts that were undone, each after the one that brought it down.
pub fn Ledger.abort(edit self, id: TxnId) -> ignorable List<Part> {
  proved require @outcome(id) != :committed
  claim @outcome(id) == :aborted
  claim identical(self, Ledger { ..old self, pending: @pending, outcomes: @outcomes })

  // Each pending part is either kept, or is aborted and returned.
  claim every part in old @pending { @pending.has(part) or result.has(part) }
  claim every part in result { (old @pending).has(part) and @outcome(part.id) == :aborted }
  claim every part in @pending { (old @pending).has(part) }

  // Unrelated work is left alone: all that's undone can be traced back to this transaction.
  claim every at, part in result { is_built_on(part, id, result[..at]) }
  claim result.is_empty() or (old self).is_pending(id)
  claim every other: TxnId {
    other == id
      or result.any(part => part.id == other)
      or @outcome(other) == (old self).outcome(other)
  }

  // A part only leans on older ones, so one pass finds them all.
  var undone = List<Part>()
  @outcomes[id] = :aborted
  spec all = @pending
  for at, part in take replace(edit @pending, []) {
    invariant @outcomes.get(id) == :aborted
    invariant every each in all[..at] { @pending.has(each) or undone.has(each) }
    invariant every each in undone { all[..at].has(each) and @outcomes.get(each.id) == :aborted }
    invariant every each in @pending { all[..at].has(each) and not @outcomes.has(each.id) }
    invariant every i in 0..@pending.size {
      every j in 0..i { @pending[i].id != @pending[j].id }
    }

    invariant every i, each in undone { is_built_on(each, id, undone[..i]) }
    invariant every other: TxnId {
      other == id
        or undone.any(each => each.id == other)
        or @outcomes.get(other) == (old @outcomes).get(other)
    }

    invariant every other: TxnId {
      (@outcomes.get(other) == :committed) == ((old @outcomes).get(other) == :committed)
    }

    invariant is_stack(@pending, @counts, old @outcomes)

    // Either a material's newest writer is undone, or none of its writers is.
    invariant every material: Material {
      writer = newest_writer(all[..at], material)
      (writer is some(newest) and @outcomes.get(newest) == :aborted)
        or (writer == newest_writer(@pending, material)
          and total_change(all[..at], material) == total_change(@pending, material)
          and newest_writer(undone, material) is none)
    }

    invariant every j in 0..at {
      every i in 0..j {
        if all[j].reads_from(all[i]) and @outcomes.get(all[i].id) == :aborted {
          @outcomes.get(all[j].id) == :aborted
        }
      }
    }

    if part.id == id or leans_on_abort(part, @outcomes) {
      // An aborted writer was below it, and so has just been undone.
      prove is_built_on(part, id, undone) by {
        prove every reading in part.readings {
          if is_undone(reading, @outcomes) {
            any earlier in undone {
              reading.writer == earlier.id and earlier.changes.has(reading.material)
            }
          }
        } by {
          prove fits(part, reading, all[..at], @counts, old @outcomes)
        }
      }

      @outcomes[part.id] = :aborted
      undone.push(part)
    } else {
      @pending.push(part)
    }
  }

  undone
}

fn leans_on_abort(part: Part, outcomes: Map<TxnId, Outcome>) -> Bool {
  part.readings.any(reading => is_undone(reading, outcomes))
}

fn is_undone(reading: Reading, outcomes: Map<TxnId, Outcome>) -> Bool {
  reading.writer is some(writer) and outcomes.get(writer) == :aborted
}
