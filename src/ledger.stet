// One shard's counts, and the prepared transactions that are stacked on top of them.
import ./transactions { Changes, Material, Outcome, Part, Reading, TxnId }

pub type Ledger {
  pub readonly counts: Map<Material, Int>,  // with only the committed changes
  pub readonly pending: List<Part> = [],    // prepared and undecided, oldest first
  outcomes: Map<TxnId, Outcome> = Map(),
}

pub fn Ledger.new(stock: Map<Material, Int>) -> Ledger { Ledger { counts: stock } }

pub fn Ledger.count(self, material: Material) -> Int { @counts.get(material) else 0 }

pub fn Ledger.outcome(self, id: TxnId) -> Outcome? { @outcomes.get(id) }

pub fn Ledger.is_pending(self, id: TxnId) -> Bool { @pending.any(part => part.id == id) }

// The newest undecided transaction that changes this material.
pub fn Ledger.writer(self, material: Material) -> TxnId? {
  @pending.last_where(part => part.changes.has(material))?.id
}

// The count that the next transaction sees, which includes every prepared change.
pub fn Ledger.reading(self, material: Material) -> Reading {
  count = @count(material) + @pending.sum(part => part.change_to(material))
  Reading { material, count, writer: @writer(material) }
}

// Whether everything that the part read from has committed.
pub fn Ledger.is_supported(self, part: Part) -> Bool {
  part.leans_on.all(writer => @outcome(writer) == :committed)
}

// Whether anything that the part read from has aborted.
pub fn Ledger.is_doomed(self, part: Part) -> Bool {
  part.leans_on.any(writer => @outcome(writer) == :aborted)
}

pub fn Ledger.aborted_writer(self, part: Part) -> TxnId? {
  part.leans_on.first_where(writer => @outcome(writer) == :aborted)
}

// Exposes the part's changes to later transactions.
pub fn Ledger.prepare(edit self, take part: Part) {
  require @outcome(part.id) is none and not @is_pending(part.id)
  require not @is_doomed(part)

  @pending.push(part)
}

pub fn Ledger.commit(edit self, id: TxnId) {
  require @pending.any(part => part.id == id and @is_supported(part))

  at = @pending.find_where(part => part.id == id) else panic("it's required to be pending")
  part = @pending.remove(at)
  add_changes(edit @counts, part.changes)
  @outcomes[id] = :committed
}

fn add_changes(edit counts: Map<Material, Int>, changes: Changes) {
  for material, amount in changes { counts.get_or_insert(material, 0) += amount }
}

// Aborts the transaction, which needn't be prepared here, and all that's built on it. Returns the
// parts that were undone, each after the one that brought it down.
pub fn Ledger.abort(edit self, id: TxnId) -> ignorable List<Part> {
  require @outcome(id) != :committed

  var undone = List<Part>()
  if @pending.find_where(part => part.id == id) is some(at) { undone.push(@pending.remove(at)) }
  @outcomes[id] = :aborted

  while @pending.find_where(part => @is_doomed(part)) is some(at) {
    part = @pending.remove(at)
    @outcomes[part.id] = :aborted
    undone.push(part)
  }

  undone
}
