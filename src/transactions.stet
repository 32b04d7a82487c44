// What crews and shards both know about a transaction.

pub type Material = Size
pub type Shard = Size

// Each crew numbers its own transactions, so nobody has to hand out ids.
pub data TxnId { crew: Size, serial: Size }

pub TxnId is Shown {
  fn text(self) -> Text { "T{@crew}.{@serial}" }
}

pub type Outcome = committed | aborted

// How much to add to each material's count. Taking stock is a negative amount.
pub type Changes = Map<Material, Int>

// A count as a transaction saw it. `writer` is the transaction that produced the count, if that
// hadn't committed yet.
pub data Reading { material: Material, count: Int, writer: TxnId? = none }

// One shard's share of a transaction.
pub type Part {
  pub readonly id: TxnId,
  pub readonly shards: List<Shard>,      // every shard that has a part, including this one
  pub readonly readings: List<Reading>,  // what it read on this shard
  pub readonly changes: Changes,
}
  claim is_covered(@changes, @readings)

// Whether each change is to a count that was read, and doesn't take it below zero.
pub spec fn is_covered(changes: Changes, readings: [Reading]) -> Bool {
  every material, amount in changes {
    any reading in readings { reading.material == material and reading.count + amount >= 0 }
  }
}

pub fn Part.new(
  id: TxnId,
  take shards: List<Shard>,
  take readings: List<Reading>,
  take changes: Changes,
) -> Part {
  proved require is_covered(changes, readings)

  Part { id, shards, readings, changes }
}

pub fn Part.change_to(self, material: Material) -> Int { @changes.get(material) else 0 }

pub fn Part.leans_on(self, writer: TxnId) -> Bool {
  @readings.any(reading => reading.writer == writer)
}

// Whether it read a material that the other part changes. This doesn't rely on any writer's name.
pub spec fn Part.reads_from(self, earlier: Part) -> Bool {
  any reading in @readings { earlier.changes.has(reading.material) }
}

pub fn shard_of(material: Material, shard_count: Size) -> Shard {
  require shard_count > 0

  material % shard_count
}
