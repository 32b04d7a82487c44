// What crews and shards both know about a transaction.

pub type Material = Size
pub type Shard = Size

// Each crew numbers its own transactions, so nobody has to hand out ids.
pub data TxnId { crew: Size, serial: Size }

pub TxnId is Shown {
  fn text(self) -> Text { "T{@crew}.{@serial}" }
}

pub type Outcome = committed | aborted

// How much to add to each material's count. Taking stock is a negative amount.
pub type Changes = Map<Material, Int>

// A count as a transaction saw it. `writer` is the transaction that produced the count, if that
// hadn't committed yet.
pub data Reading { material: Material, count: Int, writer: TxnId? = none }

// One shard's share of a transaction.
pub data Part {
  id: TxnId,
  shards: List<Shard>,      // every shard that has a part, including this one
  readings: List<Reading>,  // what it read on this shard
  changes: Changes,
}

pub fn Part.change_to(self, material: Material) -> Int { @changes.get(material) else 0 }

pub fn Part.leans_on(self, writer: TxnId) -> Bool {
  @readings.any(reading => reading.writer == writer)
}

pub fn shard_of(material: Material, shard_count: Size) -> Shard {
  require shard_count > 0

  material % shard_count
}
