import ./transactions { Material, Part, Shard, TxnId }

// The first transaction of this crew.
pub fn txn(crew: Size) -> TxnId { TxnId { crew, serial: 1 } }

pub fn part(
  crew: Size,
  changes: [(Material, Int)],
  leans_on: [Size] = [],
  shards: [Shard] = [0],
) -> Part {
  Part { id: txn(crew), shards, leans_on: leans_on.map(txn), changes: Map.of_pairs(changes) }
}
