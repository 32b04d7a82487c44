import ./jobs { JobId }
import ./ledger { Ledger }
import ./transactions { Material, Part, Shard, TxnId }

// The first transaction of this crew.
pub fn txn(crew: Size) -> TxnId { TxnId { crew, serial: 1 } }

pub fn first_job(crew: Size) -> JobId { JobId { crew, at: 0 } }

// That transaction's part, if it read its materials from this ledger now.
pub fn part(ledger: Ledger, crew: Size, changes: [(Material, Int)], shards: [Shard] = [0]) -> Part {
  readings = changes.map(((material, _)) => ledger.reading(material))
  Part(txn(crew), shards, readings, Map.of_pairs(changes))
}
