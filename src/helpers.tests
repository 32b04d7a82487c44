// Small values and tools that the tests of several modules share.
import ./crew { Submission }
import ./jobs { JobId }
import ./ledger { Ledger }
import ./protocol { Grant }
import ./transactions { Changes, Material, Part, Reading, Shard, TxnId }

// The first transaction of this crew.
pub fn txn(crew: Size) -> TxnId { TxnId { crew, serial: 1 } }

pub fn first_job(crew: Size) -> JobId { JobId { crew, at: 0 } }

// That transaction's part, if it read its materials from this ledger now.
pub fn part(ledger: Ledger, crew: Size, changes: [(Material, Int)], shards: [Shard] = [0]) -> Part {
  readings = changes.map(((material, _)) => ledger.reading(material))
  Part(txn(crew), shards, readings, Map.of_pairs(changes))
}

// That transaction as it's submitted for the crew's first job, if shard 0 granted these readings.
pub fn submission_of(crew: Size, readings: [Reading], changes: Changes) -> Submission {
  grant = Grant { id: txn(crew), shard: 0, term: 1, readings }
  Submission { id: txn(crew), job: first_job(crew), grants: [grant], changes }
}

// The lines of a table or a trace, with one space between words and none at the ends.
pub fn unpadded_lines(text: Str) -> List<Text> {
  text.lines().map(line => line.words().list().join(" "))
}
