// What crews and shards say to each other. Any message may be lost, late or repeated.
//
// A crew locks and reads on each of its shards in turn, and then sends each its part to prepare.
// A shard votes yes once its part is durable and all that the part read from has committed. The
// transaction has committed when every shard has voted yes. That can be worked out again from the
// shards' logs, so there's no coordinator, and an outcome can be told before it's replicated.
import ./locks { Lock }
import ./raft { Term }
import ./transactions { Outcome, Part, Reading, Shard, TxnId }

pub type ToShard =
  | lock(Lock)
  | prepare(Frozen<Part>, granted_in: Term)
  // The crew was granted a lock for a transaction that's already over, and hands it back.
  | release(TxnId)
  // The transaction's job was given up. The leader frees its lock or its place in line, and ignores
  // any request for a lock that this message has overtaken.
  | give_up(TxnId)
  | yes(TxnId, voter: Shard)
  | decided(TxnId, Outcome)

pub type ToCrew = granted(Grant) | decided(TxnId, Outcome)

pub data Grant { id: TxnId, shard: Shard, term: Term, readings: List<Reading> }

pub type Message = to_shard(Shard, ToShard) | to_crew(Size, ToCrew)

// What a shard replicates. An abort's cascade isn't recorded, since each replica works it out. A
// refusal is an abort that nobody is told of until it's durable.
pub type Record = prepare(Frozen<Part>) | commit(TxnId) | abort(TxnId) | refuse(TxnId)

// What a replica has just done. Only the simulator listens, and the protocol doesn't depend on it.
pub type Event =
  | granted(TxnId)
  | prepared(Frozen<Part>)
  | stored(TxnId, position: Size)  // Its part, which is there in the log, has become durable.
  | voted(TxnId)
  | committed(TxnId)
  | aborted(TxnId, Cause)
  | elected(Term)
  // As it took over, it found that an earlier leader's refusal of this transaction is durable. So
  // the transaction has aborted, though that leader may never have said so.
  | inherited_refusal(TxnId)

// Why a leader aborted a transaction. Every refusal is `lock_lost`, even one for stale readings.
pub type Cause = lock_lost | leaned_on(TxnId) | other_shard
