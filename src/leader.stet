// The rules that a shard's leader follows, for one term. All of this state is lost with it.
import ./ledger { Ledger }
import ./locks { Lock, Locks }
import ./protocol { Cause, Event, Grant, Message, Record, ToShard }
import ./raft { Term }
import ./transactions { Outcome, Part, Shard, TxnId }

// Whether a prepared result is shown to later transactions, or hidden until it's decided.
pub type Mode = leaning | waiting

// What the leader wants done. Its records have to be logged in this order.
pub data Effects {
  records: List<Record> = [],
  messages: List<Message> = [],
  events: List<Event> = [],
}

// How near a pending part is to committing. `yes` has the other shards' votes.
type Ballot { is_durable: Bool, has_voted: Bool = false, yes: Set<Shard> = Set() }

pub type Leader {
  shard: Shard,
  pub readonly term: Term,
  mode: Mode,
  ledger: Ledger,  // It runs ahead of the durable log.
  locks: Locks,
  ballots: Map<TxnId, Ballot>,                // one for each pending part
  refusals: Map<TxnId, List<Shard>> = Map(),  // those that aren't durable yet, with whom to tell
}
  claim every id: TxnId {
    @ballots.has(id) == any part in @ledger.pending { part.id == id }
  }
  claim every id, _ in @refusals { @ledger.outcome(id) is none and not @ballots.has(id) }

// `ledger` has to hold the whole log, all of which is durable.
pub fn Leader.new(shard: Shard, term: Term, mode: Mode, take ledger: Ledger) -> Leader {
  ballots = Map.of(ledger.pending, part => (part.id, Ballot { is_durable: true }))
  Leader { shard, term, mode, ledger, locks: Locks(), ballots }
}

pub fn Leader.is_idle(self) -> Bool {
  @ledger.pending.is_empty() and @locks.held.is_empty() and @refusals.is_empty()
}

pub fn Leader.receive(edit self, message: ToShard, edit out: Effects) {
  match message {
    :lock(lock) => if @is_new(lock.id) { @locks.request(lock) }
    :prepare(part, granted_in) => @prepare(part, granted_in, edit out)
    :release(id) => @locks.release(id)
    :yes(id, voter) => @count_vote(id, voter, edit out)
    :decided(id, outcome) => @learn_outcome(id, outcome, edit out)
  }

  @advance(edit out)
}

// Hears that one of its own records has become durable.
pub fn Leader.note_durable(edit self, record: Record, edit out: Effects) {
  match record {
    :prepare(part) => if edit @ballots.get(part.id) is some(ballot) { ballot.is_durable = true }
    :abort(id) => if @refusals.get(id) is some(shards) { @undo(id, shards, :lock_lost, edit out) }
    :commit(_) => {}
  }

  @advance(edit out)
}

// Repeats whatever hasn't been answered, in case it was lost.
pub fn Leader.tick(edit self, edit out: Effects) {
  @advance(edit out)
  for _, lock in @locks.held { @send_grant(lock, edit out) }
  for part in @ledger.pending {
    if @ballots[part.id].has_voted { @tell(part.shards, :yes(part.id, @shard), edit out) }
  }
}

// Whether this leader has yet to prepare, refuse or decide the transaction.
fn Leader.is_new(self, id: TxnId) -> Bool {
  @ledger.outcome(id) is none and not @ballots.has(id) and not @refusals.has(id)
}

fn Leader.prepare(edit self, part: Frozen<Part>, granted_in: Term, edit out: Effects) {
  // A later leader granted this, and is left to answer it. If this one told crews of aborts that
  // its successor hasn't heard of, they would pile retries onto the doomed work there.
  if granted_in > @term { return }

  if not @is_new(part.id) {
    @reply_if_decided(part.id, edit out)
  } else if @ledger.aborted_writer(part) is some(writer) {
    @abort(part.id, part.shards, :leaned_on(writer), edit out)
  } else if granted_in < @term or not @locks.is_held_by(part.id) {
    @refuse(part.id, part.shards, edit out)
  } else if not @ledger.is_current(part) {
    // It gave up the lock that it read under, and a late copy of its request has won another.
    @refuse(part.id, part.shards, edit out)
  } else {
    @ledger.prepare(part)
    @ballots[part.id] = Ballot { is_durable: false }
    @locks.release(part.id)
    out.records.push(:prepare(part))
    out.events.push(:prepared(part))
  }
}

fn Leader.count_vote(edit self, id: TxnId, voter: Shard, edit out: Effects) {
  if edit @ballots.get(id) is some(ballot) {
    ballot.yes.add(voter)
  } else if @ledger.outcome(id) is some(outcome) {
    @tell([voter], :decided(id, outcome), edit out)
  } else if @is_new(id) and not @locks.is_held_by(id) {
    // A transaction gets all its locks before any shard prepares it, so it has lost this one.
    @refuse(id, [voter], edit out)
  }
}

fn Leader.learn_outcome(edit self, id: TxnId, outcome: Outcome, edit out: Effects) {
  match outcome {
    :committed => if @ledger.pending.first_where(part => part.id == id) is some(part) {
      @ballots[id].yes.extend(part.shards)
    }
    :aborted => if @ledger.outcome(id) is none { @abort(id, [], :other_shard, edit out) }
  }
}

fn Leader.advance(edit self, edit out: Effects) {
  @commit_ready(edit out)
  @grant_locks(edit out)
}

// Votes for and commits every part that's ready. A part only leans on older ones, so one pass
// commits a whole chain.
fn Leader.commit_ready(edit self, edit out: Effects) {
  var at = 0
  while @ledger.pending.get(at) is some(part) {
    if not @may_vote(part) {
      at += 1
      continue
    }

    if not replace(edit @ballots[part.id].has_voted, true) {
      @tell(part.shards, :yes(part.id, @shard), edit out)
      out.events.push(:voted(part.id))
    }

    is_unanimous = part.shards.all(shard => shard == @shard or @ballots[part.id].yes.has(shard))
    if is_unanimous { @commit(part.id, edit out) } else { at += 1 }
  }
}

fn Leader.grant_locks(edit self, edit out: Effects) {
  granted = @locks.grant(material => @mode == :waiting and @ledger.writer(material) is not none)
  for lock in granted {
    @send_grant(lock, edit out)
    out.events.push(:granted(lock.id))
  }
}

// A yes can't be taken back, so it waits until no failure of this shard could undo the part.
fn Leader.may_vote(self, part: Part) -> Bool {
  @ballots[part.id].is_durable and @ledger.is_supported(part)
}

fn Leader.commit(edit self, id: TxnId, edit out: Effects) {
  proved require @ledger.may_commit(id)

  @ledger.commit(id)
  _ = @ballots.swap_remove(id)
  out.records.push(:commit(id))
  out.events.push(:committed(id))
  @reply_if_decided(id, edit out)
}

// Turns away a transaction whose lock was lost. Nobody is told until that's durable, because this
// leader may have been replaced by one that has prepared it.
fn Leader.refuse(edit self, id: TxnId, shards: [Shard], edit out: Effects) {
  proved require @is_new(id)

  @refusals[id] = shards
  @locks.release(id)
  out.records.push(:abort(id))
}

// Aborts a transaction that's already certain never to commit. That needn't wait for replication.
// If it did, new work would pile onto the transaction's other parts as fast as it was undone.
fn Leader.abort(edit self, id: TxnId, shards: [Shard], cause: Cause, edit out: Effects) {
  proved require @ledger.outcome(id) is none

  out.records.push(:abort(id))
  @undo(id, shards, cause, edit out)
}

fn Leader.undo(edit self, id: TxnId, shards: [Shard], cause: Cause, edit out: Effects) {
  proved require @ledger.outcome(id) is none

  undone = @ledger.abort(id)
  _ = @refusals.swap_remove(id)
  close_ballots(edit @ballots, undone)

  @announce_abort(id, shards, cause, edit out)
  for part in undone {
    if part.id == id { continue }
    writer = @ledger.aborted_writer(part) else panic("only what leans on an abort is undone")
    @announce_abort(part.id, part.shards, :leaned_on(writer), edit out)
  }
}

fn close_ballots(edit ballots: Map<TxnId, Ballot>, parts: [Part]) {
  claim every id: TxnId {
    if any part in parts { part.id == id } {
      not ballots.has(id)
    } else {
      identical(ballots.get(id), (old ballots).get(id))
    }
  }

  for part in parts { _ = ballots.swap_remove(part.id) }
}

fn Leader.announce_abort(edit self, id: TxnId, shards: [Shard], cause: Cause, edit out: Effects) {
  @locks.release(id)
  @tell(shards, :decided(id, :aborted), edit out)
  @reply_if_decided(id, edit out)
  out.events.push(:aborted(id, cause))
}

// This is the only place where a crew is told an outcome.
fn Leader.reply_if_decided(self, id: TxnId, edit out: Effects) {
  outcome = @ledger.outcome(id) else return
  out.messages.push(:to_crew(id.crew, :decided(id, outcome)))
}

fn Leader.send_grant(self, lock: Lock, edit out: Effects) {
  readings = lock.materials.map(material => @ledger.reading(material))
  grant = Grant { id: lock.id, shard: @shard, term: @term, readings }
  out.messages.push(:to_crew(lock.id.crew, :granted(grant)))
}

fn Leader.tell(self, shards: [Shard], message: ToShard, edit out: Effects) {
  for shard in shards {
    if shard != @shard { out.messages.push(:to_shard(shard, message)) }
  }
}
