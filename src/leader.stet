// The rules that a shard's leader follows, for one term. All of this state is lost with it.
import ./ledger { Ledger }
import ./locks { Lock, Locks }
import ./protocol { Cause, Event, Grant, Message, Record, ToShard }
import ./raft { Term }
import ./transactions { Outcome, Part, Shard, TxnId }

// Whether a prepared result is shown to later transactions, or hidden until it's decided.
pub type Mode = leaning | waiting

// What the leader wants done. Its records have to be logged in this order.
pub data Effects {
  records: List<Record> = [],
  messages: List<Message> = [],
  events: List<Event> = [],
}

// How near a pending part is to committing. `yes` has the other shards' votes.
type Ballot { is_durable: Bool, has_voted: Bool = false, yes: Set<Shard> = Set() }

pub type Leader {
  shard: Shard,
  pub readonly term: Term,
  mode: Mode,
  ledger: Ledger,  // It runs ahead of the durable log.
  locks: Locks,
  ballots: Map<TxnId, Ballot>,                // one for each pending part
  refusals: Map<TxnId, List<Shard>> = Map(),  // those that aren't durable yet, with whom to tell

  // All that it has been given, which the claims measure it against.
  inherited: ProofOnly<Ledger>,
  heard: ProofOnly<List<ToShard>> = proof_only([]),
  durable: ProofOnly<List<Record>> = proof_only([]),
}
  // It commits only a durable part, for which every other shard has said yes.
  claim every part in @ledger.committed {
    @inherited.outcome(part.id) == :committed
      or (is_stored(part.id, @inherited, @durable)
        and every shard in part.shards { shard == @shard or has_agreed(shard, part.id, @heard) })
  }

  // A ballot records only what has happened.
  claim every id, ballot in @ballots {
    (if ballot.is_durable { is_stored(id, @inherited, @durable) })
      and every voter in ballot.yes { has_agreed(voter, id, @heard) }
  }
  claim every part in @ledger.pending {
    if @ballots.get(part.id) is some(ballot) and ballot.has_voted {
      ballot.is_durable and @ledger.is_supported(part)
    }
  }

  claim every id: TxnId {
    @ballots.has(id) == any part in @ledger.pending { part.id == id }
  }
  claim every id, _ in @refusals { @ledger.outcome(id) is none and not @ballots.has(id) }

  // An outcome never changes.
  claim every method {
    every id: TxnId {
      (old @ledger).outcome(id) is none or @ledger.outcome(id) == (old @ledger).outcome(id)
    }
  }
  claim every method {
    @shard == old @shard and @term == old @term and identical(@inherited, old @inherited)
  }

  // It doesn't forget what was given up, and so never grants that a lock.
  claim every method {
    every id in old @locks.given_up { @locks.given_up.has(id) }
  }

spec fn is_stored(id: TxnId, inherited: Ledger, durable: [Record]) -> Bool {
  inherited.is_pending(id) or any record in durable { record is :prepare(part) and part.id == id }
}

// Another leader's word that it has committed stands for all the votes.
spec fn has_agreed(voter: Shard, id: TxnId, heard: [ToShard]) -> Bool {
  heard.has(:yes(id, voter)) or heard.has(:decided(id, :committed))
}

// Whether every message that has been added since `before` is true of this leader.
spec fn Leader.stands_by(self, before: Effects, after: Effects) -> Bool {
  every sent in after.messages {
    was_sent(sent, before) or is_outcome(sent, @ledger) or @is_vote(sent) or @is_grant(sent)
  }
}

// The same, where all that's been added is outcomes.
spec fn adds_outcomes(before: Effects, after: Effects, ledger: Ledger) -> Bool {
  every sent in after.messages { was_sent(sent, before) or is_outcome(sent, ledger) }
}

spec fn was_sent(message: Message, out: Effects) -> Bool {
  any sent in out.messages { identical(sent, message) }
}

// An outcome is told only as the ledger has it.
spec fn is_outcome(message: Message, ledger: Ledger) -> Bool {
  match message {
    :to_crew(crew, :decided(id, outcome)) => crew == id.crew and ledger.outcome(id) == outcome
    :to_shard(_, :decided(id, outcome)) => ledger.outcome(id) == outcome
    else => false
  }
}

// A yes is for a part that's durable, and has seen all that it read from commit.
spec fn Leader.is_vote(self, message: Message) -> Bool {
  :to_shard(_, :yes(id, voter)) = message else return false
  voter == @shard
    and is_stored(id, @inherited, @durable)
    and (@ledger.outcome(id) == :committed or @ledger.may_commit(id))
}

// A grant goes to a lock's holder, with the ledger's reading of each of its materials.
spec fn Leader.is_grant(self, message: Message) -> Bool {
  :to_crew(crew, :granted(grant)) = message else return false
  lock = @locks.held.get(grant.id) else return false
  crew == grant.id.crew
    and grant.shard == @shard
    and grant.term == @term
    and grant.readings.size == lock.materials.size
    and every at, reading in grant.readings {
      reading.material == lock.materials[at] and @ledger.gives(reading)
    }
}

spec fn Leader.is_welcome(self, part: Part, granted_in: Term) -> Bool {
  granted_in == @term
    and @locks.held.has(part.id)
    and not @refusals.has(part.id)
    and @ledger.may_prepare(part)
}

// It turns away only a new transaction that has lost its lock, or whose readings are stale.
spec fn Leader.may_refuse(self, id: TxnId, message: ToShard) -> Bool {
  @is_new(id) and match message {
    :prepare(part, granted_in) =>
      part.id == id and granted_in <= @term and not @is_welcome(part, granted_in)
    :yes(voted, _) => voted == id and not @locks.held.has(id)
    else => false
  }
}

spec fn has_aborted(id: TxnId, before: Ledger, after: Ledger) -> Bool {
  before.outcome(id) != :aborted and after.outcome(id) == :aborted
}

spec fn leans_on_abort(part: Part, ledger: Ledger) -> Bool {
  any reading in part.readings {
    reading.writer is some(writer) and ledger.outcome(writer) == :aborted
  }
}

// Whether the leader has itself done what this record tells its replicas to do.
spec fn Leader.has_done(self, record: Record) -> Bool {
  match record {
    :prepare(part) => @ledger.is_pending(part.id) or @ledger.outcome(part.id) == :committed
    :commit(id) => @ledger.outcome(id) == :committed
    :abort(id) => @ledger.outcome(id) == :aborted
    :refuse(id) => @ledger.outcome(id) == :aborted or @refusals.has(id)
  }
}

// Whether that's so of every record that has been added since `before`.
spec fn Leader.answers_for(self, before: Effects, after: Effects) -> Bool {
  only_adds_records(before, after)
    and every at in before.records.size..after.records.size { @has_done(after.records[at]) }
}

// `ledger` has to hold the whole log, all of which is durable.
pub fn Leader.new(shard: Shard, term: Term, mode: Mode, take ledger: Ledger) -> Leader {
  claim identical(result.ledger, ledger) and identical(result.inherited, ledger)
  claim result.term == term and result.heard.is_empty() and result.durable.is_empty()

  ballots = Map.of(ledger.pending, part => (part.id, Ballot { is_durable: true }))
  Leader { shard, term, mode, inherited: proof_only(ledger), ledger, locks: Locks(), ballots }
}

pub fn Leader.is_idle(self) -> Bool {
  @ledger.pending.is_empty() and @locks.held.is_empty() and @refusals.is_empty()
}

pub fn Leader.receive(edit self, message: ToShard, edit out: Effects) {
  claim @stands_by(old out, out) and @answers_for(old out, out)
  claim identical(@heard, old @heard + [message]) and identical(@durable, old @durable)

  // It aborts only what another shard has aborted, or what it let lean on an abort.
  claim every id: TxnId {
    if has_aborted(id, old @ledger, @ledger) {
      match message {
        :decided(root, :aborted) => id == root
          or any part in old @ledger.pending { part.id == id and leans_on_abort(part, @ledger) }
        :prepare(part, granted_in) => id == part.id
          and granted_in == @term
          and (old self).is_new(id)
          and leans_on_abort(part, old @ledger)
        else => false
      }
    }
  }

  claim every id, _ in @refusals {
    (old @refusals).has(id) or (old self).may_refuse(id, message)
  }

  // It prepares a part just when that's new and current, and holds a lock from this term.
  claim every kept in @ledger.pending {
    (old @ledger.pending).has(kept)
      or (message is :prepare(part, granted_in)
        and kept == part
        and (old self).is_welcome(part, granted_in))
  }

  claim if message is :prepare(part, granted_in) and (old self).is_welcome(part, granted_in) {
    any record in out.records { record is :prepare(logged) and identical(logged, part) }
  }

  claim if message is :give_up(id) { @locks.given_up.has(id) and not @locks.held.has(id) }

  @heard = proof_only(@heard + [message])
  match message {
    :lock(lock) => if @is_new(lock.id) { @locks.request(lock) }
    :prepare(part, granted_in) => @prepare(part, granted_in, edit out)
    :release(id) => @locks.release(id)
    :give_up(id) => @locks.give_up(id)
    :yes(id, voter) => @count_vote(id, voter, edit out)
    :decided(id, outcome) => @learn_outcome(id, outcome, edit out)
  }

  prove adds_outcomes(old out, out, @ledger)
  @advance(edit out)
}

// Hears that one of its own records has become durable.
pub fn Leader.note_durable(edit self, record: Record, edit out: Effects) {
  claim @stands_by(old out, out) and @answers_for(old out, out)
  claim identical(@durable, old @durable + [record]) and identical(@heard, old @heard)

  // A refusal takes effect only now that it's durable, and undoes nothing that was prepared.
  claim every id: TxnId {
    if has_aborted(id, old @ledger, @ledger) {
      record == :refuse(id) and (old @refusals).has(id) and not (old @ledger).is_pending(id)
    }
  }

  claim every id, _ in @refusals { (old @refusals).has(id) }

  @durable = proof_only(@durable + [record])
  match record {
    :prepare(part) => if edit @ballots.get(part.id) is some(ballot) { ballot.is_durable = true }
    :refuse(id) => if @refusals.get(id) is some(shards) { @undo(id, shards, :lock_lost, edit out) }
    :commit(_) | :abort(_) => {}
  }

  @advance(edit out)
}

// Repeats whatever hasn't been answered, in case it was lost.
pub fn Leader.tick(edit self, edit out: Effects) {
  claim @stands_by(old out, out) and @answers_for(old out, out)
  claim identical(@heard, old @heard) and identical(@durable, old @durable)
  claim only_commits(old @ledger, @ledger) and identical(@refusals, old @refusals)

  @advance(edit out)
  for _, lock in @locks.held {
    invariant @stands_by(old out, out)

    @send_grant(lock, edit out)
  }

  for part in @ledger.pending {
    invariant @stands_by(old out, out)

    if @ballots[part.id].has_voted { @tell(part.shards, :yes(part.id, @shard), edit out) }
  }
}

// Whether this leader has yet to prepare, refuse or decide the transaction.
fn Leader.is_new(self, id: TxnId) -> Bool {
  @ledger.outcome(id) is none and not @ballots.has(id) and not @refusals.has(id)
}

fn Leader.prepare(edit self, part: Frozen<Part>, granted_in: Term, edit out: Effects) {
  // A later leader granted this, and is left to answer it. If this one told crews of aborts that
  // its successor hasn't heard of, they would pile retries onto the doomed work there.
  if granted_in > @term { return }

  if not @is_new(part.id) {
    @reply_if_decided(part.id, edit out)
  } else if granted_in < @term {
    // Even if it leaned on an abort. The earlier leader may still be showing that work, so a crew
    // that was told at once would go straight back and lean on it again.
    @refuse(part.id, part.shards, edit out)
  } else if @ledger.aborted_writer(part) is some(writer) {
    @abort(part.id, part.shards, :leaned_on(writer), edit out)
  } else if not @locks.is_held_by(part.id) {
    @refuse(part.id, part.shards, edit out)
  } else if not @ledger.is_current(part) {
    // It gave up the lock that it read under, and a late copy of its request has won another.
    @refuse(part.id, part.shards, edit out)
  } else {
    @ledger.prepare(part)
    @ballots[part.id] = Ballot { is_durable: false }
    @locks.release(part.id)
    out.records.push(:prepare(part))
    out.events.push(:prepared(part))
  }
}

fn Leader.count_vote(edit self, id: TxnId, voter: Shard, edit out: Effects) {
  proved require @heard.has(:yes(id, voter))

  if edit @ballots.get(id) is some(ballot) {
    ballot.yes.add(voter)
  } else if @ledger.outcome(id) is some(outcome) {
    @tell([voter], :decided(id, outcome), edit out)
  } else if @is_new(id) and not @locks.is_held_by(id) {
    // A transaction gets all its locks before any shard prepares it, so it has lost this one.
    @refuse(id, [voter], edit out)
  }
}

fn Leader.learn_outcome(edit self, id: TxnId, outcome: Outcome, edit out: Effects) {
  proved require @heard.has(:decided(id, outcome))

  match outcome {
    :committed => if @ledger.pending.first_where(part => part.id == id) is some(part) {
      @ballots[id].yes.extend(part.shards)
    }
    :aborted => if @ledger.outcome(id) is none { @abort(id, [], :other_shard, edit out) }
  }
}

spec fn only_commits(before: Ledger, after: Ledger) -> Bool {
  every id: TxnId {
    after.outcome(id) == before.outcome(id)
      or (before.outcome(id) is none and after.outcome(id) == :committed)
  } and every part in after.pending { before.pending.has(part) }
}

// Each of these ballots is still open, unless its part has committed.
spec fn Leader.keeps(self, ballots: Map<TxnId, Ballot>) -> Bool {
  every id, _ in ballots { @ballots.has(id) or @ledger.outcome(id) == :committed }
}

spec fn only_adds_records(before: Effects, after: Effects) -> Bool {
  before.records.size <= after.records.size
    and every at, record in before.records { identical(after.records[at], record) }
}

fn Leader.advance(edit self, edit out: Effects) {
  claim identical(self, Leader { ..old self, ledger: @ledger, ballots: @ballots, locks: @locks })
  claim only_commits(old @ledger, @ledger) and @stands_by(old out, out)
  claim @answers_for(old out, out) and @keeps(old @ballots)

  @commit_ready(edit out)
  @grant_locks(edit out)
}

// Votes for and commits every part that's ready. A part only leans on older ones, so one pass
// commits a whole chain.
fn Leader.commit_ready(edit self, edit out: Effects) {
  claim identical(self, Leader { ..old self, ledger: @ledger, ballots: @ballots })
  claim only_commits(old @ledger, @ledger) and @answers_for(old out, out)
  claim @keeps(old @ballots)
  claim every sent in out.messages {
    was_sent(sent, old out) or is_outcome(sent, @ledger) or @is_vote(sent)
  }

  var at = 0
  while @ledger.pending.get(at) is some(part) {
    invariant only_commits(old @ledger, @ledger) and @answers_for(old out, out)
    invariant @keeps(old @ballots)

    // Later commits leave the earlier votes and replies true.
    invariant every sent in out.messages {
      was_sent(sent, old out) or is_outcome(sent, @ledger) or @is_vote(sent)
    }

    if not @may_vote(part) {
      at += 1
      continue
    }

    if not replace(edit @ballots[part.id].has_voted, true) {
      @tell(part.shards, :yes(part.id, @shard), edit out)
      out.events.push(:voted(part.id))
    }

    is_unanimous = part.shards.all(shard => shard == @shard or @ballots[part.id].yes.has(shard))
    if is_unanimous { @commit(part.id, edit out) } else { at += 1 }
  }
}

fn Leader.grant_locks(edit self, edit out: Effects) {
  claim identical(self, Leader { ..old self, locks: @locks })
  claim identical(out.records, old out.records)
  claim every sent in out.messages { was_sent(sent, old out) or @is_grant(sent) }

  granted = @locks.grant(material => @mode == :waiting and @ledger.writer(material) is not none)
  for lock in granted {
    @send_grant(lock, edit out)
    out.events.push(:granted(lock.id))
  }
}

// A yes can't be taken back, so it waits until no failure of this shard could undo the part.
fn Leader.may_vote(self, part: Part) -> Bool {
  @ballots[part.id].is_durable and @ledger.is_supported(part)
}

fn Leader.commit(edit self, id: TxnId, edit out: Effects) {
  proved require @ledger.may_commit(id) and is_stored(id, @inherited, @durable)
  proved require every part in @ledger.pending {
    every shard in part.shards {
      part.id != id or shard == @shard or has_agreed(shard, id, @heard)
    }
  }

  claim identical(self, Leader { ..old self, ledger: @ledger, ballots: @ballots })
  claim only_commits(old @ledger, @ledger) and adds_outcomes(old out, out, @ledger)
  claim identical(out.records, old out.records + [Record.commit(id)])
  claim @ledger.outcome(id) == :committed and @keeps(old @ballots)
  claim every sent: Message {
    if (old self).is_vote(sent) { @is_vote(sent) }
  }

  @ledger.commit(id)
  _ = @ballots.swap_remove(id)
  out.records.push(:commit(id))
  out.events.push(:committed(id))
  @reply_if_decided(id, edit out)
}

// Turns away a transaction that has lost its lock, or whose readings are stale. Nobody is told
// until that's durable, because this leader may have been replaced by one that has prepared it.
fn Leader.refuse(edit self, id: TxnId, shards: [Shard], edit out: Effects) {
  proved require @is_new(id)

  @refusals[id] = shards
  @locks.release(id)
  out.records.push(:refuse(id))
}

// Aborts a transaction that's already certain never to commit. That needn't wait for replication.
// If it did, new work would pile onto the transaction's other parts as fast as it was undone.
fn Leader.abort(edit self, id: TxnId, shards: [Shard], cause: Cause, edit out: Effects) {
  proved require @ledger.outcome(id) is none

  out.records.push(:abort(id))
  @undo(id, shards, cause, edit out)
}

fn Leader.undo(edit self, id: TxnId, shards: [Shard], cause: Cause, edit out: Effects) {
  proved require @ledger.outcome(id) is none
  claim adds_outcomes(old out, out, @ledger) and identical(out.records, old out.records)
  claim @ledger.outcome(id) == :aborted
  claim every part in @ledger.pending { (old @ledger.pending).has(part) }
  claim every other, _ in @refusals { (old @refusals).has(other) }
  claim every other: TxnId {
    if other != id and has_aborted(other, old @ledger, @ledger) {
      (old @ledger).is_pending(id)
        and any part in old @ledger.pending { part.id == other and leans_on_abort(part, @ledger) }
    }
  }

  undone = @ledger.abort(id)
  _ = @refusals.swap_remove(id)
  close_ballots(edit @ballots, undone)

  spec settled = self
  @announce_abort(id, shards, cause, edit out)
  for part in undone {
    invariant identical(self, Leader { ..settled, locks: @locks })
    invariant adds_outcomes(old out, out, @ledger)

    if part.id == id { continue }
    writer = @ledger.aborted_writer(part) else panic("only what leans on an abort is undone")
    @announce_abort(part.id, part.shards, :leaned_on(writer), edit out)
  }
}

fn close_ballots(edit ballots: Map<TxnId, Ballot>, parts: [Part]) {
  claim every id: TxnId {
    if any part in parts { part.id == id } {
      not ballots.has(id)
    } else {
      identical(ballots.get(id), (old ballots).get(id))
    }
  }

  for part in parts { _ = ballots.swap_remove(part.id) }
}

fn Leader.announce_abort(edit self, id: TxnId, shards: [Shard], cause: Cause, edit out: Effects) {
  proved require @ledger.outcome(id) == :aborted
  claim identical(self, Leader { ..old self, locks: @locks })
  claim adds_outcomes(old out, out, @ledger)

  @locks.release(id)
  @tell(shards, :decided(id, :aborted), edit out)
  @reply_if_decided(id, edit out)
  out.events.push(:aborted(id, cause))
}

// This is the only place where a crew is told an outcome.
fn Leader.reply_if_decided(self, id: TxnId, edit out: Effects) {
  outcome = @ledger.outcome(id) else return
  out.messages.push(:to_crew(id.crew, :decided(id, outcome)))
}

fn Leader.send_grant(self, lock: Lock, edit out: Effects) {
  readings = lock.materials.map(material => @ledger.reading(material))
  grant = Grant { id: lock.id, shard: @shard, term: @term, readings }
  out.messages.push(:to_crew(lock.id.crew, :granted(grant)))
}

fn Leader.tell(self, shards: [Shard], message: ToShard, edit out: Effects) {
  claim identical(out, Effects { ..old out, messages: out.messages })
  claim every sent in out.messages {
    was_sent(sent, old out) or (sent is :to_shard(_, told) and identical(told, message))
  }

  for shard in shards {
    if shard != @shard { out.messages.push(:to_shard(shard, message)) }
  }
}
