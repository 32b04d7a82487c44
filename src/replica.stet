// One node of a shard: a copy of the log, the ledger that it adds up to, and sometimes a leader.
import random
import ./leader { Effects, Leader, Mode }
import ./ledger { Ledger }
import ./protocol { Event, Message, Record, ToShard }
import ./raft { Peer, Raft }
import ./transactions { Shard, TxnId }

pub type Replication = raft.Message<Record>

pub data Output { messages: List<Message>, replication: List<Replication>, events: List<Event> }

pub type Replica {
  shard: Shard,
  mode: Mode,
  raft: Raft<Record>,
  pub readonly ledger: Ledger,  // the first `applied` entries of the log, which are durable
  applied: Size = 0,
  leader: Leader?,
}
  claim @applied <= @raft.durable

pub data Seat { shard: Shard, peer: Peer, group_size: Size } where peer < group_size

pub fn Replica.new(
  seat: Seat,
  mode: Mode,
  patience: Size,
  take ledger: Ledger,
  take rng: random.Rng,
) -> Replica {
  log = Raft<Record>.new(seat.peer, seat.group_size, patience, rng)
  leader: Leader? = if log.is_serving() { Leader(seat.shard, log.term, mode, ledger) } else { none }
  Replica { shard: seat.shard, mode, raft: log, ledger, leader }
}

// Crews and other shards send to every replica, and only one that leads takes any notice.
pub fn Replica.receive(edit self, message: ToShard) -> Output {
  var effects = Effects {}
  if edit @leader is some(leader) { leader.receive(message, edit effects) }
  @finish_step(effects)
}

pub fn Replica.receive_replication(edit self, message: Replication) -> Output {
  @raft.receive(message)
  @finish_step(Effects {})
}

pub fn Replica.tick(edit self) -> Output {
  var effects = Effects {}
  @raft.tick()
  if edit @leader is some(leader) { leader.tick(edit effects) }
  @finish_step(effects)
}

// Loses all that isn't on disk.
pub fn Replica.crash(edit self) {
  @raft.restart()
  @leader = none
}

pub fn Replica.is_leader(self) -> Bool { @leader is not none }

// Whether this transaction's part is on its disk, at this position in the log.
pub fn Replica.has_logged(self, id: TxnId, position: Size) -> Bool {
  @raft.log.get(position)?.record is some(:prepare(part)) and part.id == id
}

// Whether it has nothing left to do, and has applied all that `leader` has logged.
pub fn Replica.is_at_rest_with(self, leader: Replica) -> Bool {
  is_busy = @leader is some(own) and not own.is_idle()
  not is_busy and @raft.term == leader.raft.term and @applied == leader.raft.log.size
}

// Brings the log, the ledger and the leader into line with each other, and returns all that the
// step has to send. A leader that has lost its place goes first, so that it hears of no more
// records. A new one comes last, since it starts from a ledger that holds the whole log.
fn Replica.finish_step(edit self, take effects: Effects) -> Output {
  if not @raft.is_serving() { @leader = none }

  first_applied = @applied
  @log_and_apply(edit effects)
  if @raft.is_serving() and @leader is none { @take_over(first_applied, edit effects) }
  Output { messages: effects.messages, replication: @raft.take_messages(), events: effects.events }
}

// Logs the leader's records, and applies what has become durable. Each can lead to more of the
// other, since a lone replica's records are durable at once.
fn Replica.log_and_apply(edit self, edit effects: Effects) {
  loop {
    for record in take replace(edit effects.records, []) { @raft.propose(record) }
    if @applied == @raft.durable { break }
    if @raft.log[@applied].record is some(record) { @apply(record, edit effects) }
    @applied += 1
  }
}

// Starts to lead. The entries from `first_applied` on were found to be durable in this same step.
fn Replica.take_over(edit self, first_applied: Size, edit effects: Effects) {
  @leader = Leader(@shard, @raft.term, @mode, @ledger)
  effects.events.push(:elected(@raft.term))
  effects.events.append(inherited_refusals(@raft.log[first_applied..@applied]))
}

// The leader that logged a refusal may have failed before it could announce the abort, so its
// successor reports each one that it finds.
fn inherited_refusals(entries: [raft.Entry<Record>]) -> List<Event> {
  entries.filter_map(entry => {
    some(:refuse(id)) = entry.record else return none
    Event.inherited_refusal(id)
  })
}

// Whether the record can come next. A leader is proved to keep to this in its own ledger, but the
// log that brings its records here is only tested.
fn may_apply(ledger: Ledger, record: Record) -> Bool {
  match record {
    :prepare(part) =>
      ledger.outcome(part.id) is none and not ledger.is_pending(part.id) and ledger.is_current(part)
    :commit(id) => ledger.may_commit(id)
    :abort(id) | :refuse(id) => ledger.outcome(id) != :committed
  }
}

fn Replica.apply(edit self, record: Record, edit effects: Effects) {
  // This is where a leader hears that a record is durable.
  proved require any entry in @raft.log[..@raft.durable] {
    entry.record is some(logged) and identical(logged, record)
  }

  claim before Leader.note_durable(_, told, _) { identical(told, record) }

  if not may_apply(@ledger, record) { panic("the log has a record that no leader could have made") }

  match record {
    :prepare(part) => {
      @ledger.prepare(part)
      effects.events.push(:stored(part.id, @applied))
    }
    :commit(id) => @ledger.commit(id)
    :abort(id) | :refuse(id) => @ledger.abort(id)
  }

  if edit @leader is some(leader) { leader.note_durable(record, edit effects) }
}
