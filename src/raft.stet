// The replicated log of one shard, by the Raft algorithm. It has no clock or network of its own:
// the caller ticks it about once per round trip, and carries its messages.
import random

pub type Peer = Size
pub type Term = Size

// A new leader begins with an entry that has no record, to settle the entries that it inherited.
pub data Entry<R> { term: Term, record: R? }

pub data Message<R> { from: Peer, to: Peer, term: Term, body: Body<R> }

pub type Body<R> =
  | ask_for_vote(last_term: Term, log_size: Size)
  | vote
  | append(Batch<R>)
  | stored(log_size: Size)
  | rejected(resend_from: Size)

// The entries from position `start` on, which follow one of `previous_term`.
pub data Batch<R> { start: Size, previous_term: Term, entries: List<Entry<R>>, durable: Size }

// What a leader knows about one replica's log.
type Progress {
  sent: Size,
  stored: Size = 0,
  // After a loss, every batch in flight is rejected, and only the first should cause a resend.
  has_resent_this_tick: Bool = false,
}

type Role = follower | candidate(votes: Set<Peer>) | leader(List<Progress>)

pub type Raft<R> {
  me: Peer,
  group_size: Size,
  patience: Size,  // the fewest ticks without word of a leader before it stands for election
  rng: random.Rng,

  // These are on disk, and survive a crash.
  pub readonly term: Term = 1,
  voted_for: Peer? = 0,
  pub readonly log: List<Entry<R>> = [],
  pub readonly durable: Size = 0,  // this many entries are known to be in every future leader's log

  role: Role = :follower,
  ticks_to_election: Int = 0,
  outbox: List<Message<R>> = [],
}
  claim @durable <= @log.size
  claim if @role is :leader(progress) { progress.size == @group_size }

  // What it knows to be durable stays as it is.
  claim every method {
    old @durable <= @durable and every at in 0..old @durable { identical(@log[at], (old @log)[at]) }
  }

  // A leader counts entries as durable only when most of the group has stored them.
  claim every method {
    if @durable != old @durable and @role is :leader(progress) {
      2 * progress.count(each => each.stored >= @durable) > @group_size
    }
  }

  // It never goes back to an earlier term, or changes its vote within one.
  claim every method {
    @term > old @term
      or (@term == old @term and (old @voted_for is none or @voted_for == old @voted_for))
  }

// A group starts as if it had elected replica 0.
pub fn Raft.new<R: Copy + Owned>(
  me: Peer,
  group_size: Size,
  patience: Size,
  take rng: random.Rng,
) -> Raft<R> {
  require me < group_size and patience > 0

  var raft = Raft<R> { me, group_size, patience, rng }
  raft.postpone_election()
  if me == 0 {
    raft.role = :leader(List.filled(group_size, Progress { sent: 0 }))
  }

  raft
}

// Whether it leads, and knows that all it inherited from earlier leaders is durable.
pub fn Raft.is_serving(self) -> Bool {
  @role is :leader(_) and (@term == 1 or @term_before(@durable) == @term)
}

// Forgets what a crash would lose.
pub fn Raft.restart(edit self) {
  @role = :follower
  @outbox.clear()
  @postpone_election()
}

pub fn Raft.propose(edit self, take record: R) {
  require @is_serving()

  @append_own(record)
}

// Returns the messages to send. Records that were proposed together travel together.
pub fn Raft.take_messages<R: Copy + Owned>(edit self) -> List<Message<R>> {
  for peer in @others() {
    if @role is :leader(progress) and progress[peer].sent < @log.size { @send_batch(peer) }
  }

  replace(edit @outbox, [])
}

pub fn Raft.tick<R: Copy + Owned>(edit self) {
  if edit @role is :leader(progress) {
    for edit each in progress { each.has_resent_this_tick = false }
    for peer in @others() { @send_batch(peer) }
    return
  }

  @ticks_to_election -= 1
  if @ticks_to_election == 0 { @stand_for_election() }
  @ask_for_votes()
}

pub fn Raft.receive<R: Copy + Owned>(edit self, message: Message<R>) {
  from message

  // A stale sender isn't answered. It learns the new term from the new leader's heartbeats.
  if message.term < @term { return }
  if message.term > @term {
    @term = message.term
    @voted_for = none
    @role = :follower
  }

  match message.body {
    :ask_for_vote(last_term, log_size) => @consider_candidate(message.from, last_term, log_size)
    :vote => @count_vote(message.from)
    :append(batch) => @store_batch(message.from, batch)
    :stored(log_size) => @note_stored(message.from, log_size)
    :rejected(resend_from) => @resend(message.from, resend_from)
  }
}

fn Raft.others(self) -> List<Peer> {
  List.filled_by(@group_size, peer => Size(peer)).filter(peer => peer != @me)
}

fn Raft.majority(self) -> Int { @group_size / 2 + 1 }

fn Raft.term_before(self, position: Size) -> Term {
  if position == 0 { 0 } else { @log[position - 1].term }
}

fn Raft.send(edit self, to: Peer, take body: Body<R>) {
  @outbox.push(Message { from: @me, to, term: @term, body })
}

// Elections

fn Raft.postpone_election(edit self) {
  @ticks_to_election = @patience + @rng.below(2 * @group_size)
}

fn Raft.stand_for_election(edit self) {
  @term += 1
  @voted_for = @me
  @role = :candidate(Set())
  @postpone_election()
  @count_vote(@me)
}

// A candidate asks at every tick, since a large group would seldom elect one at the first try.
fn Raft.ask_for_votes(edit self) {
  :candidate(votes) = @role else return
  for peer in @others().filter(other => not votes.has(other)) {
    @send(peer, :ask_for_vote(@term_before(@log.size), @log.size))
  }
}

fn Raft.consider_candidate(edit self, candidate: Peer, last_term: Term, log_size: Size) {
  is_up_to_date = (last_term, log_size) >= (@term_before(@log.size), @log.size)
  if not is_up_to_date or (@voted_for else candidate) != candidate { return }

  @voted_for = candidate
  @postpone_election()
  @send(candidate, :vote)
}

fn Raft.count_vote(edit self, voter: Peer) {
  majority = @majority()
  :candidate(votes) = edit @role else return
  votes.add(voter)
  if votes.size < majority { return }

  @role = :leader(List.filled(@group_size, Progress { sent: @log.size }))
  @append_own(none)
}

// Replication

fn Raft.append_own(edit self, take record: R?) {
  @log.push(Entry { term: @term, record })
  @note_stored(@me, @log.size)
}

// Sends the entries that the peer hasn't been sent. With none, it's a heartbeat.
fn Raft.send_batch<R: Copy + Owned>(edit self, peer: Peer) {
  :leader(progress) = edit @role else panic("only a leader sends entries")
  start = replace(edit progress[peer].sent, @log.size)
  previous_term = @term_before(start)
  @send(peer, :append(Batch { start, previous_term, entries: @log[start..], durable: @durable }))
}

fn Raft.store_batch<R: Copy + Owned>(edit self, leader: Peer, batch: Batch<R>) {
  from batch

  @role = :follower
  @postpone_election()
  if batch.start > @log.size or @term_before(batch.start) != batch.previous_term {
    @send(leader, :rejected(@durable))
    return
  }

  // Only a conflict cuts the log, since a late batch may be shorter than what's stored.
  for offset, entry in batch.entries {
    position = batch.start + offset
    if position < @log.size and @log[position].term != entry.term {
      if position < @durable { panic("every leader has the entries that are durable") }
      @log.truncate(position)
    }

    if position == @log.size { @log.push(entry) }
  }

  end = batch.start + batch.entries.size
  @durable = max(@durable, min(batch.durable, end))
  @send(leader, :stored(end))
}

fn Raft.note_stored(edit self, peer: Peer, log_size: Size) {
  // Entries become durable only when most of the group has stored one of this term.
  claim @durable == old @durable
    or (@role is :leader(progress)
      and 2 * progress.count(each => each.stored >= @durable) > @group_size
      and @log[@durable - 1].term == @term)

  majority = @majority()
  :leader(progress) = edit @role else return
  progress[peer].stored = max(progress[peer].stored, log_size)

  // An earlier leader's entry can still be overwritten when a majority has it, until an entry of
  // this term follows it.
  sizes = progress.map(each => each.stored).sorted()
  on_majority = sizes[@group_size - majority]
  proof count_from(sizes, @group_size - majority)
  if on_majority > @durable and @term_before(on_majority) == @term { @durable = on_majority }
}

proof fn count_from(sizes: [Size], at: Int) {
  require 0 <= at < sizes.size and every i in at..sizes.size { sizes[i] >= sizes[at] }
  claim sizes.count(size => size >= sizes[at]) >= sizes.size - at
}

fn Raft.resend(edit self, peer: Peer, resend_from: Size) {
  :leader(progress) = edit @role else return
  edit follower = progress[peer]
  if follower.has_resent_this_tick { return }
  follower.has_resent_this_tick = true
  follower.sent = max(follower.stored, resend_from)
}
