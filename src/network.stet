// A simulated network and clock: a queue of things that are due, in order of time.
import random

pub type Percent = Int where 0 <= it <= 100

// The upper limit keeps a long run's clock far from the end of a Duration's range.
pub type Delay = Duration where 1us <= it <= 1m, "must be from 1us to 1m"

pub data Conditions {
  hop: Delay,          // the mean time to reach a crew or another shard
  replication: Delay,  // the time from one replica to another, including its write to disk
  loss: Percent = 0,
  repeats: Percent = 0,  // how many messages also arrive a second time, much later
}

// A little more than the slowest round trip. Every timeout is a number of these.
pub fn Conditions.tick(self) -> Duration { max(@replication * 5, @hop * 8) / 2 }

const min_patience = 4
const max_patience = 20  // The longest outages should still bring on an election.
const false_alarm_chance = 0.00001

// How many ticks of silence a replica bears before it may stand for election. A job on many shards
// needs all their leaders to last, so it has to be rare for that many heartbeats to be lost in a
// row.
pub fn Conditions.patience(self) -> Size {
  var ticks: Size = min_patience
  while ticks < max_patience and (F64(@loss) / 100.0).powi(ticks) > false_alarm_chance {
    ticks += 1
  }

  ticks
}

// Hops vary, and may overtake each other. Replication is a stream, and keeps its order.
pub type Link = hop | replication

const max_repeat_ticks = 20

type Due<T> { time: Duration, order: Size, item: T }

pub type Network<T> {
  conditions: Conditions,
  rng: random.Rng,
  pub readonly now: Duration = 0s,
  queue: Heap<Due<T>>,
  last: Heap<Due<T>>,  // timers that let all else at their time go first
  scheduled: Size = 0,
}

pub fn Network.new<T: Owned>(conditions: Conditions, take rng: random.Rng) -> Network<T> {
  Network { conditions, rng, queue: Heap(), last: Heap() }
}

pub fn Network.send<T: Copy + Owned>(edit self, link: Link, take item: T) {
  hop = @conditions.hop
  delay = match link {
    :hop => hop / 2 + @up_to(hop)
    :replication => @conditions.replication
  }

  if @rng.below(100) < @conditions.repeats {
    @schedule(delay + @up_to(@conditions.tick() * max_repeat_ticks), item)
  }

  if @rng.below(100) >= @conditions.loss { @schedule(delay, item) }
}

pub fn Network.stop_losing(edit self) { @conditions.loss = 0 }

// Loses about half of these messages, as when their sender dies with some still unsent.
pub fn Network.lose_some<T: Owned>(edit self, is_at_risk: fn(T) -> Bool) {
  @queue.retain(due => not is_at_risk(due.item) or @rng.below(2) == 0, is_before)
}

// Sets a timer, which is never lost or repeated.
pub fn Network.schedule<T: Owned>(edit self, delay: Duration, take item: T) {
  @queue.push(Due { time: @now + delay, order: @scheduled, item }, is_before)
  @scheduled += 1
}

// Sets a timer that waits for all else that's due at the same time, even if that's set later.
pub fn Network.schedule_last<T: Owned>(edit self, delay: Duration, take item: T) {
  @last.push(Due { time: @now + delay, order: @scheduled, item }, is_before)
  @scheduled += 1
}

// Moves the clock on to the next thing that's due, and returns it.
pub fn Network.next<T: Owned>(edit self) -> T? {
  edit source = if @is_last_next() { @last } else { @queue }
  due = try source.pop(is_before)
  @now = due.time
  due.item
}

// Whether nothing else is due by the time of the first timer that goes last.
fn Network.is_last_next(self) -> Bool {
  timer = @last.peek() else return false
  other = @queue.peek() else return true
  timer.time < other.time
}

// A random time from zero to `limit`.
pub fn Network.up_to(edit self, limit: Duration) -> Duration {
  @rng.between(0, limit.micros()) * 1us
}

fn is_before<T>(a: Due<T>, b: Due<T>) -> Bool { (a.time, a.order) < (b.time, b.order) }
