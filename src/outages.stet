// Decides which leaders the scheduled failures strike, and knows which replicas are failed now.
import ./failures { Failure, Kind, Schedule }
import ./history { History, Node }
import ./protocol { Event }
import ./raft { Peer, Term }

// A replica's time as its shard's leader. Every shard starts as if it had elected replica 0.
type Reign { peer: Peer = 0, term: Term = 1 }

pub type Outages {
  schedule: Schedule,
  reigns: List<Reign>,  // each shard's newest
  failed: Map<Node, Kind> = Map(),
}

pub fn Outages.new(take schedule: Schedule, shard_count: Size) -> Outages {
  Outages { schedule, reigns: List.filled(shard_count, Reign {}) }
}

pub fn Outages.is_crashed(self, node: Node) -> Bool { @failed.get(node) == :crash }

pub fn Outages.is_cut_off(self, node: Node) -> Bool { @failed.get(node) == :cut_off }

pub fn Outages.begin(edit self, node: Node, kind: Kind) { @failed[node] = kind }

pub fn Outages.end(edit self, node: Node) { _ = @failed.swap_remove(node) }

// Hears what a replica did in one step, and returns the failure that's now to strike it, if any.
// It has to hear of every step, since that's how it knows who leads.
pub fn Outages.follow_step(edit self, node: Node, events: [Event], history: History) -> Failure? {
  if events.is_empty() { return none }  // Most steps have none.
  for event in events {
    if event is :elected(term) { @note_elected(node, term) }
  }

  if not @is_working_leader(node) { return none }
  @schedule.take_triggered(node.shard, events, history.jobs_finished(), id => history.job_of(id))
}

// A late message can make a replica take over in a term that has already ended.
fn Outages.note_elected(edit self, node: Node, term: Term) {
  if term > @reigns[node.shard].term { @reigns[node.shard] = Reign { peer: node.peer, term } }
}

// A replica that has been replaced goes on acting as leader until it hears of that.
fn Outages.is_working_leader(self, node: Node) -> Bool {
  @reigns[node.shard].peer == node.peer and not @failed.has(node)
}
