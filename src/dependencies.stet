// Finds the dependency chains and the cascaded aborts in a run's history.
import graph
import ./history { Attempt, History, Step }
import ./transactions { TxnId }

// The longest line of unanswered transactions that this one joined when it was submitted. Each
// leans on the one before it, and this one comes last.
pub fn chain(history: History, attempt: Attempt) -> List<TxnId> {
  below = graph.reachable([attempt.submission.id], id => {
    writers = history.attempts[id].writers()
    writers.filter(writer => is_open(history.attempts[writer], attempt.submitted))
  })

  // The length of the longest line that ends at each. A writer is older than its readers.
  var lengths = Map<TxnId, Int>()
  for id in below.keys().sorted_by(id => history.attempts[id].submitted) {
    writers = history.attempts[id].writers()
    lengths[id] = 1 + (writers.filter_map(writer => lengths.get(writer)).max() else 0)
  }

  var line = List<TxnId>(), next: TxnId? = attempt.submission.id
  while next is some(id) {
    line.push(id)
    next =
      history.attempts[id].writers().first_where(writer => lengths.get(writer) == lengths[id] - 1)
  }

  line.reversed()
}

fn is_open(attempt: Attempt, step: Step) -> Bool { attempt.replies.all(reply => reply.step > step) }

// A transaction that a failure aborted, and those that fell because they were built on it.
pub data Cascade { root: TxnId, dependents: List<TxnId> = [] }

// Puts each aborted transaction in one cascade. If it read from several aborted ones, it joins the
// cascade of the first. One that its crew had dropped begins none: it needed no failure to abort,
// and changed nothing that others could lean on.
pub fn cascades(history: History) -> List<Cascade> {
  var found = List<Cascade>(), cascade_of = Map<TxnId, Size>()
  dropped = history.dropped()
  for id, attempt in history.attempts {
    if attempt.outcome() != :aborted { continue }
    if attempt.writers().filter_map(writer => cascade_of.get(writer)).first() is some(at) {
      found[at].dependents.push(id)
      cascade_of[id] = at
    } else if not dropped.has(id) {
      cascade_of[id] = found.size
      found.push(Cascade { root: id })
    }
  }

  found
}
