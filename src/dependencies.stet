// Finds the dependency chains and the cascaded aborts in a run's history.
import ./history { Attempt, History, Step }
import ./transactions { TxnId }

// The longest line of unanswered transactions that this one joined when it was submitted. Each
// leans on the one before it, and this one comes last.
pub fn chain(history: History, attempt: Attempt) -> List<TxnId> {
  // Level n holds all that can be reached in exactly n links.
  var levels = List<Set<TxnId>>(), level = Set.of([attempt.submission.id])
  while not level.is_empty() {
    var below = Set<TxnId>()
    for id in level {
      writers = history.attempts[id].writers()
      below.extend(writers.filter(writer => is_open(history.attempts[writer], attempt.submitted)))
    }

    levels.push(replace(edit level, below))
  }

  var line = List<TxnId>()
  for _, ids in reverse levels {
    next = ids.keys().first_where(id => match line.last() {
      some(previous) => history.attempts[id].writers().has(previous)
      none => true
    }) else panic("each level was reached from the one above it")

    line.push(next)
  }

  line
}

fn is_open(attempt: Attempt, step: Step) -> Bool { attempt.replies.all(reply => reply.step > step) }

// A transaction that a failure aborted, and those that fell because they were built on it.
pub data Cascade { root: TxnId, dependents: List<TxnId> = [] }

// Puts each aborted transaction in one cascade. If it read from several aborted ones, it joins the
// cascade of the first.
pub fn cascades(history: History) -> List<Cascade> {
  var found = List<Cascade>(), cascade_of = Map<TxnId, Size>()
  for id, attempt in history.attempts {
    if attempt.outcome() != :aborted { continue }
    if attempt.writers().filter_map(writer => cascade_of.get(writer)).first() is some(at) {
      found[at].dependents.push(id)
      cascade_of[id] = at
    } else {
      cascade_of[id] = found.size
      found.push(Cascade { root: id })
    }
  }

  found
}
