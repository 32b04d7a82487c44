// Describes a run one event at a time, for --trace.
import ./crew { Submission }
import ./protocol { Event }
import ./report { milliseconds, node_name, signed }
import ./simulation { Sighting }
import ./transactions { Changes, Reading }
import ./workload { material_name }

// Returns none for a sighting that a trace leaves out.
pub fn line(time: Duration, sighting: Sighting) -> Text? {
  what = match sighting {
    :replica(node, event) => "{node_name(node)} {action(event)}"
    :crew(:submitted(submission)) => "crew {submission.id.crew} {submitted(submission)}"
    :crew(:heard(id, outcome)) => "crew {id.crew} hears that {id} {outcome.name}"
    :crew(:began(_, _)) | :crew(:finished(_, _)) => return none
    :strike(node, failure) => "FAILURE: {node_name(node)} {failure}"
    :recovery(node) => "{node_name(node)} is back"
  }

  "{milliseconds(time).pad_start(12)}  {what}"
}

fn action(event: Event) -> Text {
  match event {
    :granted(id) => "grants {id} its lock"
    :prepared(part) => "prepares {part.id}: {amounts(part.changes)}"
    :stored(id, _) => "knows that {id} is durable"
    :voted(id) => "votes yes for {id}"
    :committed(id) => "commits {id}"
    :aborted(id, :lock_lost) => "aborts {id}, whose lock was lost"
    :aborted(id, :leaned_on(writer)) => "aborts {id}, which leaned on {writer}"
    :aborted(id, :other_shard) => "aborts {id}, as another shard did"
    :elected(term) => "takes over, in term {term}"
  }
}

fn submitted(submission: Submission) -> Text {
  readings = submission.grants.flat_map(grant => grant.readings).map(seen).join(", ")
  shortage = if submission.changes.is_empty() { ", which is too little" } else { "" }
  "submits {submission.id}, having read {readings}{shortage}"
}

fn seen(reading: Reading) -> Text {
  count = "{material_name(reading.material)} = {reading.count}"
  if reading.writer is some(writer) { "{count} (leaning on {writer})" } else { count }
}

fn amounts(changes: Changes) -> Text {
  if changes.is_empty() { return "no change" }
  changes.map((material, amount) => "{material_name(material)} {signed(amount)}").join(", ")
}
