// Describes a run one event at a time, for --trace.
import ./crew { Submission }
import ./history { Sighting }
import ./labels { Labels, milliseconds, node_name, signed }
import ./protocol { Event }
import ./transactions { Changes, Reading }

// Returns none for a sighting that a trace leaves out.
pub fn line(time: Duration, sighting: Sighting, labels: Labels) -> Text? {
  what = match sighting {
    :replica(node, event) => "{node_name(node)} {action(event, labels)}"
    :crew(:submitted(submission)) =>
      "crew {labels.crew(submission.id.crew)} {submitted(submission, labels)}"
    :crew(:heard(id, outcome)) =>
      "crew {labels.crew(id.crew)} hears that {labels.txn(id)} {outcome.name}"
    :crew(:finished(job, :skipped(_))) => "crew {labels.crew(job.crew)} skips {labels.job(job)}"
    :crew(:finished(job, :given_up)) => "crew {labels.crew(job.crew)} gives up {labels.job(job)}"
    :crew(:began(_, _)) | :crew(:finished(_, _)) => return none
    :strike(node, failure) => "FAILURE: {node_name(node)} {failure}"
    :recovery(node) => "{node_name(node)} is back"
  }

  "{milliseconds(time).pad_start(12)}  {what}"
}

fn action(event: Event, labels: Labels) -> Text {
  match event {
    :granted(id) => "grants {labels.txn(id)} its lock"
    :prepared(part) => "prepares {labels.txn(part.id)}: {amounts(part.changes, labels)}"
    :stored(id, _) => "knows that {labels.txn(id)} is durable"
    :voted(id) => "votes yes for {labels.txn(id)}"
    :committed(id) => "commits {labels.txn(id)}"
    :aborted(id, :lock_lost) | :inherited_refusal(id) =>
      "aborts {labels.txn(id)}, whose lock was lost"
    :aborted(id, :leaned_on(writer)) =>
      "aborts {labels.txn(id)}, which leaned on {labels.txn(writer)}"
    :aborted(id, :other_shard) => "aborts {labels.txn(id)}, as another shard did"
    :elected(term) => "takes over, in term {term}"
  }
}

fn submitted(submission: Submission, labels: Labels) -> Text {
  readings =
    submission.grants.flat_map(grant => grant.readings).map(reading => seen(reading, labels))
  shortage = if submission.changes.is_empty() { ", which is too little" } else { "" }
  "submits {labels.txn(submission.id)}, having read {readings.join(", ")}{shortage}"
}

fn seen(reading: Reading, labels: Labels) -> Text {
  count = "{labels.material(reading.material)} = {reading.count}"
  if reading.writer is some(writer) { "{count} (leaning on {labels.txn(writer)})" } else { count }
}

fn amounts(changes: Changes, labels: Labels) -> Text {
  if changes.is_empty() { return "no change" }
  changes.map((material, amount) => "{labels.material(material)} {signed(amount)}").join(", ")
}
