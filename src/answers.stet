// Lists what became of each of a day's jobs, and the final counts, for --answers.
import ./crew { Submission }
import ./jobs { JobId }
import ./labels { Labels }
import ./simulation { Run }
import ./transactions { Changes }
import ./workload { Workload }

pub fn write(workload: Workload, run: Run) -> Text {
  names = workload.names else panic("only a day's answers are listed")
  labels = Labels { workload, history: run.history }
  answers = Map.of(run.history.endings, ending => (ending.job, ending.answer))
  late = run.history.late_jobs(workload)

  // A try that was aborted may have found other counts.
  var committed = Map<JobId, read Submission>()
  for _, attempt in run.history.attempts {
    if attempt.outcome() == :committed { committed[attempt.submission.job] = attempt.submission }
  }

  var lines = names.jobs.map((job, name) => match answers[job] {
    :done if late.has(job) => "{name}: done (late)"
    :done => "{name}: done"
    :out_of_stock =>
      "{name}: out of stock ({shortages(workload.job(job).changes, committed[job], labels)})"
    :given_up => "{name}: given up"
    :skipped(cause) => "{name}: skipped (after {labels.job(cause)})"
  })

  for material, name in names.materials { lines.push("{name} = {run.final_count(material)}") }
  lines.join("\n")
}

fn shortages(changes: Changes, submission: Submission, labels: Labels) -> Text {
  readings = submission.grants.flat_map(grant => grant.readings)
  found = Map.of(readings, reading => (reading.material, reading.count))
  var short = List<Text>()
  for material, amount in changes {
    if found[material] < -amount {
      short.push("{labels.material(material)} {found[material]} of {-amount}")
    }
  }

  short.join(", ")
}
