// Measures one run, for the report.
import ./dependencies
import ./simulation { Run }
import ./workload { Workload }

pub data Figures {
  duration: Duration,
  mean_wait: Duration,
  longest_wait: Duration,
  failures: Int,
  timely_failures: Int,  // A failure after the last job still tests the rules, but costs no time.

  // These count transactions.
  transactions: Int,
  leaned: Int,
  committed_a_change: Int,
  found_too_little: Int,
  aborted_with_leader: Int,
  aborted_in_cascade: Int,

  // These count jobs.
  skipped: Int,
  given_up: Int,
  late: Int,
}

pub fn Figures.new(run: Run, workload: Workload) -> Figures {
  history = run.history
  waits = history.waits()
  cascades = dependencies.cascades(history)
  committed = history.attempts.count((_, attempt) => attempt.outcome() == :committed)
  found_too_little = history.attempts.count((_, attempt) => {
    attempt.outcome() == :committed and attempt.submission.changes.is_empty()
  })

  Figures {
    duration: run.duration,
    mean_wait: mean(waits),
    longest_wait: waits.max() else panic("every run starts at least one job"),
    failures: history.strikes.size,
    timely_failures: history.strikes.count(strike => strike.time < run.duration),
    transactions: history.attempts.size,
    leaned: history.attempts.count((_, attempt) => not attempt.writers().is_empty()),
    committed_a_change: committed - found_too_little,
    found_too_little,
    aborted_with_leader: cascades.size,
    aborted_in_cascade: cascades.sum(cascade => cascade.dependents.size),
    skipped: history.endings.count(ending => ending.answer is :skipped(_)),
    given_up: history.endings.count(ending => ending.answer == :given_up),
    late: history.late_jobs(workload).size,
  }
}

pub fn Figures.given_up_or_skipped(self) -> Int { @given_up + @skipped }

// Rounds down to a microsecond. The total may be more than a Duration can hold.
fn mean(times: [Duration]) -> Duration {
  require not times.is_empty()

  Int(times.sum(time => i128(time.micros())) / times.size) * 1us
}
