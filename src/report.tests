import ./crew { Try }
import ./failures { Failure }
import ./helpers { first_job, submission_of, txn, unpadded_lines }
import ./history { Node }
import ./jobs { Answer, JobId }
import ./ledger { Ledger }
import ./network { Conditions }
import ./transactions { Changes, Outcome, Reading }
import ./workload { Workload }

test time_saved {
  1s, 4s => "Time saved: 3,000.000 ms, or 75.0% of the time with waiting.\n"
  5s, 4s => "Time lost: 1,000.000 ms, or 25.0% of the time with waiting.\n"
  4s, 4s => "Time saved: none.\n"
}

test "long chains are counted in ranges" {
  lines = unpadded_lines(histogram([1, 2, 2, 3, 11], 11))
  expect lines[0] == "1-2 3 {"#".repeat(40)}" and lines[1] == "3-4 1 {"#".repeat(14)}"
  expect lines[2] == "5-6 0" and lines[5] == "11 1 {"#".repeat(14)}" and lines.size == 6
}

test "the largest cascade comes first, and a long one is cut short" {
  found: List<Cascade> = [
    Cascade { root: txn(20) },
    Cascade { root: txn(21), dependents: [txn(22)] },
    Cascade { root: txn(23), dependents: List.filled_by(12, crew => txn(crew)) },
  ]
  workload = Workload { stock: [], jobs: [] }
  history = History {}
  expect cascades(found, Labels { workload, history }).lines() == [
    "Cascaded aborts:",
    "  T23.1 took 12 with it: T0.1, T1.1, T2.1, T3.1, T4.1, T5.1, T6.1, T7.1, T8.1, T9.1, (2 more)",
    "  T21.1 took 1 with it: T22.1",
  ]
}

// An amount of 0 is a job that found too little stock. Crew n waits from 1 ms until n ms.
fn History.add(edit self, crew: Size, amount: Int, outcome: Outcome, writer: TxnId? = none) {
  changes: Changes = if amount == 0 { Map() } else { Map.of_pairs([(0, amount)]) }
  reading = Reading { material: 0, count: 10, writer }
  job = first_job(crew)
  @note_began(txn(crew), Try { job, number: 1 }, 1ms)
  @note_submitted(submission_of(crew, [reading], changes))
  @note_reply(txn(crew), outcome)
  if outcome == :committed {
    @note_finished(job, if amount == 0 { :out_of_stock } else { :done }, crew * 1ms)
  }
}

// One failure brings down four transactions, and then three commit.
fn eventful() -> Run {
  var history = History {}
  failure = Failure { trigger: :prepare, kind: :crash, ticks: 2 }
  history.strikes.push(Strike { time: 1ms, node: Node { shard: 0, peer: 0 }, failure })
  history.add(1, -1, :aborted)
  for crew in 2..=4 {
    history.add(crew, if crew == 4 { 0 } else { -1 }, :aborted, writer: txn(1))
  }

  history.add(5, -6, :committed)
  history.add(6, 0, :committed, writer: txn(5))
  history.add(7, 2, :committed, writer: txn(5))
  Run { mode: :leaning, history, duration: 5ms, ledgers: [[Ledger(Map.of_pairs([(0, 6)]))]] }
}

fn one_material() -> Setup {
  conditions = Conditions { hop: 1ms, replication: 1ms }
  workload = Workload { stock: [10], jobs: [] }
  Setup { seed: 1, shards: 1, replicas: 1, conditions, workload }
}

test "the figures count each kind of transaction" {
  workload = one_material().workload
  shown = column(Figures(eventful(), workload), workload)
  expect shown.map(((label, figure)) => "{label.trim()}: {figure}") == [
    "time for all jobs: 5.000 ms",
    "mean wait: 5.000 ms",
    "longest wait: 6.000 ms",
    "leader failures: 1",
    "transactions: 7",
    "leaned on another: 5",
    "committed a change: 2",
    "found too little stock: 1",
    "aborted with a leader: 1",
    "aborted in a cascade: 3",
  ]
}

test "the counts add up only the committed changes" {
  setup = one_material()
  run = eventful()
  labels = Labels { workload: setup.workload, history: run.history }
  expect unpadded_lines(counts(setup, run, labels))[1] == "shelves 10 -4 6"
}

// A run of this length, in which leaders failed at these times.
fn struck_at(times: [Duration], duration: Duration) -> Run {
  sample = eventful()
  strikes = times.map(time => Strike { ..sample.history.strikes[0], time })
  Run { ..sample, duration, history: History { ..sample.history, strikes } }
}

test "only failures that could have held a run up make the comparison uneven" {
  (first, second) = (each(0, 2, 3), each(0, 2, 3))
  leaning = struck_at(List.filled(first, 1ms) + List.filled(each(0, 1), 6ms), 5ms)
  waiting = struck_at(List.filled(second, 2ms) + List.filled(each(0, 1), 9ms), each(3ms, 5ms, 8ms))
  lines = write(one_material(), leaning, waiting).lines()
  at = lines.find_where(line => line.starts_with("Time ")) else panic("every report has that line")
  if first == second {
    expect lines[at + 1] == ""
  } else {
    expect lines[at + 1].contains("leaning run met {first} failures and the waiting run {second},")
  }
}

// A run of this length, in which further jobs got these answers.
fn ended_with(answers: [Answer], duration: Duration) -> Run {
  var run = Run { ..eventful(), duration }
  for at, answer in answers {
    run.history.note_finished(JobId { crew: 0, at }, answer, duration)
  }

  run
}

// The lines that come between the verdict and the next section.
fn warnings(leaning: Run, waiting: Run) -> List<Text> {
  report = write(one_material(), leaning, waiting)
  verdict = report.split_text("\n\n").first_where(part => part.starts_with("Time "))
  (verdict else panic("every report has one")).lines()[1..].map(line => "{line}")
}

type FewAnswers = List<Answer> where it.size <= 5

test "any verdict has a warning just if the runs saw different numbers of jobs through" (
  first: FewAnswers,
  second: FewAnswers,
) {
  leaning = first.size - first.count(answer => answer is :done | :out_of_stock)
  waiting = second.size - second.count(answer => answer is :done | :out_of_stock)
  jobs = if leaning == 1 { "1 job" } else { "{leaning} jobs" }
  line =
    "The leaning run gave up or skipped {jobs} and the waiting run {waiting}, which skews this."
  expect warnings(ended_with(first, 5ms), ended_with(second, each(3ms, 5ms, 8ms)))
    == List.filled(if leaning == waiting { 0 } else { 1 }, line)
}

test "a warning's large numbers have commas" {
  leaning = ended_with(List.filled(1200, Answer.given_up), 5ms)
  waiting = ended_with(List.filled(1000, Answer.skipped(first_job(1))), 5ms)
  expect warnings(leaning, waiting) == [
    "The leaning run gave up or skipped 1,200 jobs and the waiting run 1,000, which skews this.",
  ]
}
