// Runs the same jobs with leaning and with waiting, audits both runs, and compares them.
import cli
import io
import random
import system
import ./answers
import ./audit
import ./day { Day }
import ./failures { Trigger }
import ./labels { Labels }
import ./leader { Mode }
import ./network { Conditions, Delay, Percent }
import ./replica
import ./report
import ./simulation { Run, Setup }
import ./timeline
import ./workload { Firm }

// A leader hears that a record is durable only from the log.
claim never uses leader.Leader.note_durable except [replica.Replica.apply]

// Every report and list of answers comes from `compare`, which audits its runs first.
claim never uses report.write except [compare]
claim never uses answers.write except [compare]

type Positive = u32 where it >= 1, "must be at least 1"

// Simulates shards that let transactions use results that are still being replicated.
data Options {
  seed: Int = 1,  // the same seed and options give the same report
  day: cli.File? = none,  // read the materials, jobs and failures from this file
  crews: Positive? = none,  // how many crews work at once (8 by default)
  jobs: Positive? = none,  // how many jobs each crew does (50 by default)
  materials: Positive? = none,  // how many counts they share (4 by default)
  stock: u32? = none,  // the starting count of each material (100 by default)
  shards: Positive = 3,  // how many shards the materials are dealt among
  replicas: Positive = 3,  // how many nodes each shard has
  hop: Delay = 500us,  // the mean time for a message to or from a shard
  replication: Delay = 10ms,  // the time for a message between replicas
  loss: Percent = 0,  // the percentage of messages that are lost
  repeats: Percent = 0,  // the percentage of messages that arrive again later
  failures: u32? = none,  // how many leader failures to draw (4 by default, or 0 with --day)
  fail_at: Trigger?,  // what a leader has just done when it fails, if not a mix
  trace: Mode?,  // first print each event of this run
  answers: Mode? = none,  // print this run's answer to each job of --day, in place of the report
}
  where day is none or crews is none, "--crews can't be used with --day",
    day is none or jobs is none, "--jobs can't be used with --day",
    day is none or materials is none, "--materials can't be used with --day",
    day is none or stock is none, "--stock can't be used with --day",
    day is not none or answers is none, "--answers needs --day"

Options is cli.Cli {
  fail_at as "--fail-at", trace as "--trace", answers as "--answers"
}

// Why there's no report.
data Problem { exit_code: u8, message: Text }

fn setup_for(options: Options) -> Setup {
  Options { seed, hop, replication, loss, repeats, .. } = options
  var seeds = random.stream(seed, 1)
  work_seed = seeds.next()
  today = match options.day {
    some(file) => read_day(file.path())
    none => Day { workload: workload.generate(firm_for(options), work_seed), staged: [] }
  }

  count = options.failures else if options.day is none { 4 } else { 0 }
  plan = failures.plan(count, today.workload.job_count(), options.fail_at, seeds.next())
  Setup {
    seed,
    shards: options.shards,
    replicas: options.replicas,
    conditions: Conditions { hop, replication, loss, repeats },
    workload: today.workload,
    drawn: plan,
    staged: today.staged,
  }
}

fn firm_for(options: Options) -> Firm {
  Firm {
    crews: options.crews else 8,
    jobs_per_crew: options.jobs else 50,
    materials: options.materials else 4,
    stock: options.stock else 100,
  }
}

fn read_day(path: Path) -> Day {
  day.parse(io.read_text(path)) catch e { fail Problem { exit_code: 2, message: "--day: {e}" } }
}

fn run(setup: Setup, mode: Mode, traced: Mode?) -> Run {
  simulation.watch(setup, mode, (time, sighting, history) => {
    if traced != mode { return }
    labels = Labels { workload: setup.workload, history }
    if timeline.line(time, sighting, labels) is some(line) { Console.print(line) }
  }) catch stalled {
    progress = "{stalled.jobs_finished} of {setup.workload.job_count()} jobs done"
    fail Problem { exit_code: 3, message: "the {mode.name} run stalled with {progress}" }
  }
}

fn audited(setup: Setup, take finished: Run) -> Run {
  audit.check(setup.workload, finished) catch violation {
    fail Problem { exit_code: 1, message: "the {finished.mode.name} run broke a rule: {violation}" }
  }

  finished
}

fn compare(setup: Setup, traced: Mode?, answered: Mode?) {
  // No sound run could show that the audit had been skipped, so that's proved.
  claim before report.write(_, first, second) {
    (any audit.check(_, checked) returned _ { identical(checked, first) })
      and any audit.check(_, checked) returned _ { identical(checked, second) }
  }

  claim before answers.write(_, listed) {
    any audit.check(_, checked) returned _ { identical(checked, listed) }
  }

  leaning = audited(setup, run(setup, :leaning, traced))
  waiting = audited(setup, run(setup, :waiting, traced))
  match answered {
    some(:leaning) => Console.print(answers.write(setup.workload, leaning))
    some(:waiting) => Console.print(answers.write(setup.workload, waiting))
    none => {
      Console.print(report.write(setup, leaning, waiting))
      Console.print("Audit: both runs kept every rule.")
    }
  }
}

fn main() -> u8 {
  options = cli.read<Options>("lean") catch e { return cli.report(e) }
  compare(setup_for(options), options.trace, options.answers) catch problem {
    return io.report(problem.exit_code, "lean: {system.unquoted_line(problem.message)}")
  }

  0
}
