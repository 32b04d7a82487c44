// Runs the same jobs with leaning and with waiting, audits both runs, and compares them.
import cli
import io
import random
import system
import ./audit
import ./failures { Trigger }
import ./leader { Mode }
import ./network { Conditions, Delay, Percent }
import ./replica
import ./report
import ./simulation { Run, Setup }
import ./timeline
import ./workload { Firm }

// A leader hears that a record is durable only from the log.
claim never uses leader.Leader.note_durable except [replica.Replica.apply]

// Every report comes from `compare`, which audits its runs first.
claim never uses report.write except [compare]

type Positive = u32 where it >= 1, "must be at least 1"

// Simulates shards that let transactions use results that are still being replicated.
data Options {
  seed: Int = 1,              // the same seed and options give the same report
  crews: Positive = 8,        // how many crews work at once
  jobs: Positive = 50,        // how many jobs each crew does
  materials: Positive = 4,    // how many counts they share
  stock: u32 = 100,           // the starting count of each material
  shards: Positive = 3,       // how many shards the materials are dealt among
  replicas: Positive = 3,     // how many nodes each shard has
  hop: Delay = 500us,         // the mean time for a message to or from a shard
  replication: Delay = 10ms,  // the time for a message between replicas
  loss: Percent = 0,          // the percentage of messages that are lost
  repeats: Percent = 0,       // the percentage of messages that arrive again later
  failures: u32 = 4,          // how many leader failures to plan
  fail_at: Trigger?,          // what a leader has just done when it fails, if not a mix
  trace: Mode?,               // first print each event of this run
}

Options is cli.Cli { fail_at as "--fail-at", trace as "--trace" }

fn setup_for(options: Options) -> Setup {
  Options { seed, crews, materials, stock, hop, replication, loss, repeats, .. } = options
  var seeds = random.stream(seed, 1)
  firm = Firm { crews, jobs_per_crew: options.jobs, materials, stock }
  work = workload.generate(firm, seeds.next())
  plan = failures.plan(options.failures, work.job_count(), options.fail_at, seeds.next())
  Setup {
    seed,
    shards: options.shards,
    replicas: options.replicas,
    conditions: Conditions { hop, replication, loss, repeats },
    workload: work,
    failures: plan,
  }
}

// Why there's no report.
data Problem { exit_code: u8, message: Text }

fn run(setup: Setup, mode: Mode, traced: Mode?) -> Run {
  simulation.watch(setup, mode, (time, sighting) => {
    if traced == mode and timeline.line(time, sighting) is some(line) { Console.print(line) }
  }) catch stalled {
    progress = "{stalled.jobs_done} of {setup.workload.job_count()} jobs done"
    fail Problem { exit_code: 3, message: "the {mode.name} run stalled with {progress}" }
  }
}

fn audited(setup: Setup, take finished: Run) -> Run {
  audit.check(setup.workload, finished) catch violation {
    fail Problem { exit_code: 1, message: "the {finished.mode.name} run broke a rule: {violation}" }
  }

  finished
}

fn compare(setup: Setup, traced: Mode?) {
  // No sound run could show that the audit had been skipped, so that's proved.
  claim before report.write(_, first, second) {
    (any audit.check(_, checked) returned _ { identical(checked, first) })
      and any audit.check(_, checked) returned _ { identical(checked, second) }
  }

  leaning = audited(setup, run(setup, :leaning, traced))
  waiting = audited(setup, run(setup, :waiting, traced))
  Console.print(report.write(setup, leaning, waiting))
  Console.print("Audit: both runs kept every rule.")
}

fn main() -> u8 {
  options = cli.read<Options>("lean") catch e { return cli.report(e) }
  compare(setup_for(options), options.trace) catch problem {
    return io.report(problem.exit_code, "lean: {system.unquoted_line(problem.message)}")
  }

  0
}
