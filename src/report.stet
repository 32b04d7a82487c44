// Compares a leaning run with a waiting one, for a person to read.
import unicode
import ./dependencies { Cascade }
import ./history { History, Strike }
import ./labels { Labels, milliseconds, node_name, signed }
import ./simulation { Run, Setup }
import ./transactions { TxnId }
import ./workload { Workload }

// A longer list ends with a count of the rest.
const max_listed = 10
const bar_width = 40

pub fn write(setup: Setup, leaning: Run, waiting: Run) -> Text {
  labels = Labels { workload: setup.workload, history: leaning.history }
  sections: List<Text> = [
    heading(setup),
    comparison(leaning, waiting, setup.workload),
    time_saved(leaning.duration, waiting.duration)
      + uneven_work(leaning, waiting)
      + uneven_failures(leaning, waiting),
    chains(leaning.history, labels),
    strikes(leaning.history.strikes),
    cascades(dependencies.cascades(leaning.history), labels),
    counts(setup, leaning, labels),
  ]
  sections.join("\n")
}

fn heading(setup: Setup) -> Text {
  crews = setup.workload.jobs.size.with_noun("crew", "crews")
  jobs = setup.workload.job_count().with_noun("job", "jobs")
  materials = setup.workload.stock.size.with_noun("material", "materials")
  shards = setup.shards.with_noun("shard", "shards")
  replicas = setup.replicas.with_noun("replica", "replicas")
  "{crews} did {jobs} on {materials}, kept by {shards} of {replicas} (seed {setup.seed}).\n"
}

fn comparison(leaning: Run, waiting: Run, workload: Workload) -> Text {
  var rows: List<List<Text>> = [["", "leaning", "waiting"]]
  others = figures(waiting)
  for at, (label, figure) in figures(leaning) { rows.push([label, figure, others[at].1]) }
  if workload.names is not none {
    rows.push(["jobs skipped", skipped(leaning), skipped(waiting)])
  }

  if workload.has_deadline() {
    rows.push(["jobs given up", given_up(leaning), given_up(waiting)])
    rows.push(["jobs done late", late(leaning, workload), late(waiting, workload)])
  }

  unicode.format_table(rows, [:left, :right, :right])
}

fn figures(run: Run) -> List<(Text, Text)> {
  attempts = run.history.attempts
  leaned = attempts.count((_, attempt) => not attempt.writers().is_empty())
  committed = attempts.count((_, attempt) => attempt.outcome() == :committed)
  out_of_stock = attempts.count((_, attempt) => {
    attempt.outcome() == :committed and attempt.submission.changes.is_empty()
  })

  found = dependencies.cascades(run.history)
  waits = run.history.waits()
  longest_wait = waits.max() else panic("every run starts at least one job")
  [
    ("time for all jobs", milliseconds(run.duration)),
    ("mean wait", milliseconds(mean(waits))),
    ("longest wait", milliseconds(longest_wait)),
    ("leader failures", run.history.strikes.size.with_commas()),
    ("transactions", attempts.size.with_commas()),
    ("  leaned on another", leaned.with_commas()),
    ("  committed a change", (committed - out_of_stock).with_commas()),
    ("  found too little stock", out_of_stock.with_commas()),
    ("  aborted with a leader", found.size.with_commas()),
    ("  aborted in a cascade", found.sum(cascade => cascade.dependents.size).with_commas()),
  ]
}

fn skipped(run: Run) -> Text {
  run.history.endings.count(ending => ending.answer is :skipped(_)).with_commas()
}

fn given_up(run: Run) -> Text {
  run.history.endings.count(ending => ending.answer == :given_up).with_commas()
}

fn late(run: Run, workload: Workload) -> Text { run.history.late_jobs(workload).size.with_commas() }

// Rounds down to a microsecond. The total may be more than a Duration can hold.
fn mean(times: [Duration]) -> Duration {
  require not times.is_empty()

  Int(times.sum(time => i128(time.micros())) / times.size) * 1us
}

fn time_saved(leaning: Duration, waiting: Duration) -> Text {
  if leaning == waiting { return "Time saved: none.\n" }
  label = if leaning < waiting { "Time saved" } else { "Time lost" }
  difference = (waiting - leaning).abs()
  percent = 100.0 * difference.float_seconds() / waiting.float_seconds()
  "{label}: {milliseconds(difference)}, or {percent.to_fixed(1)}% of the time with waiting.\n"
}

// A run can end sooner by doing less.
fn uneven_work(leaning: Run, waiting: Run) -> Text {
  (first, second) = (given_up_or_skipped(leaning), given_up_or_skipped(waiting))
  if first == second { return "" }
  "The leaning run gave up or skipped {first.with_noun("job", "jobs")} "
    + "and the waiting run {second.with_commas()}, which skews this.\n"
}

fn given_up_or_skipped(run: Run) -> Int {
  run.history.endings.count(ending => ending.answer is :given_up | :skipped(_))
}

// A planned failure doesn't happen if its moment never comes.
fn uneven_failures(leaning: Run, waiting: Run) -> Text {
  (first, second) = (timely_strikes(leaning), timely_strikes(waiting))
  if first == second { return "" }
  "Before the jobs were done, the leaning run met {first.with_noun("failure", "failures")} "
    + "and the waiting run {second.with_commas()}, which skews this.\n"
}

// A failure after the last job still tests the rules, but costs no time.
fn timely_strikes(run: Run) -> Int {
  run.history.strikes.count(strike => strike.time < run.duration)
}

fn chains(history: History, labels: Labels) -> Text {
  var lengths = List<Int>(), longest = List<TxnId>()
  for _, attempt in history.attempts {
    chain = dependencies.chain(history, attempt)
    lengths.push(chain.size)
    if chain.size > longest.size { longest = chain }
  }

  if longest.size < 2 { return "Dependency chains: none.\n" }
  "Dependency chains (each transaction's place in a line of unanswered ones):\n"
    + histogram(lengths, longest.size)
    + "  longest: {listed(longest, " <- ", labels)}\n"
}

// Counts the lengths, which are from 1 to `longest`, in ranges of equal width.
fn histogram(lengths: [Int], longest: Int) -> Text {
  width = longest.ceil_div(max_listed)
  var tallies = List.filled(longest.ceil_div(width), 0)
  for length in lengths { tallies[(length - 1) / width] += 1 }

  tallest = tallies.max() else panic("there's at least one range")
  var rows = List<List<Text>>()
  for at, tally in tallies {
    (low, high) = (at * width + 1, min((at + 1) * width, longest))
    range = if low == high { "  {low}" } else { "  {low}-{high}" }
    rows.push([range, tally.with_commas(), "#".repeat((tally * bar_width).ceil_div(tallest))])
  }

  unicode.format_table(rows, [:right, :right])
}

fn strikes(happened: [Strike]) -> Text {
  section("Leader failures", happened.map(strike => {
    "at {milliseconds(strike.time)}, {node_name(strike.node)} {strike.failure.text()}"
  }))
}

fn cascades(found: [Cascade], labels: Labels) -> Text {
  spread = found.filter(cascade => not cascade.dependents.is_empty())
  section("Cascaded aborts", spread.sorted_by(cascade => -cascade.dependents.size).map(cascade => {
    fallen = listed(cascade.dependents, ", ", labels)
    "{labels.txn(cascade.root)} took {cascade.dependents.size} with it: {fallen}"
  }))
}

fn counts(setup: Setup, run: Run, labels: Labels) -> Text {
  stock = setup.workload.stock
  var changes = List.filled(stock.size, 0)
  for _, attempt in run.history.attempts {
    if attempt.outcome() != :committed { continue }
    for material, amount in attempt.submission.changes { changes[material] += amount }
  }

  var rows: List<List<Text>> = [["Counts:", "start", "committed", "final"]]
  for material, start in stock {
    end = run.final_count(material)
    rows.push(["  {labels.material(material)}", "{start}", signed(changes[material]), "{end}"])
  }

  unicode.format_table(rows, [:left, :right, :right, :right])
}

fn section(title: Str, lines: [Text]) -> Text {
  if lines.is_empty() { return "{title}: none.\n" }
  "{title}:\n  {abridged(lines).join("\n  ")}\n"
}

fn listed(ids: [TxnId], separator: Str, labels: Labels) -> Text {
  abridged(ids.map(id => labels.txn(id))).join(separator)
}

fn abridged(items: [Text]) -> List<Text> {
  var shown = copy items.first_items(max_listed)
  if items.size > max_listed { shown.push("({items.size - max_listed} more)") }
  shown
}
