// Compares a leaning run with a waiting one, for a person to read.
import unicode
import ./dependencies { Cascade }
import ./figures { Figures }
import ./history { History, Strike }
import ./labels { Labels, milliseconds, node_name, signed }
import ./simulation { Run, Setup }
import ./transactions { TxnId }
import ./workload { Workload }

// A longer list ends with a count of the rest.
const max_listed = 10
const bar_width = 40

pub fn write(setup: Setup, leaning: Run, waiting: Run) -> Text {
  labels = Labels { workload: setup.workload, history: leaning.history }
  (first, second) = (Figures(leaning, setup.workload), Figures(waiting, setup.workload))
  sections: List<Text> = [
    heading(setup),
    comparison(first, second, setup.workload),
    verdict(first, second),
    chains(leaning.history, labels),
    strikes(leaning.history.strikes),
    cascades(dependencies.cascades(leaning.history), labels),
    counts(setup, leaning, labels),
  ]
  sections.join("\n")
}

fn heading(setup: Setup) -> Text {
  crews = setup.workload.jobs.size.with_noun("crew", "crews")
  jobs = setup.workload.job_count().with_noun("job", "jobs")
  materials = setup.workload.stock.size.with_noun("material", "materials")
  shards = setup.shards.with_noun("shard", "shards")
  replicas = setup.replicas.with_noun("replica", "replicas")
  "{crews} did {jobs} on {materials}, kept by {shards} of {replicas} (seed {setup.seed}).\n"
}

fn comparison(leaning: Figures, waiting: Figures, workload: Workload) -> Text {
  var rows: List<List<Text>> = [["", "leaning", "waiting"]]
  others = column(waiting, workload)
  for at, (label, figure) in column(leaning, workload) { rows.push([label, figure, others[at].1]) }
  unicode.format_table(rows, [:left, :right, :right])
}

// Each row's label, and this run's figure for it.
fn column(figures: Figures, workload: Workload) -> List<(Text, Text)> {
  (is_day, has_deadline) = (workload.names is not none, workload.has_deadline())
  rows: List<(Bool, Text, Text)> = [
    (true, "time for all jobs", milliseconds(figures.duration)),
    (true, "mean wait", milliseconds(figures.mean_wait)),
    (true, "longest wait", milliseconds(figures.longest_wait)),
    (true, "leader failures", figures.failures.with_commas()),
    (true, "transactions", figures.transactions.with_commas()),
    (true, "  leaned on another", figures.leaned.with_commas()),
    (true, "  committed a change", figures.committed_a_change.with_commas()),
    (true, "  found too little stock", figures.found_too_little.with_commas()),
    (true, "  aborted with a leader", figures.aborted_with_leader.with_commas()),
    (true, "  aborted in a cascade", figures.aborted_in_cascade.with_commas()),
    (is_day, "jobs skipped", figures.skipped.with_commas()),
    (has_deadline, "jobs given up", figures.given_up.with_commas()),
    (has_deadline, "jobs done late", figures.late.with_commas()),
  ]
  rows.filter(((is_shown, _, _)) => is_shown).map(((_, label, figure)) => (label, figure))
}

// A run can also end sooner by doing less, or because a failure's moment never came.
fn verdict(leaning: Figures, waiting: Figures) -> Text {
  work = (leaning.given_up_or_skipped(), waiting.given_up_or_skipped())
  failures = (leaning.timely_failures, waiting.timely_failures)
  time_saved(leaning.duration, waiting.duration)
    + warning("The leaning run gave up or skipped", "job", work)
    + warning("Before the jobs were done, the leaning run met", "failure", failures)
}

// A line that says how the leaning run's count differs from the waiting run's, if it does.
fn warning(opening: Str, noun: Str, totals: (Int, Int)) -> Text {
  (leaning, waiting) = totals
  if leaning == waiting { return "" }
  "{opening} {leaning.with_noun(noun, "{noun}s")} "
    + "and the waiting run {waiting.with_commas()}, which skews this.\n"
}

fn time_saved(leaning: Duration, waiting: Duration) -> Text {
  if leaning == waiting { return "Time saved: none.\n" }
  label = if leaning < waiting { "Time saved" } else { "Time lost" }
  difference = (waiting - leaning).abs()
  percent = 100.0 * difference.float_seconds() / waiting.float_seconds()
  "{label}: {milliseconds(difference)}, or {percent.to_fixed(1)}% of the time with waiting.\n"
}

fn chains(history: History, labels: Labels) -> Text {
  var lengths = List<Int>(), longest = List<TxnId>()
  for _, attempt in history.attempts {
    chain = dependencies.chain(history, attempt)
    lengths.push(chain.size)
    if chain.size > longest.size { longest = chain }
  }

  if longest.size < 2 { return "Dependency chains: none.\n" }
  "Dependency chains (each transaction's place in a line of unanswered ones):\n"
    + histogram(lengths, longest.size)
    + "  longest: {listed(longest, " <- ", labels)}\n"
}

// Counts the lengths, which are from 1 to `longest`, in ranges of equal width.
fn histogram(lengths: [Int], longest: Int) -> Text {
  width = longest.ceil_div(max_listed)
  var tallies = List.filled(longest.ceil_div(width), 0)
  for length in lengths { tallies[(length - 1) / width] += 1 }

  tallest = tallies.max() else panic("there's at least one range")
  var rows = List<List<Text>>()
  for at, tally in tallies {
    (low, high) = (at * width + 1, min((at + 1) * width, longest))
    range = if low == high { "  {low}" } else { "  {low}-{high}" }
    rows.push([range, tally.with_commas(), "#".repeat((tally * bar_width).ceil_div(tallest))])
  }

  unicode.format_table(rows, [:right, :right])
}

fn strikes(happened: [Strike]) -> Text {
  section("Leader failures", happened.map(strike => {
    "at {milliseconds(strike.time)}, {node_name(strike.node)} {strike.failure.text()}"
  }))
}

fn cascades(found: [Cascade], labels: Labels) -> Text {
  spread = found.filter(cascade => not cascade.dependents.is_empty())
  section("Cascaded aborts", spread.sorted_by(cascade => -cascade.dependents.size).map(cascade => {
    fallen = listed(cascade.dependents, ", ", labels)
    "{labels.txn(cascade.root)} took {cascade.dependents.size} with it: {fallen}"
  }))
}

fn counts(setup: Setup, run: Run, labels: Labels) -> Text {
  stock = setup.workload.stock
  var changes = List.filled(stock.size, 0)
  for _, attempt in run.history.attempts {
    if attempt.outcome() != :committed { continue }
    for material, amount in attempt.submission.changes { changes[material] += amount }
  }

  var rows: List<List<Text>> = [["Counts:", "start", "committed", "final"]]
  for material, start in stock {
    end = run.final_count(material)
    rows.push(["  {labels.material(material)}", "{start}", signed(changes[material]), "{end}"])
  }

  unicode.format_table(rows, [:left, :right, :right, :right])
}

fn section(title: Str, lines: [Text]) -> Text {
  if lines.is_empty() { return "{title}: none.\n" }
  "{title}:\n  {abridged(lines).join("\n  ")}\n"
}

fn listed(ids: [TxnId], separator: Str, labels: Labels) -> Text {
  abridged(ids.map(id => labels.txn(id))).join(separator)
}

fn abridged(items: [Text]) -> List<Text> {
  var shown = copy items.first_items(max_listed)
  if items.size > max_listed { shown.push("({items.size - max_listed} more)") }
  shown
}
