// What --trace prints.
import server/scenarios { run_command }
import ../main { answered, rows, run_day, with_tool }
import ./samples { monday }

test "a trace shows the chosen run, and leaves the report as it was" with scenarios {
  with_tool(() => {
    options = "--jobs 10 --fail-at prepare"
    plain = run_command(options).stdout
    leaning = run_command("{options} --trace leaning").stdout
    waiting = run_command("{options} --trace waiting").stdout
    expect leaning.ends_with(plain) and waiting.ends_with(plain)
    for phrase in ["(leaning on T", ", which leaned on T"] {
      expect leaning.contains(phrase) and not waiting.contains(phrase)
    }

    for phrase in ["FAILURE: shard", "takes over, in term 2", "whose lock was lost", " is back"] {
      expect leaning.contains(phrase) and waiting.contains(phrase)
    }
  })
}

test "a day's trace numbers each job's own tries, and shows its skips" with scenarios {
  with_tool(() => {
    printed = run_day(monday, "--trace leaning").stdout
    for line in [
      "shard 0 replica 0 prepares cafe.1: shelves -12",
      "crew ann hears that cafe.1 aborted",
      "crew ann submits cafe.2, having read shelves = 15, brackets = 4",
      "crew bob skips polish",
      "crew bob hears that kiosk.1 committed",
    ] {
      expect printed.contains(" ms  {line}\n")
    }

    expect not printed.contains("polish.") and not printed.contains(" T0.")
  })
}

test "a trace shows where a cascade began, though the leader that refused it failed"
    with scenarios {
  with_tool(() => {
    traced = rows(run_command("--seed 3 --trace leaning"))
    expect traced.any(line => line.starts_with("T3.33 took 8 with it"))
    expect traced.filter(line => line.contains("aborts T3.33") or line.contains("T3.33 aborted"))
      == [
        "1,745.863 ms shard 2 replica 2 aborts T3.33, whose lock was lost",
        "1,751.392 ms crew 3 hears that T3.33 aborted",
      ]
  })
}

test "a trace follows two crashes, and shows the refusal that the last leader inherits"
    with scenarios {
  with_tool(() => {
    text = """
      material oak 9
      job bar ann: oak -2
      job till bob: oak -3
      fail bar oak grant crash
      fail till oak grant crash
      """
    expected = """
          0.298 ms  shard 0 replica 0 grants bar.1 its lock
          0.298 ms  FAILURE: shard 0 replica 0 crashed just after granting a lock
          0.565 ms  crew ann submits bar.1, having read oak = 9
        147.669 ms  shard 0 replica 1 takes over, in term 2
        150.521 ms  shard 0 replica 1 grants till.1 its lock
        150.521 ms  FAILURE: shard 0 replica 1 crashed just after granting a lock
        750.298 ms  shard 0 replica 0 is back
        817.951 ms  shard 0 replica 2 takes over, in term 5
        817.951 ms  shard 0 replica 2 aborts bar.1, whose lock was lost
        825.656 ms  shard 0 replica 2 grants till.1 its lock
        826.069 ms  crew ann hears that bar.1 aborted
        826.206 ms  crew bob submits till.1, having read oak = 9
        826.494 ms  shard 0 replica 2 prepares till.1: oak -3
        826.728 ms  shard 0 replica 2 grants bar.2 its lock
        827.077 ms  crew ann submits bar.2, having read oak = 6 (leaning on till.1)
        827.620 ms  shard 0 replica 2 prepares bar.2: oak -2
        846.494 ms  shard 0 replica 2 knows that till.1 is durable
        846.494 ms  shard 0 replica 2 votes yes for till.1
        846.494 ms  shard 0 replica 2 commits till.1
        846.923 ms  crew bob hears that till.1 committed
        847.620 ms  shard 0 replica 2 knows that bar.2 is durable
        847.620 ms  shard 0 replica 2 votes yes for bar.2
        847.620 ms  shard 0 replica 2 commits bar.2
        848.211 ms  crew ann hears that bar.2 committed
        856.494 ms  shard 0 replica 0 knows that till.1 is durable
        857.620 ms  shard 0 replica 0 knows that bar.2 is durable
        900.521 ms  shard 0 replica 1 is back
        937.951 ms  shard 0 replica 1 knows that till.1 is durable
        937.951 ms  shard 0 replica 1 knows that bar.2 is durable
      bar: done
      till: done
      oak = 4
      """
    expect run_day(text, "--shards 1 --trace leaning --answers waiting") == answered(expected)
  })
}
