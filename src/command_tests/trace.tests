// What --trace prints.
import server/scenarios { run_command }
import ../main { rows, run_day, with_tool }
import ./samples { monday }

test "a trace shows the chosen run, and leaves the report as it was" with scenarios {
  with_tool(() => {
    options = "--jobs 10 --fail-at prepare"
    plain = run_command(options).stdout
    leaning = run_command("{options} --trace leaning").stdout
    waiting = run_command("{options} --trace waiting").stdout
    expect leaning.ends_with(plain) and waiting.ends_with(plain)
    for phrase in ["(leaning on T", ", which leaned on T"] {
      expect leaning.contains(phrase) and not waiting.contains(phrase)
    }

    for phrase in ["FAILURE: shard", "takes over, in term 2", "whose lock was lost", " is back"] {
      expect leaning.contains(phrase) and waiting.contains(phrase)
    }
  })
}

test "a day's trace numbers each job's own tries, and shows its skips" with scenarios {
  with_tool(() => {
    printed = run_day(monday, "--trace leaning").stdout
    for line in [
      "shard 0 replica 0 prepares cafe.1: shelves -12",
      "crew ann hears that cafe.1 aborted",
      "crew ann submits cafe.2, having read shelves = 15, brackets = 4",
      "crew bob skips polish",
      "crew bob hears that kiosk.1 committed",
    ] {
      expect printed.contains(" ms  {line}\n")
    }

    expect not printed.contains("polish.") and not printed.contains(" T0.")
  })
}

test "a trace shows where a cascade began, though the leader that refused it failed"
    with scenarios {
  with_tool(() => {
    traced = rows(run_command("--seed 3 --trace leaning"))
    expect traced.any(line => line.starts_with("T3.33 took 8 with it"))
    expect traced.filter(line => line.contains("aborts T3.33") or line.contains("T3.33 aborted"))
      == [
        "1,745.863 ms shard 2 replica 2 aborts T3.33, whose lock was lost",
        "1,751.392 ms crew 3 hears that T3.33 aborted",
      ]
  })
}
