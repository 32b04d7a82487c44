// What the report shows, for drawn work and for a day.
import server/scenarios { run_command }
import ../main { rows, run_day, with_tool }
import ./samples { monday }

test "a run with failures reports time saved, chains and cascades" with scenarios {
  with_tool(() => {
    result = run_command("--jobs 10 --fail-at prepare")
    expect result.exit_code == 0 and result.stderr == ""
    expect result.stdout.starts_with("8 crews did 80 jobs on 4 materials, kept by 3 shards of 3")
    for phrase in ["Time saved: ", "  longest: T", "before replication", " with it: T"] {
      expect result.stdout.contains(phrase)
    }

    expect result.stdout.ends_with("Audit: both runs kept every rule.\n")
  })
}

test "a lone crew with no failures has nothing to lean on" with scenarios {
  with_tool(() => {
    printed = run_command("--crews 1 --jobs 5 --shards 1 --failures 0").stdout
    for topic in ["Time saved", "Dependency chains", "Leader failures", "Cascaded aborts"] {
      expect printed.contains("{topic}: none.")
    }
  })
}

test "the seed decides the whole report" with scenarios {
  with_tool(() => {
    first = run_command("--jobs 3 --loss 10 --seed 5")
    expect first.exit_code == 0 and first == run_command("--jobs 3 --loss 10 --seed 5")
    expect first.stdout.lines()[1..]
      != run_command("--jobs 3 --loss 10 --seed 6").stdout.lines()[1..]
  })
}

test "a day's report names its chains, cascades and counts" with scenarios {
  with_tool(() => {
    race = "material oak 9\njob bar ann: oak -2\njob till bob: oak -3\nfail bar oak grant cut-off"
    printed = rows(run_day(race))
    for row in ["longest: bar.1 <- till.1", "bar.1 took 1 with it: till.1", "oak 9 -5 4"] {
      expect printed.has(row)
    }
  })
}

test "only a day's report counts skipped jobs, and every report gives the waits" with scenarios {
  with_tool(() => {
    (own, drawn) = (rows(run_day(monday)), rows(run_command("--jobs 1")))
    expect own.has("jobs skipped 1 1") and not drawn.any(row => row.starts_with("jobs skipped"))
    expect rows(run_day("material oak 1\njob bar ann: oak -1")).has("jobs skipped 0 0")
    for label in ["mean wait ", "longest wait "] {
      expect own.any(row => row.starts_with(label)) and drawn.any(row => row.starts_with(label))
    }
  })
}
