// What the report shows, for drawn work and for a day.
import server/scenarios { run_command }
import ../main { answered, rows, run_day, with_tool }
import ./samples { monday }

test "a run with failures reports time saved, chains and cascades" with scenarios {
  with_tool(() => {
    result = run_command("--jobs 10 --fail-at prepare")
    expect result.exit_code == 0 and result.stderr == ""
    expect result.stdout.starts_with("8 crews did 80 jobs on 4 materials, kept by 3 shards of 3")
    for phrase in ["Time saved: ", "  longest: T", "before replication", " with it: T"] {
      expect result.stdout.contains(phrase)
    }

    expect result.stdout.ends_with("Audit: both runs kept every rule.\n")
  })
}

test "a lone crew with no failures has nothing to lean on" with scenarios {
  with_tool(() => {
    printed = run_command("--crews 1 --jobs 5 --shards 1 --failures 0").stdout
    for topic in ["Time saved", "Dependency chains", "Leader failures", "Cascaded aborts"] {
      expect printed.contains("{topic}: none.")
    }
  })
}

test "the seed decides the whole report" with scenarios {
  with_tool(() => {
    first = run_command("--jobs 3 --loss 10 --seed 5")
    expect first.exit_code == 0 and first == run_command("--jobs 3 --loss 10 --seed 5")
    expect first.stdout.lines()[1..]
      != run_command("--jobs 3 --loss 10 --seed 6").stdout.lines()[1..]
  })
}

test "a day's report names its chains, cascades and counts" with scenarios {
  with_tool(() => {
    race = "material oak 9\njob bar ann: oak -2\njob till bob: oak -3\nfail bar oak grant cut-off"
    printed = rows(run_day(race))
    for row in ["longest: bar.1 <- till.1", "bar.1 took 1 with it: till.1", "oak 9 -5 4"] {
      expect printed.has(row)
    }
  })
}

test "only a day's report counts skipped jobs, and every report gives the waits" with scenarios {
  with_tool(() => {
    (own, drawn) = (rows(run_day(monday)), rows(run_command("--jobs 1")))
    expect own.has("jobs skipped 1 1") and not drawn.any(row => row.starts_with("jobs skipped"))
    expect rows(run_day("material oak 1\njob bar ann: oak -1")).has("jobs skipped 0 0")
    for label in ["mean wait ", "longest wait "] {
      expect own.any(row => row.starts_with(label)) and drawn.any(row => row.starts_with(label))
    }
  })
}

test "the default options give this whole report" with scenarios {
  with_tool(() => {
    expected = """
      8 crews did 400 jobs on 4 materials, kept by 3 shards of 3 replicas (seed 1).

                                     leaning       waiting
      time for all jobs         2,190.477 ms  7,681.297 ms
      mean wait                    43.172 ms    150.886 ms
      longest wait                664.182 ms    627.101 ms
      leader failures                      4             4
      transactions                       435           404
        leaned on another                429             0
        committed a change               394           396
        found too little stock             6             4
        aborted with a leader              2             4
        aborted in a cascade              33             0

      Time saved: 5,490.820 ms, or 71.5% of the time with waiting.

      Dependency chains (each transaction's place in a line of unanswered ones):
        1   14  ####
        2   16  #####
        3   19  ######
        4   37  ###########
        5  125  ###################################
        6  144  ########################################
        7   64  ##################
        8   16  #####
        longest: T0.1 <- T1.1 <- T5.1 <- T3.1 <- T2.1 <- T7.1 <- T4.1 <- T6.1

      Leader failures:
        at 249.762 ms, shard 2 replica 0 was cut off just after preparing, before replication
        at 736.075 ms, shard 2 replica 2 crashed just after preparing, before replication
        at 953.042 ms, shard 2 replica 1 crashed in the middle of an abort
        at 1,839.118 ms, shard 0 replica 0 was cut off just after preparing, before replication

      Cascaded aborts:
        T3.11 took 17 with it: T2.11, T7.11, T4.11, T6.11, T1.12, T5.12, T0.12, T6.12, T3.12, T4.12, (7 more)
        T5.24 took 16 with it: T4.24, T1.24, T0.24, T3.24, T7.23, T2.23, T6.24, T7.24, T2.24, T5.25, (6 more)

      Counts:     start  committed  final
        shelves     100        -90     10
        brackets    100        -68     32
        panels      100       +131    231
        rails       100        -72     28

      Audit: both runs kept every rule.
      """
    expect run_command("") == answered(expected)
  })
}

test "a report numbers the materials after the sixth, and lists a failure at an election"
    with scenarios {
  with_tool(() => {
    expected = """
      4 crews did 20 jobs on 8 materials, kept by 3 shards of 3 replicas (seed 2).

                                   leaning       waiting
      time for all jobs         895.340 ms  1,211.700 ms
      mean wait                 161.450 ms    202.934 ms
      longest wait              551.049 ms    769.669 ms
      leader failures                    2             2
      transactions                      20            21
        leaned on another                9             0
        committed a change              20            20
        found too little stock           0             0
        aborted with a leader            0             1
        aborted in a cascade             0             0

      Time saved: 316.360 ms, or 26.1% of the time with waiting.

      Dependency chains (each transaction's place in a line of unanswered ones):
        1  13  ########################################
        2   5  ################
        3   2  #######
        longest: T3.1 <- T0.1 <- T2.2

      Leader failures:
        at 126.344 ms, shard 0 replica 0 crashed just after preparing, before replication
        at 441.052 ms, shard 0 replica 1 was cut off just after taking over

      Cascaded aborts: none.

      Counts:       start  committed  final
        shelves       100         -2     98
        brackets      100        +12    112
        panels        100        -13     87
        rails         100         +6    106
        hinges        100        +10    110
        lights        100        -18     82
        material 6    100        +18    118
        material 7    100         +5    105

      Audit: both runs kept every rule.
      """
    options = "--crews 4 --jobs 5 --materials 8 --failures 2 --fail-at election"
    expect run_command("{options} --loss 20 --repeats 10 --seed 2") == answered(expected)
  })
}
