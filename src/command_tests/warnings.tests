// The warnings that follow the time saved or lost, when the runs can't fairly be compared.
import server/scenarios { run_command }
import ../main { answered, run_day, with_tool }
import ./samples { rushed_day }

test "the report says which run was held up by more failures" with scenarios {
  with_tool(() => {
    expect run_command("--jobs 10").stdout
      .contains("Before the jobs were done, the leaning run met 4 failures and the waiting run 3,")

    // Each run meets two here, but the leaning run has done its jobs by the second.
    expect run_command("--seed 473 --crews 4 --jobs 1 --failures 2").stdout
      .contains("Before the jobs were done, the leaning run met 1 failure and the waiting run 2,")
  })
}

const crowded_shelves = """
  material shelves 10
  job cafe ann: shelves -1
  job bank bob: shelves -2
  job kiosk cat: shelves -3
  job polish dan after cafe, bank, kiosk: shelves -4
  deadline cafe 10ms
  deadline bank 10ms
  deadline kiosk 10ms
  """

test "the verdict says when one run gave up or skipped more jobs" with scenarios {
  with_tool(() => {
    expected = """
      4 crews did 4 jobs on 1 material, kept by 3 shards of 3 replicas (seed 1).

                                  leaning    waiting
      time for all jobs         46.108 ms  21.713 ms
      mean wait                 22.660 ms  13.904 ms
      longest wait              23.918 ms  21.713 ms
      leader failures                   0          0
      transactions                      4          1
        leaned on another               2          0
        committed a change              4          1
        found too little stock          0          0
        aborted with a leader           0          0
        aborted in a cascade            0          0
      jobs skipped                      0          1
      jobs given up                     0          2
      jobs done late                    3          1

      Time lost: 24.395 ms, or 112.4% of the time with waiting.
      The leaning run gave up or skipped 0 jobs and the waiting run 3, which skews this.

      Dependency chains (each transaction's place in a line of unanswered ones):
        1  2  ########################################
        2  1  ####################
        3  1  ####################
        longest: cafe.1 <- bank.1 <- kiosk.1

      Leader failures: none.

      Cascaded aborts: none.

      Counts:    start  committed  final
        shelves     10        -10      0

      Audit: both runs kept every rule.
      """
    expect run_day(crowded_shelves) == answered(expected)
    expect run_day(rushed_day()).stdout.contains(
      "Time lost: 147.900 ms, or 32.8% of the time with waiting.\n"
        + "The leaning run gave up or skipped 1 job and the waiting run 169, which skews this.\n\n"
    )
  })
}

test "the warning about uneven work comes before the one about uneven failures" with scenarios {
  with_tool(() => {
    more = """
      job sign eve: shelves -1
      deadline sign 1us
      fail polish shelves grant cut-off
      """
    expected = """
      5 crews did 5 jobs on 1 material, kept by 3 shards of 3 replicas (seed 1).

                                   leaning    waiting
      time for all jobs         266.463 ms  21.622 ms
      mean wait                  62.314 ms  10.405 ms
      longest wait              242.666 ms  21.622 ms
      leader failures                    1          0
      transactions                       5          1
        leaned on another                2          0
        committed a change               4          1
        found too little stock           0          0
        aborted with a leader            1          0
        aborted in a cascade             0          0
      jobs skipped                       0          1
      jobs given up                      1          3
      jobs done late                     3          1

      Time lost: 244.841 ms, or 1132.4% of the time with waiting.
      The leaning run gave up or skipped 1 job and the waiting run 4, which skews this.
      Before the jobs were done, the leaning run met 1 failure and the waiting run 0, which skews this.

      Dependency chains (each transaction's place in a line of unanswered ones):
        1  3  ########################################
        2  1  ##############
        3  1  ##############
        longest: cafe.1 <- bank.1 <- kiosk.1

      Leader failures:
        at 24.513 ms, shard 0 replica 0 was cut off just after granting a lock

      Cascaded aborts: none.

      Counts:    start  committed  final
        shelves     10        -10      0

      Audit: both runs kept every rule.
      """
    expect run_day("{crowded_shelves}\n{more}") == answered(expected)
  })
}

test "runs that gave up or skipped as many jobs as each other get no warning" with scenarios {
  with_tool(() => {
    text = """
      material shelves 10
      job cafe ann: shelves -4
      job bank ann: shelves -1
      job polish bob after bank: shelves -1
      deadline cafe 10ms
      deadline bank 1us
      """
    expected = """
      2 crews did 3 jobs on 1 material, kept by 3 shards of 3 replicas (seed 1).

                                  leaning    waiting
      time for all jobs         21.639 ms  21.639 ms
      mean wait                 10.819 ms  10.819 ms
      longest wait              21.638 ms  21.638 ms
      leader failures                   0          0
      transactions                      1          1
        leaned on another               0          0
        committed a change              1          1
        found too little stock          0          0
        aborted with a leader           0          0
        aborted in a cascade            0          0
      jobs skipped                      1          1
      jobs given up                     1          1
      jobs done late                    1          1

      Time saved: none.

      Dependency chains: none.

      Leader failures: none.

      Cascaded aborts: none.

      Counts:    start  committed  final
        shelves     10         -4      6

      Audit: both runs kept every rule.
      """
    expect run_day(text) == answered(expected)
  })
}
