// These tests run the real main on a simulated machine.
import server/scenarios { CommandResult, run_command, write_file }
import ./helpers { unpadded_lines }

fn with_tool(scene: fn()) { scenarios.run(main, autostart: false, scene) }

test "a run with failures reports time saved, chains and cascades" with scenarios {
  with_tool(() => {
    result = run_command("--jobs 10 --fail-at prepare")
    expect result.exit_code == 0 and result.stderr == ""
    expect result.stdout.starts_with("8 crews did 80 jobs on 4 materials, kept by 3 shards of 3")
    for phrase in ["Time saved: ", "  longest: T", "before replication", " with it: T"] {
      expect result.stdout.contains(phrase)
    }

    expect result.stdout.ends_with("Audit: both runs kept every rule.\n")
  })
}

test "a lone crew with no failures has nothing to lean on" with scenarios {
  with_tool(() => {
    printed = run_command("--crews 1 --jobs 5 --shards 1 --failures 0").stdout
    for topic in ["Time saved", "Dependency chains", "Leader failures", "Cascaded aborts"] {
      expect printed.contains("{topic}: none.")
    }
  })
}

test "the seed decides the whole report" with scenarios {
  with_tool(() => {
    first = run_command("--jobs 3 --loss 10 --seed 5")
    expect first.exit_code == 0 and first == run_command("--jobs 3 --loss 10 --seed 5")
    expect first.stdout.lines()[1..]
      != run_command("--jobs 3 --loss 10 --seed 6").stdout.lines()[1..]
  })
}

test "a wrong option exits with 2, and a stalled run with 3" with scenarios {
  with_tool(() => {
    expect run_command("--crews 0")
      == CommandResult { exit_code: 2, stderr: "lean: --crews: must be at least 1 (see --help)\n" }
    for wrong in ["--hop 0s", "--loss 101", "--stock -1", "--fail-at never"] {
      expect run_command(wrong).exit_code == 2
    }

    stalled = "lean: the leaning run stalled with 0 of 1 jobs done\n"
    expect run_command("--crews 1 --jobs 1 --shards 1 --replicas 1 --loss 100")
      == CommandResult { exit_code: 3, stderr: stalled }
  })
}

test "a trace shows the chosen run, and leaves the report as it was" with scenarios {
  with_tool(() => {
    options = "--jobs 10 --fail-at prepare"
    plain = run_command(options).stdout
    leaning = run_command("{options} --trace leaning").stdout
    waiting = run_command("{options} --trace waiting").stdout
    expect leaning.ends_with(plain) and waiting.ends_with(plain)
    for phrase in ["(leaning on T", ", which leaned on T"] {
      expect leaning.contains(phrase) and not waiting.contains(phrase)
    }

    for phrase in ["FAILURE: shard", "takes over, in term 2", "whose lock was lost", " is back"] {
      expect leaning.contains(phrase) and waiting.contains(phrase)
    }
  })
}

test "a run that breaks a rule is reported, with exit code 1" {
  setup = setup_for(Options { crews: 1, jobs: 1, fail_at: none, trace: none })
  var spoiled = run(setup, :waiting, none)
  for _, edit attempt in spoiled.history.attempts { attempt.replies.clear() }
  message: Text = "the waiting run broke a rule: T0.1 got no answer, or two that differ"
  expect audited(setup, spoiled) fails Problem { exit_code: 1, message }
}

test "a finished run is reported, though idle shards keep holding elections" with scenarios {
  loss = each(40, 80)
  with_tool(() => {
    result = run_command("--crews 1 --jobs 1 --shards 40 --replicas 2 --loss {loss} --failures 0")
    expect result.stderr == "" and result.exit_code == 0
  })
}

test "the report says which run was held up by more failures" with scenarios {
  with_tool(() => {
    expect run_command("--jobs 10").stdout
      .contains("Before the jobs were done, the leaning run met 4 failures and the waiting run 3,")

    // Each run meets two here, but the leaning run has done its jobs by the second.
    expect run_command("--seed 473 --crews 4 --jobs 1 --failures 2").stdout
      .contains("Before the jobs were done, the leaning run met 1 failure and the waiting run 2,")
  })
}

const monday = """
  # Monday
  material shelves 10
  material brackets 4

  job van bob: shelves +5
  job cafe ann after van: shelves -12, brackets -4
  job bank cat after cafe: shelves -4, brackets -1
  job polish bob after bank: shelves -1
  job kiosk bob: shelves -3
  fail cafe shelves prepare cut-off
  """

fn run_day(text: Str, options: Str = "") -> CommandResult {
  write_file("day.txt", text)
  run_command("--day day.txt {options}")
}

fn rows(result: CommandResult) -> List<Text> { unpadded_lines(result.stdout) }

test "a day meets just its own failures, unless more are asked for" with scenarios {
  with_tool(() => {
    result = run_day(monday)
    expect result.exit_code == 0 and result.stderr == ""
    expect result.stdout.starts_with("3 crews did 5 jobs on 2 materials, kept by 3 shards")
    expect rows(result).has("leader failures 1 1")
    expect result.stdout.contains("shard 0 replica 0 was cut off just after preparing")
    expect rows(run_day(monday, "--failures 1 --fail-at grant")).has("leader failures 2 2")
  })
}

fn refusal(message: Str) -> CommandResult {
  CommandResult { exit_code: 2, stderr: "lean: {message}\n" }
}

test "a bad day is refused before anything runs" with scenarios {
  with_tool(() => {
    late_van = """
      material shelves 10
      # The van comes later in the file.

      job cafe ann after van: shelves -12
      job van bob: shelves 5
      """
    expect run_day(late_van) == refusal("--day: line 4: job van isn't declared on an earlier line")

    twice = "material shelves 10\njob van bob: shelves +5\njob cafe ann: shelves -2, shelves -3\n"
    expect run_day(twice, "--trace leaning")
      == refusal("--day: line 3: material shelves is listed twice")
    expect run_day("material shelves 10\n") == refusal("--day: the file has no jobs")
  })
}

test "a day that can't be read is refused" with scenarios {
  with_tool(() => {
    write_file("binary.txt", [u8(0xff), 0xfe])
    for path in ["missing.txt", "binary.txt", "."] {
      result = run_command("--day {path}")
      expect result.exit_code == 2 and result.stdout == ""
      expect result.stderr.starts_with("lean: --day: \"{path}\": ")
    }
  })
}

test "the options for drawn work are refused with a day, even at their defaults" with scenarios {
  with_tool(() => {
    for (option, value) in [("--crews", 8), ("--jobs", 50), ("--materials", 4), ("--stock", 100)] {
      expect run_day(monday, "{option} {value}")
        == refusal("{option} can't be used with --day (see --help)")
    }
  })
}

test "a day's trace numbers each job's own tries, and shows its skips" with scenarios {
  with_tool(() => {
    printed = run_day(monday, "--trace leaning").stdout
    for line in [
      "shard 0 replica 0 prepares cafe.1: shelves -12",
      "crew ann hears that cafe.1 aborted",
      "crew ann submits cafe.2, having read shelves = 15, brackets = 4",
      "crew bob skips polish",
      "crew bob hears that kiosk.1 committed",
    ] {
      expect printed.contains(" ms  {line}\n")
    }

    expect not printed.contains("polish.") and not printed.contains(" T0.")
  })
}

test "only a day's report counts skipped jobs, and every report gives the waits" with scenarios {
  with_tool(() => {
    (own, drawn) = (rows(run_day(monday)), rows(run_command("--jobs 1")))
    expect own.has("jobs skipped 1 1") and not drawn.any(row => row.starts_with("jobs skipped"))
    expect rows(run_day("material oak 1\njob bar ann: oak -1")).has("jobs skipped 0 0")
    for label in ["mean wait ", "longest wait "] {
      expect own.any(row => row.starts_with(label)) and drawn.any(row => row.starts_with(label))
    }
  })
}

test "a day's report names its chains, cascades and counts" with scenarios {
  with_tool(() => {
    race = "material oak 9\njob bar ann: oak -2\njob till bob: oak -3\nfail bar oak grant cut-off"
    printed = rows(run_day(race))
    for row in ["longest: bar.1 <- till.1", "bar.1 took 1 with it: till.1", "oak 9 -5 4"] {
      expect printed.has(row)
    }
  })
}

fn answered(lines: Str) -> CommandResult { CommandResult { exit_code: 0, stdout: "{lines}\n" } }

test "a day's answers give each job, and then each final count" with scenarios {
  with_tool(() => {
    expected = """
      van: done
      cafe: done
      bank: out of stock (shelves 3 of 4, brackets 0 of 1)
      polish: skipped (after bank)
      kiosk: done
      shelves = 0
      brackets = 0
      """
    expect run_day(monday, "--answers leaning") == answered(expected)
  })
}

test "crews that work at once are all answered, with a failure at each kind of moment"
    with scenarios {
  with_tool(() => {
    text = """
      material oak 20
      material screws 100
      job bar ann: oak -6, screws -30
      job till bob: screws -25, oak -5
      job door cat: oak -4
      job rail dan: screws -40
      job rest ann after till, door, rail: oak -5, screws -5
      job extra bob after rest: screws -1
      fail bar oak prepare cut-off
      fail till screws vote crash
      fail door oak commit crash
      fail rest screws grant cut-off
      """
    expected = """
      bar: done
      till: done
      door: done
      rail: done
      rest: done
      extra: out of stock (screws 0 of 1)
      oak = 0
      screws = 0
      """
    expect run_day(text, "--answers leaning --shards 2 --seed 5") == answered(expected)
  })
}

test "a shortage is listed in its job's order, and a skip names the first that wasn't done"
    with scenarios {
  with_tool(() => {
    text = """
      material boards 2
      material panels 0
      material glue 1
      job trim bob: boards -2, panels +5
      job cut ann after trim: panels +8, glue -2, boards -3
      job hang cat after trim, cut: panels -5
      job paint dan after trim, hang, cut: panels -1
      job mend cat: glue -1, panels -2
      job sweep ann after mend: panels -4
      fail hang panels prepare crash
      """
    expected = """
      trim: done
      cut: out of stock (glue 1 of 2, boards 0 of 3)
      hang: skipped (after cut)
      paint: skipped (after hang)
      mend: done
      sweep: out of stock (panels 3 of 4)
      boards = 0
      panels = 3
      glue = 0
      """
    expect run_day(text, "--answers waiting --failures 6 --loss 20 --repeats 20 --seed 7")
      == answered(expected)
  })
}

test "a job may change many materials, and take a count past the largest start" with scenarios {
  with_tool(() => {
    text = """
      material tacks 1000000000
      material screw#8 7
      material glass 0
      material lights 3
      material hinges 2
      material spare 9
      job load ann: hinges +1, tacks +1000000000, glass +2, screw#8 -7, lights -3
      job shop bob after load: tacks -1, glass -2, hinges -3
      fail load glass vote cut-off
      """
    expected = """
      load: done
      shop: done
      tacks = 1999999999
      screw#8 = 0
      glass = 0
      lights = 0
      hinges = 0
      spare = 9
      """
    expect run_day(text, "--answers leaning --shards 4 --replicas 5") == answered(expected)
  })
}

test "answers need a day, and a sound one" with scenarios {
  with_tool(() => {
    expect run_command("--answers leaning") == refusal("--answers needs --day (see --help)")
    text = """
      material shelves 10
      material brackets 4
      job cafe ann: shelves -2
      job bank ann: brackets -1
      fail cafe brackets prepare crash
      """
    expect run_day(text, "--answers leaning")
      == refusal("--day: line 5: job cafe doesn't change brackets")
  })
}

test "the answers are those of the named run, and come after any trace" with scenarios {
  with_tool(() => {
    // Cat gets to the last pine before Dan only if she needn't wait her turn for the oak.
    race = """
      material oak 9
      material pine 1
      material glue 2
      job bar ann: oak -1
      job till bob: oak -1
      job door cat: oak -1
      job rail cat: pine -1
      job van dan: glue -1
      job shop dan: glue -1
      job hall dan: pine -1
      """
    leaning = run_day(race, "--answers leaning").stdout
    expect leaning.contains("rail: done\n") and leaning.contains("hall: out of stock (pine 0 of 1)")
    waiting = run_day(race, "--answers waiting").stdout
    expect waiting.contains("hall: done\n") and waiting.contains("rail: out of stock (pine 0 of 1)")

    traced = run_day(race, "--answers waiting --trace leaning").stdout
    expect traced.contains("(leaning on ") and traced.ends_with(waiting)
  })
}

const hurried_cafe = """
  material brackets 4
  material panels 6
  material shelves 10
  job van bob: shelves +5
  job lorry dan: shelves +3
  job cafe ann: brackets -3, panels -2, shelves -8
  job kiosk ann: brackets -2
  job polish cat after van, cafe: panels -1
  deadline cafe 35ms
  """

test "a deadline may be met only by leaning" with scenarios {
  with_tool(() => {
    leaning = """
      van: done
      lorry: done
      cafe: done
      kiosk: out of stock (brackets 1 of 2)
      polish: done
      brackets = 1
      panels = 3
      shelves = 10
      """
    waiting = """
      van: done
      lorry: done
      cafe: given up
      kiosk: done
      polish: skipped (after cafe)
      brackets = 2
      panels = 6
      shelves = 18
      """
    expect run_day(hurried_cafe, "--answers leaning") == answered(leaning)
    expect run_day(hurried_cafe, "--answers waiting") == answered(waiting)
    expect rows(run_day(hurried_cafe, "--trace waiting")).has("35.000 ms crew ann gives up cafe")
  })
}

test "a day with a deadline counts the jobs given up or late, and their waits" with scenarios {
  with_tool(() => {
    printed = rows(run_day(hurried_cafe))
    at = printed.find("jobs skipped 0 1") else panic("waiting skips polish")
    expect printed[at + 1..at + 4] == ["jobs given up 0 1", "jobs done late 0 0", ""]
    expect rows(run_day("{lone_cafe}deadline cafe 1m")).has("jobs given up 0 0")
    for result in [run_day(monday), run_command("--jobs 1")] {
      expect result.exit_code == 0 and not result.stdout.contains("given up")
      expect not result.stdout.contains("done late")
    }

    text = "{lone_cafe}job bank ann: shelves -1\ndeadline cafe 100us\ndeadline bank 300us"
    for row in [
      "mean wait 0.200 ms 0.200 ms",
      "longest wait 0.300 ms 0.300 ms",
      "transactions 0 0",
    ] {
      expect rows(run_day(text)).has(row)
    }
  })
}

test "a deadline leaves out the time before its job starts" with scenarios {
  with_tool(() => {
    text = """
      material shelves 10
      job van bob: shelves +5
      job lorry bob: shelves +1
      job cafe ann after lorry: shelves -12
      job bank ann: shelves -5
      deadline cafe 30ms
      deadline bank 30ms
      """
    expected = """
      van: done
      lorry: done
      cafe: done
      bank: out of stock (shelves 4 of 5)
      shelves = 4
      """
    expect run_day(text, "--answers leaning") == answered(expected)
  })
}

test "a job that's given up frees its locks, and those after it are skipped" with scenarios {
  with_tool(() => {
    text = """
      material brackets 4
      material panels 6
      material shelves 10
      job van bob: shelves +5
      job cafe ann: brackets -4, panels -6, shelves -1
      deadline cafe 20ms
      job kiosk ann: brackets -4, panels -6
      job sign cat after cafe: shelves -1
      job polish cat after kiosk, sign: shelves -1
      fail van shelves grant crash
      """
    expected = """
      van: done
      cafe: given up
      kiosk: done
      sign: skipped (after cafe)
      polish: skipped (after sign)
      brackets = 0
      panels = 0
      shelves = 15
      """
    expect run_day(text, "--answers leaning") == answered(expected)
  })
}

const lone_cafe = "material shelves 10\njob cafe ann: shelves -4\n"

test "the shortest deadline passes before any shard hears of the job" with scenarios {
  with_tool(() => {
    expect run_day("{lone_cafe}deadline cafe 1us\n", "--answers waiting")
      == answered("cafe: given up\nshelves = 10")
  })
}

test "a job whose changes commit after its deadline is done but late, so the counts add up"
    with scenarios {
  with_tool(() => {
    expect run_day("{lone_cafe}deadline cafe 10ms\n", "--answers leaning")
      == answered("cafe: done (late)\nshelves = 6")
  })
}

test "a job is late by a microsecond, and still lets those after it start" with scenarios {
  with_tool(() => {
    expect run_day("{lone_cafe}deadline cafe 21638us\n", "--answers leaning")
      == answered("cafe: done\nshelves = 6")

    text = """
      material shelves 10
      job cafe ann: shelves -4
      job bank bob after cafe: shelves -6
      job kiosk bob: shelves -1
      deadline cafe 21637us
      deadline bank 30ms
      deadline kiosk 30ms
      """
    expected = """
      cafe: done (late)
      bank: done
      kiosk: out of stock (shelves 0 of 1)
      shelves = 0
      """
    expect run_day(text, "--answers leaning") == answered(expected)
  })
}

// Eight crews do 200 jobs, each of which has 10 ms. A commit takes over 20.
fn rush() -> Text {
  var text = ""
  for n in 0..4 { text.add("material m{n} 1000\n") }
  for n in 0..200 {
    text.add("job j{n} c{n % 8}: m{n % 4} -1, m{(n + 1) % 4} -1\ndeadline j{n} 10ms\n")
  }

  text
}

test "a day on which no deadline is met shows none as met" with scenarios {
  with_tool(() => {
    listed = rows(run_day(rush(), "--answers leaning"))
    expect listed.count(line => line.ends_with(": done (late)")) == 199
    expect not listed.any(line => line.ends_with(": done"))
    expect rows(run_day(rush())).has("jobs done late 199 31")
  })
}

test "a long deadline outlasts a failure, and a skipped job's never passes" with scenarios {
  with_tool(() => {
    text = """
      material shelves 10
      material brackets 4
      job cafe ann: shelves -4, brackets -1
      job bank cat after cafe: shelves -7
      job polish bob after bank: shelves -1
      fail cafe shelves prepare cut-off
      deadline cafe 1m
      deadline polish 1us
      """
    expected = """
      cafe: done
      bank: out of stock (shelves 6 of 7)
      polish: skipped (after bank)
      shelves = 6
      brackets = 3
      """
    expect run_day(text, "--answers leaning") == answered(expected)
  })
}

test "a bad deadline is refused by its line" with scenarios {
  with_tool(() => {
    expect run_day("{lone_cafe}deadline cafe 50ms\n\ndeadline cafe 80ms\n")
      == refusal("--day: line 5: job cafe already has a deadline")
    expect run_day("{lone_cafe}deadline cafe 0ms\ndeadline bank 50ms\n")
      == refusal("--day: line 3: expected a time from 1us to 1m, as in 50ms")
  })
}

const crowded_shelves = """
  material shelves 10
  job cafe ann: shelves -1
  job bank bob: shelves -2
  job kiosk cat: shelves -3
  job polish dan after cafe, bank, kiosk: shelves -4
  deadline cafe 10ms
  deadline bank 10ms
  deadline kiosk 10ms
  """

test "the verdict says when one run gave up or skipped more jobs" with scenarios {
  with_tool(() => {
    expected = """
      4 crews did 4 jobs on 1 material, kept by 3 shards of 3 replicas (seed 1).

                                  leaning    waiting
      time for all jobs         46.108 ms  21.713 ms
      mean wait                 22.660 ms  13.904 ms
      longest wait              23.918 ms  21.713 ms
      leader failures                   0          0
      transactions                      4          1
        leaned on another               2          0
        committed a change              4          1
        found too little stock          0          0
        aborted with a leader           0          0
        aborted in a cascade            0          0
      jobs skipped                      0          1
      jobs given up                     0          2
      jobs done late                    3          1

      Time lost: 24.395 ms, or 112.4% of the time with waiting.
      The leaning run gave up or skipped 0 jobs and the waiting run 3, which skews this.

      Dependency chains (each transaction's place in a line of unanswered ones):
        1  2  ########################################
        2  1  ####################
        3  1  ####################
        longest: cafe.1 <- bank.1 <- kiosk.1

      Leader failures: none.

      Cascaded aborts: none.

      Counts:    start  committed  final
        shelves     10        -10      0

      Audit: both runs kept every rule.
      """
    expect run_day(crowded_shelves) == answered(expected)
    expect run_day(rush()).stdout.contains(
      "Time lost: 147.900 ms, or 32.8% of the time with waiting.\n"
        + "The leaning run gave up or skipped 1 job and the waiting run 169, which skews this.\n\n"
    )
  })
}

test "that warning comes before the one about failures" with scenarios {
  with_tool(() => {
    more = """
      job sign eve: shelves -1
      deadline sign 1us
      fail polish shelves grant cut-off
      """
    expected = """
      5 crews did 5 jobs on 1 material, kept by 3 shards of 3 replicas (seed 1).

                                   leaning    waiting
      time for all jobs         266.463 ms  21.622 ms
      mean wait                  62.314 ms  10.405 ms
      longest wait              242.666 ms  21.622 ms
      leader failures                    1          0
      transactions                       5          1
        leaned on another                2          0
        committed a change               4          1
        found too little stock           0          0
        aborted with a leader            1          0
        aborted in a cascade             0          0
      jobs skipped                       0          1
      jobs given up                      1          3
      jobs done late                     3          1

      Time lost: 244.841 ms, or 1132.4% of the time with waiting.
      The leaning run gave up or skipped 1 job and the waiting run 4, which skews this.
      Before the jobs were done, the leaning run met 1 failure and the waiting run 0, which skews this.

      Dependency chains (each transaction's place in a line of unanswered ones):
        1  3  ########################################
        2  1  ##############
        3  1  ##############
        longest: cafe.1 <- bank.1 <- kiosk.1

      Leader failures:
        at 24.513 ms, shard 0 replica 0 was cut off just after granting a lock

      Cascaded aborts: none.

      Counts:    start  committed  final
        shelves     10        -10      0

      Audit: both runs kept every rule.
      """
    expect run_day("{crowded_shelves}\n{more}") == answered(expected)
  })
}

test "runs that gave up or skipped as many jobs get no warning" with scenarios {
  with_tool(() => {
    text = """
      material shelves 10
      job cafe ann: shelves -4
      job bank ann: shelves -1
      job polish bob after bank: shelves -1
      deadline cafe 10ms
      deadline bank 1us
      """
    expected = """
      2 crews did 3 jobs on 1 material, kept by 3 shards of 3 replicas (seed 1).

                                  leaning    waiting
      time for all jobs         21.639 ms  21.639 ms
      mean wait                 10.819 ms  10.819 ms
      longest wait              21.638 ms  21.638 ms
      leader failures                   0          0
      transactions                      1          1
        leaned on another               0          0
        committed a change              1          1
        found too little stock          0          0
        aborted with a leader           0          0
        aborted in a cascade            0          0
      jobs skipped                      1          1
      jobs given up                     1          1
      jobs done late                    1          1

      Time saved: none.

      Dependency chains: none.

      Leader failures: none.

      Cascaded aborts: none.

      Counts:    start  committed  final
        shelves     10         -4      6

      Audit: both runs kept every rule.
      """
    expect run_day(text) == answered(expected)
  })
}

test "a fail line strikes the leader, and not the one that it took over from" with scenarios {
  with_tool(() => {
    // Replica 0 is back from being cut off just as `last` asks for its lock, and grants it too.
    var text = "material oak 100\nmaterial glue 100\n", done = ""
    for n in 0..22 {
      text.add("job j{n} ann: oak -1\n")
      done.add("j{n}: done\n")
    }

    text.add("job last ann: glue -1\nfail j0 oak prepare cut-off\nfail last glue grant crash\n")
    traced = rows(run_day(text, "--shards 1 --seed 6 --trace leaning"))
    expect traced.has("751.765 ms shard 0 replica 0 grants last.1 its lock")
    expect traced.filter(line => line.contains("FAILURE")) == [
      "1.469 ms FAILURE: shard 0 replica 0 was cut off just after preparing, before replication",
      "751.765 ms FAILURE: shard 0 replica 2 crashed just after granting a lock",
    ]

    expect run_day("{text}deadline last 50ms\n", "--shards 1 --seed 6 --answers leaning")
      == answered("{done}last: given up\noak = 78\nglue = 100")
  })
}

test "a trace shows where a cascade began, though the leader that refused it failed"
    with scenarios {
  with_tool(() => {
    traced = rows(run_command("--seed 3 --trace leaning"))
    expect traced.any(line => line.starts_with("T3.33 took 8 with it"))
    expect traced.filter(line => line.contains("aborts T3.33") or line.contains("T3.33 aborted"))
      == [
        "1,745.863 ms shard 2 replica 2 aborts T3.33, whose lock was lost",
        "1,751.392 ms crew 3 hears that T3.33 aborted",
      ]
  })
}

test "a job on many shards is done, though many messages are lost" with scenarios {
  set_time_limit(120s)
  (count, options) = each((20, "--loss 40 --answers leaning"), (50, "--loss 45 --answers waiting"))
  with_tool(() => {
    names = List.filled_by(count, number => "m{number}")
    text = names.map(name => "material {name} 100\n").join("")
      + "job all ann: {names.map(name => "{name} -1").join(", ")}\n"
    expect run_day(text, "--shards {count} {options}")
      == answered("all: done\n{names.map(name => "{name} = 99").join("\n")}")
  })
}
