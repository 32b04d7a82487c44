// Jobs that are given up at their deadlines, or are done late.
import server/scenarios { run_command }
import ../main { answered, rows, run_day, with_tool }
import ./samples { lone_cafe, monday, rushed_day }

const hurried_cafe = """
  material brackets 4
  material panels 6
  material shelves 10
  job van bob: shelves +5
  job lorry dan: shelves +3
  job cafe ann: brackets -3, panels -2, shelves -8
  job kiosk ann: brackets -2
  job polish cat after van, cafe: panels -1
  deadline cafe 35ms
  """

test "a deadline may be met only by leaning" with scenarios {
  with_tool(() => {
    leaning = """
      van: done
      lorry: done
      cafe: done
      kiosk: out of stock (brackets 1 of 2)
      polish: done
      brackets = 1
      panels = 3
      shelves = 10
      """
    waiting = """
      van: done
      lorry: done
      cafe: given up
      kiosk: done
      polish: skipped (after cafe)
      brackets = 2
      panels = 6
      shelves = 18
      """
    expect run_day(hurried_cafe, "--answers leaning") == answered(leaning)
    expect run_day(hurried_cafe, "--answers waiting") == answered(waiting)
    expect rows(run_day(hurried_cafe, "--trace waiting")).has("35.000 ms crew ann gives up cafe")
  })
}

test "a day with a deadline counts the jobs given up or late, and their waits" with scenarios {
  with_tool(() => {
    printed = rows(run_day(hurried_cafe))
    at = printed.find("jobs skipped 0 1") else panic("waiting skips polish")
    expect printed[at + 1..at + 4] == ["jobs given up 0 1", "jobs done late 0 0", ""]
    expect rows(run_day("{lone_cafe}deadline cafe 1m")).has("jobs given up 0 0")
    for result in [run_day(monday), run_command("--jobs 1")] {
      expect result.exit_code == 0 and not result.stdout.contains("given up")
      expect not result.stdout.contains("done late")
    }

    text = "{lone_cafe}job bank ann: shelves -1\ndeadline cafe 100us\ndeadline bank 300us"
    for row in [
      "mean wait 0.200 ms 0.200 ms",
      "longest wait 0.300 ms 0.300 ms",
      "transactions 0 0",
    ] {
      expect rows(run_day(text)).has(row)
    }
  })
}

test "a deadline leaves out the time before its job starts" with scenarios {
  with_tool(() => {
    text = """
      material shelves 10
      job van bob: shelves +5
      job lorry bob: shelves +1
      job cafe ann after lorry: shelves -12
      job bank ann: shelves -5
      deadline cafe 30ms
      deadline bank 30ms
      """
    expected = """
      van: done
      lorry: done
      cafe: done
      bank: out of stock (shelves 4 of 5)
      shelves = 4
      """
    expect run_day(text, "--answers leaning") == answered(expected)
  })
}

test "a long deadline outlasts a failure, and a skipped job's never passes" with scenarios {
  with_tool(() => {
    text = """
      material shelves 10
      material brackets 4
      job cafe ann: shelves -4, brackets -1
      job bank cat after cafe: shelves -7
      job polish bob after bank: shelves -1
      fail cafe shelves prepare cut-off
      deadline cafe 1m
      deadline polish 1us
      """
    expected = """
      cafe: done
      bank: out of stock (shelves 6 of 7)
      polish: skipped (after bank)
      shelves = 6
      brackets = 3
      """
    expect run_day(text, "--answers leaning") == answered(expected)
  })
}

test "the shortest deadline passes before any shard hears of the job" with scenarios {
  with_tool(() => {
    expect run_day("{lone_cafe}deadline cafe 1us\n", "--answers waiting")
      == answered("cafe: given up\nshelves = 10")
  })
}

test "a job that's given up frees its locks, and those after it are skipped" with scenarios {
  with_tool(() => {
    text = """
      material brackets 4
      material panels 6
      material shelves 10
      job van bob: shelves +5
      job cafe ann: brackets -4, panels -6, shelves -1
      deadline cafe 20ms
      job kiosk ann: brackets -4, panels -6
      job sign cat after cafe: shelves -1
      job polish cat after kiosk, sign: shelves -1
      fail van shelves grant crash
      """
    expected = """
      van: done
      cafe: given up
      kiosk: done
      sign: skipped (after cafe)
      polish: skipped (after sign)
      brackets = 0
      panels = 0
      shelves = 15
      """
    expect run_day(text, "--answers leaning") == answered(expected)
  })
}

test "a job whose changes commit after its deadline is done but late, so the counts add up"
    with scenarios {
  with_tool(() => {
    expect run_day("{lone_cafe}deadline cafe 10ms\n", "--answers leaning")
      == answered("cafe: done (late)\nshelves = 6")
  })
}

test "a job is late by a microsecond, and still lets those after it start" with scenarios {
  with_tool(() => {
    expect run_day("{lone_cafe}deadline cafe 21638us\n", "--answers leaning")
      == answered("cafe: done\nshelves = 6")

    text = """
      material shelves 10
      job cafe ann: shelves -4
      job bank bob after cafe: shelves -6
      job kiosk bob: shelves -1
      deadline cafe 21637us
      deadline bank 30ms
      deadline kiosk 30ms
      """
    expected = """
      cafe: done (late)
      bank: done
      kiosk: out of stock (shelves 0 of 1)
      shelves = 0
      """
    expect run_day(text, "--answers leaning") == answered(expected)
  })
}

test "a day on which no deadline is met shows none as met" with scenarios {
  with_tool(() => {
    listed = rows(run_day(rushed_day(), "--answers leaning"))
    expect listed.count(line => line.ends_with(": done (late)")) == 199
    expect not listed.any(line => line.ends_with(": done"))
    expect rows(run_day(rushed_day())).has("jobs done late 199 31")
  })
}

test "a job that finds too little stock is given up if its time runs out first" with scenarios {
  with_tool(() => {
    text = """
      material shelves 3
      job cafe ann: shelves -4
      job bank ann: shelves -4
      job kiosk bob after cafe: shelves -1
      deadline cafe 10ms
      """
    expected = """
      cafe: given up
      bank: out of stock (shelves 3 of 4)
      kiosk: skipped (after cafe)
      shelves = 3
      """
    expect run_day(text, "--answers leaning") == answered(expected)
  })
}
