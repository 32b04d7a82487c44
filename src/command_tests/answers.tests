// What --answers lists.
import server/scenarios { run_command }
import ../main { answered, refusal, run_day, with_tool }
import ./samples { monday }

test "a day's answers give each job, and then each final count" with scenarios {
  with_tool(() => {
    expected = """
      van: done
      cafe: done
      bank: out of stock (shelves 3 of 4, brackets 0 of 1)
      polish: skipped (after bank)
      kiosk: done
      shelves = 0
      brackets = 0
      """
    expect run_day(monday, "--answers leaning") == answered(expected)
  })
}

test "a shortage is listed in its job's order, and a skip names the first that wasn't done"
    with scenarios {
  with_tool(() => {
    text = """
      material boards 2
      material panels 0
      material glue 1
      job trim bob: boards -2, panels +5
      job cut ann after trim: panels +8, glue -2, boards -3
      job hang cat after trim, cut: panels -5
      job paint dan after trim, hang, cut: panels -1
      job mend cat: glue -1, panels -2
      job sweep ann after mend: panels -4
      fail hang panels prepare crash
      """
    expected = """
      trim: done
      cut: out of stock (glue 1 of 2, boards 0 of 3)
      hang: skipped (after cut)
      paint: skipped (after hang)
      mend: done
      sweep: out of stock (panels 3 of 4)
      boards = 0
      panels = 3
      glue = 0
      """
    expect run_day(text, "--answers waiting --failures 6 --loss 20 --repeats 20 --seed 7")
      == answered(expected)
  })
}

test "a job may change many materials, and take a count past the largest start" with scenarios {
  with_tool(() => {
    text = """
      material tacks 1000000000
      material screw#8 7
      material glass 0
      material lights 3
      material hinges 2
      material spare 9
      job load ann: hinges +1, tacks +1000000000, glass +2, screw#8 -7, lights -3
      job shop bob after load: tacks -1, glass -2, hinges -3
      fail load glass vote cut-off
      """
    expected = """
      load: done
      shop: done
      tacks = 1999999999
      screw#8 = 0
      glass = 0
      lights = 0
      hinges = 0
      spare = 9
      """
    expect run_day(text, "--answers leaning --shards 4 --replicas 5") == answered(expected)
  })
}

test "the answers are those of the named run, and come after any trace" with scenarios {
  with_tool(() => {
    // Cat gets to the last pine before Dan only if she needn't wait her turn for the oak.
    race = """
      material oak 9
      material pine 1
      material glue 2
      job bar ann: oak -1
      job till bob: oak -1
      job door cat: oak -1
      job rail cat: pine -1
      job van dan: glue -1
      job shop dan: glue -1
      job hall dan: pine -1
      """
    leaning = run_day(race, "--answers leaning").stdout
    expect leaning.contains("rail: done\n") and leaning.contains("hall: out of stock (pine 0 of 1)")
    waiting = run_day(race, "--answers waiting").stdout
    expect waiting.contains("hall: done\n") and waiting.contains("rail: out of stock (pine 0 of 1)")

    traced = run_day(race, "--answers waiting --trace leaning").stdout
    expect traced.contains("(leaning on ") and traced.ends_with(waiting)
  })
}

test "answers need a day, and a sound one" with scenarios {
  with_tool(() => {
    expect run_command("--answers leaning") == refusal("--answers needs --day (see --help)")
    text = """
      material shelves 10
      material brackets 4
      job cafe ann: shelves -2
      job bank ann: brackets -1
      fail cafe brackets prepare crash
      """
    expect run_day(text, "--answers leaning")
      == refusal("--day: line 5: job cafe doesn't change brackets")
  })
}
