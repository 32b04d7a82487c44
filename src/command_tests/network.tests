// Runs on networks that lose messages.
import server/scenarios { CommandResult, run_command }
import ../main { answered, run_day, with_tool }

test "a finished run is reported, though idle shards keep holding elections" with scenarios {
  loss = each(40, 80)
  with_tool(() => {
    result = run_command("--crews 1 --jobs 1 --shards 40 --replicas 2 --loss {loss} --failures 0")
    expect result.stderr == "" and result.exit_code == 0
  })
}

test "a job on many shards is done, though many messages are lost" with scenarios {
  set_time_limit(120s)
  (count, options) = each((20, "--loss 40 --answers leaning"), (50, "--loss 45 --answers waiting"))
  with_tool(() => {
    names = List.filled_by(count, number => "m{number}")
    text = names.map(name => "material {name} 100\n").join("")
      + "job all ann: {names.map(name => "{name} -1").join(", ")}\n"
    expect run_day(text, "--shards {count} {options}")
      == answered("all: done\n{names.map(name => "{name} = 99").join("\n")}")
  })
}

const van_then_cafe = """
  material shelves 10
  job van bob: shelves +5
  job cafe ann after van: shelves -12
  """

test "a lost message may still arrive as a repeat" with scenarios {
  with_tool(() => {
    expect run_day(van_then_cafe, "--loss 100 --repeats 100 --replicas 1 --answers leaning")
      == answered("van: done\ncafe: done\nshelves = 3")
  })
}

test "a day on which no message arrives stalls, and lists no answers" with scenarios {
  with_tool(() => {
    stalled = "lean: the leaning run stalled with 0 of 2 jobs done\n"
    expect run_day(van_then_cafe, "--loss 100 --answers leaning")
      == CommandResult { exit_code: 3, stderr: stalled }
  })
}
