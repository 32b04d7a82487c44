// Runs on networks that lose messages.
import server/scenarios { run_command }
import ../main { answered, run_day, with_tool }

test "a finished run is reported, though idle shards keep holding elections" with scenarios {
  loss = each(40, 80)
  with_tool(() => {
    result = run_command("--crews 1 --jobs 1 --shards 40 --replicas 2 --loss {loss} --failures 0")
    expect result.stderr == "" and result.exit_code == 0
  })
}

test "a job on many shards is done, though many messages are lost" with scenarios {
  set_time_limit(120s)
  (count, options) = each((20, "--loss 40 --answers leaning"), (50, "--loss 45 --answers waiting"))
  with_tool(() => {
    names = List.filled_by(count, number => "m{number}")
    text = names.map(name => "material {name} 100\n").join("")
      + "job all ann: {names.map(name => "{name} -1").join(", ")}\n"
    expect run_day(text, "--shards {count} {options}")
      == answered("all: done\n{names.map(name => "{name} = 99").join("\n")}")
  })
}
