// Which leaders fail, and that the jobs are still answered.
import server/scenarios
import ../main { answered, rows, run_day, with_tool }
import ./samples { monday }

test "a day meets just its own failures, unless more are asked for" with scenarios {
  with_tool(() => {
    result = run_day(monday)
    expect result.exit_code == 0 and result.stderr == ""
    expect result.stdout.starts_with("3 crews did 5 jobs on 2 materials, kept by 3 shards")
    expect rows(result).has("leader failures 1 1")
    expect result.stdout.contains("shard 0 replica 0 was cut off just after preparing")
    expect rows(run_day(monday, "--failures 1 --fail-at grant")).has("leader failures 2 2")
  })
}

test "crews that work at once are all answered, with a failure at each kind of moment"
    with scenarios {
  with_tool(() => {
    text = """
      material oak 20
      material screws 100
      job bar ann: oak -6, screws -30
      job till bob: screws -25, oak -5
      job door cat: oak -4
      job rail dan: screws -40
      job rest ann after till, door, rail: oak -5, screws -5
      job extra bob after rest: screws -1
      fail bar oak prepare cut-off
      fail till screws vote crash
      fail door oak commit crash
      fail rest screws grant cut-off
      """
    expected = """
      bar: done
      till: done
      door: done
      rail: done
      rest: done
      extra: out of stock (screws 0 of 1)
      oak = 0
      screws = 0
      """
    expect run_day(text, "--answers leaning --shards 2 --seed 5") == answered(expected)
  })
}

test "a fail line strikes the leader, and not the one that it took over from" with scenarios {
  with_tool(() => {
    // Replica 0 is back from being cut off just as `last` asks for its lock, and grants it too.
    var text = "material oak 100\nmaterial glue 100\n", done = ""
    for n in 0..22 {
      text.add("job j{n} ann: oak -1\n")
      done.add("j{n}: done\n")
    }

    text.add("job last ann: glue -1\nfail j0 oak prepare cut-off\nfail last glue grant crash\n")
    traced = rows(run_day(text, "--shards 1 --seed 6 --trace leaning"))
    expect traced.has("751.765 ms shard 0 replica 0 grants last.1 its lock")
    expect traced.filter(line => line.contains("FAILURE")) == [
      "1.469 ms FAILURE: shard 0 replica 0 was cut off just after preparing, before replication",
      "751.765 ms FAILURE: shard 0 replica 2 crashed just after granting a lock",
    ]

    expect run_day("{text}deadline last 50ms\n", "--shards 1 --seed 6 --answers leaning")
      == answered("{done}last: given up\noak = 78\nglue = 100")
  })
}

test "a fail line goes before a drawn failure, which then waits for the next leader"
    with scenarios {
  with_tool(() => {
    text = """
      material oak 9
      job bar ann: oak -2
      fail bar oak grant crash
      """
    expected = """
      1 crew did 1 job on 1 material, kept by 1 shard of 3 replicas (seed 8).

                                   leaning     waiting
      time for all jobs         574.119 ms  574.119 ms
      mean wait                 574.119 ms  574.119 ms
      longest wait              574.119 ms  574.119 ms
      leader failures                    2           2
      transactions                       2           2
        leaned on another                0           0
        committed a change               1           1
        found too little stock           0           0
        aborted with a leader            1           1
        aborted in a cascade             0           0
      jobs skipped                       0           0

      Time saved: none.

      Dependency chains: none.

      Leader failures:
        at 0.412 ms, shard 0 replica 0 crashed just after granting a lock
        at 171.660 ms, shard 0 replica 2 was cut off just after granting a lock

      Cascaded aborts: none.

      Counts:  start  committed  final
        oak        9         -2      7

      Audit: both runs kept every rule.
      """
    expect run_day(text, "--shards 1 --failures 1 --fail-at grant --seed 8") == answered(expected)
  })
}
