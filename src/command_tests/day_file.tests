// How a day's file is read, and when it's refused.
import server/scenarios { run_command, write_file }
import ../main { answered, refusal, run_day, with_tool }
import ./samples { lone_cafe }

test "a bad day is refused before anything runs" with scenarios {
  with_tool(() => {
    late_van = """
      material shelves 10
      # The van comes later in the file.

      job cafe ann after van: shelves -12
      job van bob: shelves 5
      """
    expect run_day(late_van) == refusal("--day: line 4: job van isn't declared on an earlier line")

    twice = "material shelves 10\njob van bob: shelves +5\njob cafe ann: shelves -2, shelves -3\n"
    expect run_day(twice, "--trace leaning")
      == refusal("--day: line 3: material shelves is listed twice")
    expect run_day("material shelves 10\n") == refusal("--day: the file has no jobs")
  })
}

test "a bad deadline is refused by its line" with scenarios {
  with_tool(() => {
    expect run_day("{lone_cafe}deadline cafe 50ms\n\ndeadline cafe 80ms\n")
      == refusal("--day: line 5: job cafe already has a deadline")
    expect run_day("{lone_cafe}deadline cafe 0ms\ndeadline bank 50ms\n")
      == refusal("--day: line 3: expected a time from 1us to 1m, as in 50ms")
  })
}

test "a day that can't be read is refused" with scenarios {
  with_tool(() => {
    write_file("binary.txt", [u8(0xff), 0xfe])
    for path in ["missing.txt", "binary.txt", "."] {
      result = run_command("--day {path}")
      expect result.exit_code == 2 and result.stdout == ""
      expect result.stderr.starts_with("lean: --day: \"{path}\": ")
    }
  })
}

test "any word is a name, whatever the spacing and the line endings" with scenarios {
  with_tool(() => {
    text = "  # Any word is a name.\r\nmaterial job 5\r\nmaterial Job 1\r\n"
      + "\tjob after job:job -2,Job +1\r\njob job after after after : Job -3 , job -3\r\n"
    expect run_day(text, "--answers waiting")
      == answered("after: done\njob: out of stock (Job 2 of 3)\njob = 3\nJob = 2")
  })
}
