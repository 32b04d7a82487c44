// Runs the real main on a simulated machine. This file has the helpers for that, and the tests of
// the options and exit codes. The rest are in command_tests/, by topic.
import server/scenarios { CommandResult, run_command, write_file }
import ./command_tests/samples { monday }
import ./helpers { unpadded_lines }

pub fn with_tool(scene: fn()) { scenarios.run(main, autostart: false, scene) }

pub fn run_day(text: Str, options: Str = "") -> CommandResult {
  write_file("day.txt", text)
  run_command("--day day.txt {options}")
}

pub fn rows(result: CommandResult) -> List<Text> { unpadded_lines(result.stdout) }

pub fn answered(lines: Str) -> CommandResult { CommandResult { exit_code: 0, stdout: "{lines}\n" } }

pub fn refusal(message: Str) -> CommandResult {
  CommandResult { exit_code: 2, stderr: "lean: {message}\n" }
}

test "a wrong option exits with 2, and a stalled run with 3" with scenarios {
  with_tool(() => {
    expect run_command("--crews 0")
      == CommandResult { exit_code: 2, stderr: "lean: --crews: must be at least 1 (see --help)\n" }
    for wrong in ["--hop 0s", "--loss 101", "--stock -1", "--fail-at never"] {
      expect run_command(wrong).exit_code == 2
    }

    stalled = "lean: the leaning run stalled with 0 of 1 jobs done\n"
    expect run_command("--crews 1 --jobs 1 --shards 1 --replicas 1 --loss 100")
      == CommandResult { exit_code: 3, stderr: stalled }
  })
}

test "the options for drawn work are refused with a day, even at their defaults" with scenarios {
  with_tool(() => {
    for (option, value) in [("--crews", 8), ("--jobs", 50), ("--materials", 4), ("--stock", 100)] {
      expect run_day(monday, "{option} {value}")
        == refusal("{option} can't be used with --day (see --help)")
    }
  })
}

test "a run that breaks a rule is reported, with exit code 1" {
  setup = setup_for(Options { crews: 1, jobs: 1, fail_at: none, trace: none })
  var spoiled = run(setup, :waiting, none)
  for _, edit attempt in spoiled.history.attempts { attempt.replies.clear() }
  message: Text = "the waiting run broke a rule: T0.1 got no answer, or two that differ"
  expect audited(setup, spoiled) fails Problem { exit_code: 1, message }
}
