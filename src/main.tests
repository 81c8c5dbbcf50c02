// These tests run the real main on a simulated machine.
import server/scenarios { CommandResult, run_command }

const superseded: Str = embed "../examples/superseded.script"
const superseded_output: Str = embed "../examples/superseded.out"
const crashes: Str = embed "../examples/crashes.script"
const crashes_output: Str = embed "../examples/crashes.out"
const setup_line = "setup jobs 2 workers 1 timeout 1s attempts 1\n"

fn with_tool(scene: fn()) {
  scenarios.run(main, autostart: false, files: [("story", superseded)], scene)
}

fn refusal(message: Str) -> CommandResult {
  CommandResult { exit_code: 2, stderr: "pubqueue: {message}\n" }
}

test "the examples replay as they're shown" with scenarios {
  with_tool(() => {
    expect run_command("replay story") == CommandResult { stdout: superseded_output }
    expect run_command("replay -", input: crashes) == CommandResult { stdout: crashes_output }
  })
}

test "a script may stop with jobs unfinished" with scenarios {
  with_tool(() => {
    result =
      run_command("replay -", input: "{setup_line}tick w1\ndeliver m1\nwait 1s\ntick coordinator")
    expect result.exit_code == 0
    expect result.stdout.contains(
      "job 1: given up after attempt 1\njobs      0 published, 1 given up, 1 unfinished\n"
    )
  })
}

test "a bad script is refused, with its line" with scenarios {
  with_tool(() => {
    expect run_command("replay x") == refusal("\"x\": no such file or folder")
    expect run_command("replay -", input: "{setup_line}fly") == refusal("line 2: that isn't a step")
    expect run_command("replay -", input: "{setup_line}\ndeliver m1")
      == refusal("line 3: that message isn't in the network")
  })
}

test "a broken rule is reported" {
  var trial = Trial.new(script.parse(setup_line).setup)
  trial.note_violation(:published_twice)
  trial.note_violation(:stuck)
  expect print_outcome(trial) == 1
  expect narration.outcome(trial).last() == "BROKEN at 0s: a job was published twice"
}
