// These tests run the real main on a simulated machine.
import server/scenarios { CommandResult, run_command }
import ./trial { audited_by }

const superseded: Str = embed "../examples/superseded.script"
const superseded_output: Str = embed "../examples/superseded.out"
const examples = embed "../examples/"
const readme: Str = embed "../README.md"
const setup_line = "setup jobs 2 workers 1 timeout 1s attempts 1\n"

pub fn with_tool(scene: fn()) {
  scenarios.run(main, autostart: false, files: [("story", superseded)], scene)
}

fn example(name: Str) -> Text {
  (_, bytes) = examples.first_where(file => file.0 == name) else panic("there's no such example")
  bytes.utf8_lossy()
}

fn refusal(message: Str) -> CommandResult {
  CommandResult { exit_code: 2, stderr: "pubqueue: {message}\n" }
}

// Replaying a script.

test "the spec's story replays from a file as it's shown" with scenarios {
  with_tool(() => {
    expect run_command("replay story") == CommandResult { stdout: superseded_output }
  })
}

test "each example's script replays as the output beside it" with scenarios {
  // This takes the name of every file, so a script or an output that lacks the other fails too.
  name = each(Set.of(examples.map(file => Text(file.0.cut_last('.').0))).keys())
  with_tool(() => {
    expect run_command("replay -", input: example("{name}.script"))
      == CommandResult { stdout: example("{name}.out") }
  })
}

test "a script may stop with jobs unfinished" with scenarios {
  with_tool(() => {
    result =
      run_command("replay -", input: "{setup_line}tick w1\ndeliver m1\nwait 1s\ntick coordinator")
    expect result.exit_code == 0
    expect result.stdout.contains(
      "job 1: given up after attempt 1\njobs      0 published, 1 given up, 1 unfinished\n"
    )
  })
}

test "a lone CR ends a line, so a comment before it hides no step" with scenarios {
  mixed = "setup jobs 1 workers 1 timeout 1s attempts 1 # one job\rtick w1\r"
    + "deliver m1 # assigned\r\ndeliver m2\nfinish w1 7 # reported\rdeliver m3\r"
  shown = """
       0.000  w1           sends m1: ready
       0.000  coordinator  gets m1
       0.000  coordinator  saves job 1: assigned to w1 as attempt 1
       0.000  coordinator  sends m2: w1, convert job 1 attempt 1
       0.000  w1           gets m2
       0.000  w1           starts converting job 1 attempt 1
       0.000  w1           sends m3: job 1 attempt 1 made 7
       0.000  coordinator  gets m3
       0.000  coordinator  saves job 1: published 7 from w1, attempt 1, receipt 1
       0.000  coordinator  sends m4: w1, job 1 attempt 1 has receipt 1
    job 1: published 7 from w1, attempt 1, receipt 1
    jobs      1 published, 0 given up, 0 unfinished
    attempts  1 assigned, 0 timed out
    receipts  0 for repeated reports
    refusals  none
    messages  4 sent, 0 lost, 0 repeated
    crashes   0 of the coordinator, 0 of workers
    every rule held for 0s
    """
  with_tool(() => {
    expect run_command("replay -", input: mixed) == CommandResult { stdout: "{shown}\n" }
  })
}

// Bad scripts.

test "a bad script is refused, with its line" with scenarios {
  with_tool(() => {
    expect run_command("replay x") == refusal("\"x\": no such file or folder")
    expect run_command("replay -", input: "{setup_line}fly") == refusal("line 2: that isn't a step")
    expect run_command("replay -", input: "{setup_line}\ndeliver m1")
      == refusal("line 3: that message isn't in the network")
  })
}

test "an error's line number counts a lone CR, and counts CR LF once" with scenarios {
  mixed = "setup jobs 1 workers 1 timeout 1s attempts 1\r\n# asks\rtick w1 # now\r\rjump w1\n"
  with_tool(() => {
    expect run_command("replay -", input: mixed) == refusal("line 5: that isn't a step")
  })
}

test "a max-time has to end the setup line, and give a time" with scenarios {
  start = "setup jobs 1 workers 1 timeout 1s"
  with_tool(() => {
    expect run_command("replay -", input: "# It comes last.\n{start} max-time 5s attempts 3\n")
      == refusal("line 2: expected a line like `setup jobs 1 workers 2 timeout 1s attempts 3`")
    expect run_command("replay -", input: "{start} attempts 3 max-time\ntick w1\n")
      == refusal("line 1: max-time must be a time that's no shorter than the timeout")
  })
}

test "a cancellation is impossible without its job, or without the coordinator" with scenarios {
  with_tool(() => {
    expect run_command("replay -", input: "{setup_line}cancel job 3\n")
      == refusal("line 2: there's no such job")
    expect run_command("replay -", input: "{setup_line}crash coordinator\ncancel job 1\n")
      == CommandResult {
        ..refusal("line 3: that node is down"),
        stdout: "   0.000  coordinator  crashes\n",
      }
  })
}

// Seeds and recordings, which people keep.

test "a run repeats from its seed, and replays from its script" (seed: u8) with scenarios {
  options = "--seed {seed} --jobs 3 --crashes 10{each("", " --max-time 2s")}"
  with_tool(() => {
    traced = run_command("run --trace {options}")
    expect traced.exit_code == 0 and traced.stdout.contains("every rule held")
    expect run_command("run --trace {options}") == traced
    expect run_command("replay -", input: run_command("record {options}").stdout) == traced
    expect traced.stdout.ends_with(run_command("run {options}").stdout)
  })
}

test "README.md's first run prints what it shows" with scenarios {
  (_, some(rest)) = readme.cut_text("    $ tmp/pubqueue ") else panic("the example is gone")
  (command, some(shown)) = rest.cut_text("\n\n").0.cut('\n') else panic("it shows no output")
  stdout = shown.lines().map(line => "{line.trim_prefix("    ")}\n").join("")
  with_tool(() => { expect run_command(command) == CommandResult { stdout } })
}

test "seed 23 gives the recording and the trace in examples/" with scenarios {
  options = "--seed 23 --jobs 1 --workers 1 --max-time 2s --crashes 20"
  with_tool(() => {
    expect run_command("record {options}") == CommandResult { stdout: example("seed_23.script") }
    expect run_command("run --trace {options}") == CommandResult { stdout: example("seed_23.out") }
  })
}

test "seeds 1 to 50 keep their totals, with the default options" with scenarios {
  totals = """
    jobs      500 published, 0 given up, 0 unfinished
    attempts  560 assigned, 65 timed out
    receipts  257 for repeated reports
    refusals  51 superseded
    messages  4376 sent, 619 lost, 381 repeated
    crashes   11 of the coordinator, 64 of workers
    every rule held for seeds 1 to 50
    """
  with_tool(() => {
    expect run_command("check --runs 50") == CommandResult { stdout: "{totals}\n" }
  })
}

test "record ends its setup line with the max-time, if there is one" with scenarios {
  setup = "setup jobs 10 workers 3 timeout 1s attempts 5"
  with_tool(() => {
    expect run_command("record").stdout.starts_with("{setup}\n")
    expect run_command("record --max-time 6s").stdout.starts_with("{setup} max-time 6s\n")
  })
}

test "check adds up its runs" with scenarios {
  with_tool(() => {
    result = run_command("check --seed 5 --runs 3 --faults-for 0s")
    expect result.exit_code == 0
    expect result.stdout.starts_with("jobs      30 published, 0 given up, 0 unfinished\n")
    expect result.stdout.ends_with("every rule held for seeds 5 to 7\n")
  })
}

// Options.

test "the defaults are those in README.md" {
  defaults = Scenario {}
  expect defaults.timeout == 1s and defaults.attempts == 5 and defaults.faults_for == 1m
}

test "each option reaches the run" with scenarios {
  option = each(
    "--seed 2",
    "--jobs 9",
    "--workers 2",
    "--timeout 2s",
    "--max-time 6s",
    "--attempts 1",
    "--loss 0",
    "--repeats 0",
    "--delays 0",
    "--stalls 0",
    "--crashes 0",
    "--faults-for 0s",
  )
  with_tool(() => {
    expect run_command("run {option}").stdout != run_command("run").stdout
  })
}

test "each option sets what it names" (scenario: Scenario) {
  Setup { workers, policy } = scenario.setup()
  expect workers == scenario.workers and policy.jobs == scenario.jobs
  expect policy.timeout == scenario.timeout and policy.max_attempts == scenario.attempts
  expect policy.max_time == scenario.max_time

  faults = scenario.faults()
  expect faults.loss == scenario.loss and faults.repeats == scenario.repeats
  expect faults.delays == scenario.delays and faults.stalls == scenario.stalls
  expect faults.crashes == scenario.crashes and faults.until == scenario.faults_for
}

test "options out of range are refused" with scenarios {
  with_tool(() => {
    expect run_command("run --loss 101") == refusal("--loss: must be from 0 to 100 (see --help)")
    expect run_command("run --workers 0") == refusal("--workers: must be at least 1 (see --help)")
    expect run_command("run --timeout 0s")
      == refusal("--timeout: must be more than 0s (see --help)")
    expect run_command("check --seed {Int.max_value()} --runs 2")
      == refusal("--seed is too large for that many runs (see --help)")
    expect run_command("check --seed {Int.max_value()} --runs 1").exit_code == 0
  })
}

test "a max-time that's shorter than the timeout is refused" with scenarios {
  command = each("run", "record", "check --runs 1")
  short_setup = "setup jobs 1 workers 1 timeout 1s attempts 3 max-time 999ms\ntick w1\n"
  with_tool(() => {
    expect run_command("{command} --timeout 2s --max-time 1999ms")
      == refusal("--max-time is shorter than --timeout (see --help)")
    expect run_command("{command} --timeout 2s --max-time 2s").exit_code == 0
    expect run_command("replay -", input: short_setup)
      == refusal("line 1: max-time must be a time that's no shorter than the timeout")
  })
}

// Broken rules.

// The tool, but with an audit that takes any retry for a broken rule.
fn with_strict_tool(scene: fn()) {
  scenarios.run(
    () => execute(setup => audited_by(Policy { ..setup.policy, max_attempts: 1 }, setup)),
    autostart: false,
    scene,
  )
}

test "a broken rule is reported" {
  var trial = Trial.new(script.parse(setup_line).setup)
  trial.note_violation(:published_twice)
  trial.note_violation(:stuck)
  expect print_outcome(trial) == 1
  expect narration.outcome(trial).last() == "BROKEN at 0s: a job was published twice"
}

test "run, record and replay stop at a broken rule, and exit with 1" with scenarios {
  with_strict_tool(() => {
    traced = run_command("run --trace --stalls 100")
    verdict = traced.stdout.lines().last() else ""
    expect traced.exit_code == 1
    expect verdict.starts_with("BROKEN at ")
    expect verdict.ends_with(": a job got too many attempts or too few")

    recorded = run_command("record --stalls 100")
    expect recorded.exit_code == 1 and recorded.stdout.ends_with("\n# {verdict}\n")
    expect run_command("replay -", input: "{recorded.stdout}crash coordinator\n") == traced
  })
}

test "check tries each of its seeds, and stops at the first that breaks a rule" with scenarios {
  first = each(1, 2, 10, 11, 12)
  last = each(first..=12)
  with_strict_tool(() => {
    result = run_command("check --jobs 1 --seed {first} --runs {last - first + 1}")
    for seed in first..=last {
      alone = run_command("run --jobs 1 --seed {seed}")
      expect (alone.exit_code == 1) == (seed is 1 | 11)  // The seeds that need a retry.
      if alone.exit_code == 1 {
        verdict = alone.stdout.lines().last() else ""
        expect result == CommandResult { exit_code: 1, stdout: "seed {seed}: {verdict}\n" }
        return
      }
    }

    expect result.exit_code == 0
    expect result.stdout.ends_with("every rule held for seeds {first} to {last}\n")
  })
}
