// The command that drives the simulation.
import cli
import io
import system
import ./audit { Audit }
import ./cluster { Delay, Event, Setup }
import ./narration
import ./policy { Count, Policy, Timeout, allows_whole_timeout }
import ./script
import ./simulation { Faults, Percent, simulate }
import ./tally { Totals }
import ./trial { Trial }

// Simulates a coordinator and workers that publish each file conversion at most once.
type Command =
  | run(Scenario, RunOptions)       // simulate one run, and check it
  | record(Scenario)                // print a run's steps as a script
  | replay(script: cli.FileOrDash)  // play a script's steps, and check them
  | check(Scenario, CheckOptions)   // check many runs, with seeds from --seed up

data Scenario {
  seed: Int = 1,               // the same seed and options give the same run
  jobs: Count = 10,            // how many files to convert
  workers: Count = 3,          // how many workers
  timeout: Timeout = 1s,       // how long an attempt has
  max_time: Duration? = none,  // turn heartbeats on, and hold an attempt for at most this long
  attempts: Count = 5,         // give up on a job after this many
  loss: Percent = 10,          // percent of messages that are lost
  repeats: Percent = 10,       // percent of messages that arrive twice
  delays: Percent = 10,        // percent of messages that are held up
  stalls: Percent = 10,        // percent of conversions that stall
  crashes: Percent = 2,        // percent chance that a node crashes, every 200ms
  faults_for: Delay = 1m,      // simulated time after which the faults stop
} where allows_whole_timeout(max_time, timeout), "--max-time is shorter than --timeout"

data RunOptions {
  trace: Bool,  // print every event
}

data CheckOptions {
  runs: Count = 1000,  // how many seeds to try
}

Command is cli.Cli

fn Scenario.setup(self) -> Setup {
  policy = Policy { jobs: @jobs, timeout: @timeout, max_attempts: @attempts, max_time: @max_time }
  Setup { workers: @workers, policy }
}

fn Scenario.faults(self) -> Faults {
  Faults {
    loss: @loss,
    repeats: @repeats,
    delays: @delays,
    stalls: @stalls,
    crashes: @crashes,
    until: @faults_for,
  }
}

const rule_broken: u8 = 1
const bad_input: u8 = 2

fn print_trace(events: [Event], now: Duration) {
  for event in events { Console.print(narration.trace_line(event, now)) }
}

fn exit_code(trial: Trial) -> u8 {
  if trial.violation is none { 0 } else { rule_broken }
}

fn print_outcome(trial: Trial) -> u8 {
  for line in narration.outcome(trial) { Console.print(line) }
  exit_code(trial)
}

fn run(scenario: Scenario, options: RunOptions, start: fn(Setup) -> Trial) -> u8 {
  claim if result == 0 { Audit.observe never failed }

  trial = simulate(start(scenario.setup()), scenario.faults(), scenario.seed, (_, events, now) => {
    if options.trace { print_trace(events, now) }
  })

  print_outcome(trial)
}

fn record(scenario: Scenario, start: fn(Setup) -> Trial) -> u8 {
  claim if result == 0 { Audit.observe never failed }

  Console.print(script.format_setup(scenario.setup()))
  trial = simulate(start(scenario.setup()), scenario.faults(), scenario.seed, (step, _, _) => {
    Console.print(script.format_step(step))
  })

  Console.print("# {narration.verdict(trial)}")
  exit_code(trial)
}

fn check(scenario: Scenario, options: CheckOptions, start: fn(Setup) -> Trial) -> u8 {
  claim if result == 0 { simulate.calls.size == options.runs }
  claim if result == 0 { Audit.observe never failed }

  last_seed = scenario.seed.checked_add(options.runs - 1)
    else return cli.report(cli.invalid("pubqueue", "--seed is too large for that many runs"))

  var totals = Totals.new()
  for seed in scenario.seed..=last_seed {
    trial = simulate(start(scenario.setup()), scenario.faults(), seed, (_, _, _) => {})
    if trial.violation is not none {
      Console.print("seed {seed}: {narration.verdict(trial)}")
      return rule_broken
    }

    totals.add(trial.totals())
  }

  for line in narration.total_lines(totals, scenario.setup().policy, options.runs) {
    Console.print(line)
  }

  Console.print("every rule held for seeds {scenario.seed} to {last_seed}")
  0
}

fn report_bad_line(number: Int, message: Str) -> u8 {
  io.report(bad_input, "pubqueue: line {number}: {system.unquoted_line(message)}")
}

fn replay(file: cli.FileOrDash, start: fn(Setup) -> Trial) -> u8 {
  claim if result == 0 { Audit.observe never failed }

  bytes = io.reader_or_stdin(file.path()).read_all() catch e {
    return io.report(bad_input, "pubqueue: {e}")
  }

  text = bytes.utf8() else return io.report(bad_input, "pubqueue: the script isn't UTF-8")
  parsed = script.parse(text) catch e { return report_bad_line(e.number, e.message) }
  var trial = start(parsed.setup)
  for line in parsed.lines {
    // The replay stops at the first thing that the audit finds.
    invariant Audit.observe never failed

    events = trial.apply(line.step) catch e { return report_bad_line(line.number, e.message) }
    print_trace(events, trial.cluster.now)
    if trial.violation is not none { break }
  }

  print_outcome(trial)
}

// `start` makes each trial, so that a test can see what the commands do when a rule is broken.
fn execute(start: fn(Setup) -> Trial) -> u8 {
  command = cli.read<Command>("pubqueue") catch e { return cli.report(e) }
  match command {
    :run(scenario, options) => run(scenario, options, start)
    :record(scenario) => record(scenario, start)
    :replay(file) => replay(file, start)
    :check(scenario, options) => check(scenario, options, start)
  }
}

fn main() -> u8 {
  // No command succeeds once the audit has found something, or a run has got stuck.
  claim if result == 0 { Audit.observe never failed }
  claim if result == 0 {
    every simulate returned trial { trial.violation is none }
  }

  execute(setup => Trial.new(setup))
}
