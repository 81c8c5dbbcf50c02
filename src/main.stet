// The command that drives the simulation.
import cli
import io
import system
import ./cluster { Event }
import ./narration
import ./script
import ./trial { Trial }

// Simulates a coordinator and workers that publish each file conversion at most once.
type Command =
  | replay(script: cli.FileOrDash)  // play a script's steps, and check them

Command is cli.Cli

const rule_broken: u8 = 1
const bad_input: u8 = 2

fn print_trace(events: [Event], now: Duration) {
  for event in events { Console.print(narration.trace_line(event, now)) }
}

fn print_outcome(trial: Trial) -> u8 {
  for line in narration.outcome(trial) { Console.print(line) }
  if trial.violation is none { 0 } else { rule_broken }
}

fn report_bad_line(number: Int, message: Str) -> u8 {
  io.report(bad_input, "pubqueue: line {number}: {system.unquoted_line(message)}")
}

fn replay(file: cli.FileOrDash) -> u8 {
  bytes = io.reader_or_stdin(file.path()).read_all() catch e {
    return io.report(bad_input, "pubqueue: {e}")
  }

  text = bytes.utf8() else return io.report(bad_input, "pubqueue: the script isn't UTF-8")
  parsed = script.parse(text) catch e { return report_bad_line(e.number, e.message) }
  var trial = Trial.new(parsed.setup)
  for line in parsed.lines {
    events = trial.apply(line.step) catch e { return report_bad_line(line.number, e.message) }
    print_trace(events, trial.cluster.now)
    if trial.violation is not none { break }
  }

  print_outcome(trial)
}

fn main() -> u8 {
  command = cli.read<Command>("pubqueue") catch e { return cli.report(e) }
  match command {
    :replay(file) => replay(file)
  }
}
