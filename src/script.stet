// A run written as text: a setup line, and then one step on each line. README.md has the format.
import time
import ./cluster { Delay, Node, Setup, Step }
import ./policy { Count, Policy, Timeout, allows_whole_timeout }
import ./protocol { JobId, Output, WorkerId }

pub data Line { number: Int, step: Step }
pub data Script { setup: Setup, lines: List<Line> }
pub data BadLine { number: Int, message: Text }

const expected_setup = "expected a line like `setup jobs 1 workers 2 timeout 1s attempts 3`"
const expected_max_time = "max-time must be a time that's no shorter than the timeout"

pub fn parse(text: Str) -> Script {
  var setup: Setup? = none, lines = List<Line>()
  for index, line in split_lines(text) {
    number = index + 1
    words = line.cut('#').0.words().list()
    if words.is_empty() { continue }
    if setup is none {
      setup = parse_setup(words, number)
    } else {
      step = parse_step(words) else fail BadLine { number, message: "that isn't a step" }
      lines.push(Line { number, step })
    }
  }

  Script { setup: setup else fail BadLine { number: 1, message: expected_setup }, lines }
}

// A line ends with LF, CR LF or a lone CR. `lines` takes a CR LF out whole, so it counts once, and
// any CR that's left is a lone one.
fn split_lines(text: Str) -> List<Str> {
  var lines = List<Str>()
  for part in text.lines() {
    for line in part.split('\r') { lines.push(line) }
  }

  lines
}

fn parse_setup(words: [Str], number: Int) -> Setup {
  not_a_setup = BadLine { number, message: expected_setup }
  ["setup", "jobs", jobs, "workers", workers, "timeout", span, "attempts", attempts, ..] =
    words else fail not_a_setup
  job_count = parse_count(jobs) else fail not_a_setup
  worker_count = parse_count(workers) else fail not_a_setup
  timeout = parse_timeout(span) else fail not_a_setup
  max_attempts = parse_count(attempts) else fail not_a_setup
  max_time: Duration? = match words[9..] {
    [] => none
    ["max-time", word]
      if time.parse_duration(word) is some(limit) and allows_whole_timeout(limit, timeout) => limit
    ["max-time", ..] => fail BadLine { number, message: expected_max_time }
    else => fail not_a_setup
  }

  policy = Policy { jobs: job_count, timeout, max_attempts, max_time }
  Setup { workers: worker_count, policy }
}

fn parse_step(words: [Str]) -> Step? {
  match words {
    ["wait", delay] => :wait(try Delay.of(try time.parse_duration(delay)))
    ["tick", node] => :tick(try parse_node(node))
    ["deliver", message] => :deliver(try parse_after("m", message))
    ["repeat", message] => :repeat(try parse_after("m", message))
    ["lose", message] => :lose(try parse_after("m", message))
    ["finish", worker, output] => :finish(try parse_worker(worker), Output(try output.to_int()))
    ["crash", node] => :crash(try parse_node(node))
    ["crash", "coordinator", "before", "write"] => :crash_at(:before_write)
    ["crash", "coordinator", "after", "write"] => :crash_at(:after_write)
    ["restart", node] => :restart(try parse_node(node))
    ["cancel", "job", job] => :cancel(JobId(try job.to_int()))
    else => none
  }
}

fn parse_count(word: Str) -> Count? { Count.of(try word.to_int()) }
fn parse_timeout(word: Str) -> Timeout? { Timeout.of(try time.parse_duration(word)) }
fn parse_after(letter: Str, word: Str) -> Int? { (try word.strip_prefix(letter)).to_int() }
fn parse_worker(word: Str) -> WorkerId? { WorkerId(try parse_after("w", word)) }

fn parse_node(word: Str) -> Node? {
  if word == "coordinator" { :coordinator } else { :worker(try parse_worker(word)) }
}

pub fn format_setup(setup: Setup) -> Text {
  Policy { jobs, timeout, max_attempts, max_time } = setup.policy
  ending = if max_time is some(limit) { " max-time {limit}" } else { "" }
  "setup jobs {jobs} workers {setup.workers} timeout {timeout} attempts {max_attempts}{ending}"
}

pub fn format_step(step: Step) -> Text {
  match step {
    :wait(delay) => "wait {delay}"
    :tick(node) => "tick {node}"
    :deliver(number) => "deliver m{number}"
    :repeat(number) => "repeat m{number}"
    :lose(number) => "lose m{number}"
    :finish(worker, output) => "finish w{worker} {output}"
    :crash(node) => "crash {node}"
    :crash_at(:before_write) => "crash coordinator before write"
    :crash_at(:after_write) => "crash coordinator after write"
    :restart(node) => "restart {node}"
    :cancel(job) => "cancel job {job}"
  }
}
