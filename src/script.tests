const setup_line = "setup jobs 1 workers 2 timeout 1s attempts 3"

test "a script reads back as it was written" (setup: Setup, steps: List<Step>) {
  script = parse("{format_setup(setup)}\n{steps.map(format_step).join("\n")}")
  expect script.setup == setup
  expect script.lines.map(line => line.step) == steps
}

// The setup line.

test "a script has to begin with a setup that makes sense" {
  text = each("", "tick w1", setup_line.replace("1s", "0s"), setup_line.replace("2", "0"))
  expect parse(text) fails BadLine { number: 1, .. }
}

test "a setup may end with a max-time that's no shorter than the timeout" {
  expect parse("{setup_line} max-time 1s").setup.policy.max_time == 1s
  expect parse("{setup_line} max-time 5s").setup.policy.max_time == 5s
  bad = each("999ms", "0s", "-1s", "5", "", "5s max-time 5s")
  expect parse("{setup_line} max-time {bad}") fails BadLine {
    number: 1,
    message: "max-time must be a time that's no shorter than the timeout",
  }
}

test "a setup line is only blamed on its max-time if the rest is right" {
  line = each(
    "{setup_line} extra",
    "{setup_line} extra max-time 0s",
    "{setup_line.replace("3", "0")} max-time 0s",
    "{setup_line.replace(" 3", "")} max-time 0s",
  )
  expect parse(line) fails BadLine { number: 1, message: expected_setup }
}

// Steps.

test "a line that isn't a step is refused" {
  line = each("wait -1s", "wait 5", "tick", "tick x1", "deliver 1", "finish w1 good", setup_line)
  expect parse("{setup_line}\n{line}") fails BadLine { number: 2, .. }
}

test "a cancellation names one job by its number" {
  expect parse("{setup_line}\ncancel job 2").lines == [Line { number: 2, step: :cancel(JobId(2)) }]
  line = each("cancel 1", "cancel job", "cancel job w1", "cancel job 1 2")
  expect parse("{setup_line}\n{line}") fails BadLine { number: 2, .. }
}

// Line endings, comments and blank lines.

test "comments and blank lines are skipped, but counted" {
  script = parse("# A story.\n{setup_line}\r\n\n  lose   m4 # on its way back\n")
  expect script.setup
    == Setup { workers: 2, policy: Policy { jobs: 1, timeout: 1s, max_attempts: 3 } }
  expect script.lines == [Line { number: 4, step: :lose(4) }]
}

table Ending | bytes: Str {
  lf         | "\n"
  cr         | "\r"
  cr_lf      | "\r\n"
}

type Layout { has_comment: Bool, ending: Ending }

fn add_line(edit text: Text, content: Str, layout: Layout) {
  line = "{content}{if layout.has_comment { "# a note" } else { "" }}{layout.ending.bytes}"

  // With nothing between them, a CR and an LF would be one ending.
  if text.ends_with("\r") and line == "\n" { text.add(" ") }
  text.add(line)
}

test "each step is read with its line's number, in any mix of endings, comments and blank lines" (
  first: Layout,
  rest: List<(Step?, Layout)>,
) {
  var text: Text = each("", "\u{feff}"), written = List<Line>()
  add_line(edit text, setup_line, first)
  for at, (step, layout) in rest {
    add_line(edit text, step.map(format_step) else "", layout)
    if step is some(given) { written.push(Line { number: at + 2, step: given }) }
  }

  expect parse(text).lines == written
  bad_number = rest.size + 2
  expect parse("{text}fly") fails BadLine { number: bad_number, message: "that isn't a step" }
}
