import ./samples { attempt, first, next_job, receipt_for, report_of }

const id = WorkerId(1)

test "a worker asks for work, converts it, and reports until it's answered" {
  var worker = Worker.new(id)
  expect worker.tick(has_heartbeats: false) == [:ready(id)]
  expect worker.finish(Output(7)) is none
  expect worker.receive(:assign(first)) is none
  expect worker.tick(has_heartbeats: false) == []

  report = report_of(first, 7)
  expect worker.finish(Output(7)) == report
  expect worker.tick(has_heartbeats: false) == [:report(report)]
  expect worker.receive(:answer(report_of(next_job, 7), :refused(:superseded))) is none
  expect worker.tick(has_heartbeats: false) == [:report(report)]

  answer: Reply = each(
    Reply.answer(report, :accepted(receipt_for(report, 1))),
    Reply.answer(report, :refused(:superseded)),
  )
  expect worker.receive(answer) == :ready(id)
  expect worker.receive(answer) is none
  expect worker.tick(has_heartbeats: false) == [:ready(id)]
}

test "a repeated assignment isn't converted again" {
  var worker = Worker.new(id)
  _ = worker.receive(:assign(first))
  _ = worker.finish(Output(7))
  _ = worker.receive(:assign(first))
  expect worker.converting is none
}

test "a worker takes a new job once it has finished converting, and keeps reporting the last" {
  var worker = Worker.new(id)
  _ = worker.receive(:assign(first))
  _ = worker.receive(:assign(next_job))
  expect worker.finish(Output(7)) == report_of(first, 7)
  _ = worker.receive(:assign(next_job))
  expect worker.converting == next_job
  expect worker.tick(has_heartbeats: false) == [:report(report_of(first, 7))]
}

test "with heartbeats on, a converting worker sends one at each tick, after its reports" {
  var worker = Worker.new(id)
  expect worker.tick(has_heartbeats: true) == [:ready(id)]
  _ = worker.receive(:assign(first))
  expect worker.tick(has_heartbeats: true) == [:heartbeat(first)]
  _ = worker.finish(Output(7))
  expect worker.tick(has_heartbeats: true) == [:report(report_of(first, 7))]
  _ = worker.receive(:assign(next_job))
  expect worker.tick(has_heartbeats: true) == [:report(report_of(first, 7)), :heartbeat(next_job)]
}

test "a worker that's told to stop drops its conversion for good, and asks for work" {
  var worker = Worker.new(id)
  _ = worker.receive(:assign(first))
  expect worker.receive(:stop(first)) == :ready(id)
  expect worker.receive(:stop(first)) is none
  _ = worker.receive(:assign(first))
  expect worker.finish(Output(7)) is none
  expect worker.tick(has_heartbeats: true) == [:ready(id)]
}

test "a stop leaves other conversions alone, and every report" {
  var worker = Worker.new(id)
  _ = worker.receive(:assign(first))
  _ = worker.finish(Output(7))
  _ = worker.receive(:assign(next_job))
  expect worker.receive(:stop(each(first, attempt(2, 2, 1)))) is none
  expect worker.tick(has_heartbeats: true) == [:report(report_of(first, 7)), :heartbeat(next_job)]

  // It isn't idle while a report is unanswered.
  expect worker.receive(:stop(next_job)) is none
  expect worker.tick(has_heartbeats: true) == [:report(report_of(first, 7))]
}
