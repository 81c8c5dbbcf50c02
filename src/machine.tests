import ./protocol { WorkerId }
import ./samples { attempt, first, receipt_for, report_of, retry }

const one_job = Policy { jobs: 1, timeout: 1s, max_attempts: 3 }
const report = report_of(first, 7)
const receipt = receipt_for(report, 1)

fn ready(worker: Int) -> Input { :request(:ready(WorkerId(worker))) }

test "a machine that's down does nothing" {
  var machine = Machine.new(one_job)
  machine.crash()
  expect machine.handle(ready(1), 0s, none) == Reaction {}
}

test "an attempt that was saved but never sent isn't used again" {
  var machine = Machine.new(one_job)
  expect machine.handle(ready(1), 0s, :after_write) == Reaction { entry: :assigned(first) }
  expect not machine.is_up()
  machine.restart(1s)
  _ = machine.handle(:check_deadline(WorkerId(1)), 2s, none)
  expect machine.handle(ready(2), 2s, none).reply == :assign(retry)
}

test "an attempt that was saved but never sent goes to its own worker, with no write to crash at" {
  var machine = Machine.new(one_job)
  _ = machine.handle(ready(1), 0s, :after_write)
  machine.restart(1s)
  expect machine.handle(ready(2), 1s, none) == Reaction {}
  expect machine.handle(ready(1), 1s, each(CrashPoint.all)) == Reaction { reply: :assign(first) }
  expect machine.is_up() and machine.disk == [:assigned(first)]
}

test "an attempt that wasn't saved isn't sent" {
  var machine = Machine.new(one_job)
  expect machine.handle(ready(1), 0s, :before_write) == Reaction {}
  machine.restart(1s)
  expect machine.handle(ready(2), 1s, none).reply == :assign(attempt(1, 1, 2))
}

test "a job is published once, wherever the coordinator crashes" {
  var machine = Machine.new(one_job)
  _ = machine.handle(ready(1), 0s, none)
  crash_point: CrashPoint? = each(none, CrashPoint.before_write, CrashPoint.after_write)
  reply = machine.handle(:request(:report(report)), 0s, crash_point).reply
  expect (reply is none) == (crash_point is not none)
  machine.crash()
  machine.restart(1s)
  expect machine.handle(:request(:report(report)), 1s, none).reply
    == :answer(report, :accepted(receipt))
  expect machine.disk == [:assigned(first), :published(receipt)]
}

test "a worker is only stopped by an attempt that was saved, and with no write to crash at" {
  var machine = Machine.new(Policy { ..one_job, max_time: 5s })
  _ = machine.handle(ready(1), 0s, none)
  _ = machine.handle(:check_deadline(first.worker), 1s, none)
  crash_point = each(CrashPoint.all)
  _ = machine.handle(ready(2), 1s, crash_point)
  machine.restart(1s)
  expect machine.handle(:request(:heartbeat(first)), 1s, each(CrashPoint.all))
    == match crash_point {
      :before_write => Reaction { renewed: first }
      :after_write => Reaction { reply: :stop(first) }
    }

  expect machine.is_up()
}

test "a cancellation outlasts a crash just if it was saved" {
  var machine = Machine.new(one_job)
  _ = machine.handle(ready(1), 0s, none)
  crash_point = each(CrashPoint.all)
  _ = machine.handle(:cancel(JobId(1)), 0s, crash_point)
  expect not machine.is_up()
  machine.restart(1s)
  (offer, answer): (Reply?, Answer) = match crash_point {
    :before_write => (:assign(first), :accepted(receipt))
    :after_write => (none, :refused(:cancelled))
  }

  expect machine.handle(ready(1), 1s, none).reply == offer
  expect machine.handle(:request(:report(report)), 1s, none).reply == :answer(report, answer)
}
