import ./checkpoint { checkpoint_of }
import ./samples { attempt, end_of_time, first, overrun_of, report_of, timeout_of }

const two_jobs = Policy { jobs: 2, timeout: 1s, max_attempts: 2 }
const with_heartbeats = Policy { ..two_jobs, max_time: 3s }

// Workers 1 to 4 have been given jobs 1 to 4, and job 5 is waiting.
const five_jobs = Policy { ..two_jobs, jobs: 5 }
const four_under_way: List<Entry> = List.filled_by(4, i => :assigned(attempt(i + 1, 1, i + 1)))

fn recovered(policy: Policy, journal: [Entry], now: Duration) -> Coordinator {
  timeline: ProofOnly<Timeline> = proof_only(Timeline { saved_at: journal.map(_ => 0s), now })
  Coordinator.recover(policy, checkpoint_of(journal), now, timeline)
}

// A new coordinator, which has assigned `first` at this time.
fn with_first_held(policy: Policy, now: Duration) -> Coordinator {
  var node = recovered(policy, [], 0s)
  expect node.ask(1, now) == first
  node
}

fn Coordinator.ask(edit self, worker: Int, now: Duration) -> Assignment? {
  reply = try @handle(:request(:ready(WorkerId(worker))), now).reply
  :assign(assignment) = reply else panic("a request for work was answered like a report")
  assignment
}

fn Coordinator.check(edit self, worker: Int, now: Duration) -> Reaction {
  @handle(:check_deadline(WorkerId(worker)), now)
}

fn Coordinator.beat(edit self, assignment: Assignment, now: Duration) -> Reaction {
  @handle(:request(:heartbeat(assignment)), now)
}

fn Coordinator.publishes(edit self, assignment: Assignment, now: Duration) -> Bool {
  @handle(:request(:report(report_of(assignment, 7))), now).entry is some(:published(_))
}

// Requests for work.

test "jobs go out in order, and a worker holds one at a time" {
  var node = recovered(two_jobs, [], 0s)
  expect node.ask(1, 0s) == attempt(job: 1, number: 1, worker: 1)
  expect node.ask(1, 0s) == attempt(job: 1, number: 1, worker: 1)
  expect node.publishes(first, 0s)
  expect node.ask(1, 0s) == attempt(job: 2, number: 1, worker: 1)
  expect node.ask(2, 0s) is none
}

test "a worker gets its attempt again until a check times it out, and asking doesn't put that off" {
  var node = with_first_held(two_jobs, 0s)
  for now in [0s, 999ms, 1s, 1h] {
    expect node.handle(:request(:ready(first.worker)), now) == Reaction { reply: :assign(first) }
  }

  expect node.check(1, 1h) == Reaction { timed_out: timeout_of(first) }
  expect node.ask(1, 1h) == attempt(job: 1, number: 2, worker: 1)
}

// Timeouts and retries.

test "a job is retried from its deadline on, ahead of new jobs" {
  var node = with_first_held(two_jobs, 5s)
  expect node.check(1, 5999ms) == Reaction {}
  expect node.check(1, 6s) == Reaction { timed_out: timeout_of(first) }
  expect node.check(1, 7s) == Reaction {}
  expect node.ask(2, 7s) == attempt(job: 1, number: 2, worker: 2)
  expect not node.publishes(first, 7s)
}

test "jobs are retried in the order that they timed out" {
  var node = recovered(five_jobs, four_under_way, 0s)
  for worker in [2, 3, 1] { _ = node.check(worker, 1s) }
  expect node.ask(1, 1s) == attempt(job: 2, number: 2, worker: 1)
  expect node.ask(2, 1s) == attempt(job: 3, number: 2, worker: 2)
  expect node.ask(3, 1s) == attempt(job: 1, number: 2, worker: 3)
  expect node.ask(5, 1s) == attempt(job: 5, number: 1, worker: 5)
}

test "a late report is published if nobody has taken the job over" {
  var node = recovered(two_jobs, [:assigned(first)], 0s)
  expect node.check(1, 1s).timed_out is not none
  expect node.publishes(first, 2s)
  expect node.ask(2, 2s) == attempt(job: 2, number: 1, worker: 2)
}

test "a job is given up when its last attempt times out" {
  last = attempt(job: 1, number: 2, worker: 1)
  var node = recovered(two_jobs, [:assigned(first), :assigned(last)], 0s)

  // The same worker's report for an earlier attempt doesn't stop the clock.
  expect not node.publishes(first, 0s)
  expect node.check(1, 1s) == Reaction { entry: :given_up(last), timed_out: timeout_of(last) }
  expect not node.publishes(last, 1s)
}

test "an attempt isn't timed out early where the clock ends" {
  var node = with_first_held(two_jobs, end_of_time - 1s)
  _ = node.ask(2, end_of_time - 999ms)
  expect node.check(1, end_of_time) == Reaction { timed_out: timeout_of(first) }
  expect node.check(2, end_of_time) == Reaction {}
}

// Heartbeats.

test "a heartbeat begins the timeout again, even if that has passed unseen" {
  var node = with_first_held(with_heartbeats, 0s)
  at = each(0s, 999ms, 1s, 1500ms)
  expect node.beat(first, at) == Reaction { renewed: first }
  expect node.check(1, at + 999ms) == Reaction {}
  expect node.check(1, at + 1s) == Reaction { timed_out: timeout_of(first) }
}

test "a heartbeat doesn't take back an attempt that has timed out" {
  var node = with_first_held(with_heartbeats, 0s)
  _ = node.check(1, 1s)
  expect node.beat(first, 1s) == Reaction {}
  expect node.ask(2, 1s) == attempt(job: 1, number: 2, worker: 2)
}

test "each heartbeat for an attempt that's superseded or ended gets a stop" {
  last = attempt(job: 1, number: 2, worker: 1)
  var node = recovered(with_heartbeats, [:assigned(first), :assigned(last)], 0s)
  for _ in 0..2 {
    expect node.beat(first, 500ms) == Reaction { reply: :stop(first) }
  }

  // Those didn't renew the same worker's later attempt.
  if each(true, false) {
    expect node.check(1, 1s).entry == :given_up(last)
  } else {
    expect node.publishes(last, 1s)
  }

  expect node.beat(last, 1s) == Reaction { reply: :stop(last) }
}

test "a heartbeat for an attempt that's still to come gets no stop" {
  var node = recovered(with_heartbeats, [:assigned(first)], 0s)
  expect node.beat(each(attempt(1, 2, 1), attempt(2, 1, 1)), 0s) == Reaction {}
}

// The max-time.

test "an attempt overruns at its max-time, however many heartbeats come" {
  var node = with_first_held(with_heartbeats, 5s)
  for now in [5900ms, 6800ms, 7700ms, 7999ms] {
    expect node.beat(first, now) == Reaction { renewed: first }
    expect node.check(1, now) == Reaction {}
  }

  expect node.beat(first, 8s) == Reaction { renewed: first }
  expect node.check(1, 8s) == Reaction { timed_out: overrun_of(first) }
}

test "an attempt hasn't overrun if its timeout has run out too" {
  var node = with_first_held(with_heartbeats, 0s)
  _ = node.beat(first, 2s)
  expect node.check(1, 3s) == Reaction { timed_out: timeout_of(first) }
}

test "an attempt doesn't overrun early where the clock ends" {
  var node = with_first_held(with_heartbeats, end_of_time - 3s)
  later = attempt(job: 2, number: 1, worker: 2)
  expect node.ask(2, end_of_time - 2999ms) == later
  for held in [first, later] { _ = node.beat(held, end_of_time) }
  expect node.check(1, end_of_time) == Reaction { timed_out: overrun_of(first) }
  expect node.check(2, end_of_time) == Reaction {}
}

// Cancellations.

test "a cancelled job ends at once, and its worker is free for the next" {
  var node = with_first_held(with_heartbeats, 0s)
  expect node.handle(:cancel(first.job), 0s) == Reaction { entry: :cancelled(first) }
  expect node.beat(first, 0s) == Reaction { reply: :stop(first) }
  expect node.check(1, 1h) == Reaction {}
  expect node.ask(1, 1h) == attempt(job: 2, number: 1, worker: 1)
  expect not node.publishes(first, 1h)
}

test "a cancelled job leaves the line, and the others keep their order" {
  var node = recovered(five_jobs, four_under_way, 0s)
  line = [2, 3, 1]
  for worker in line { _ = node.check(worker, 1s) }
  cancelled = each(line)
  _ = node.handle(:cancel(JobId(cancelled)), 1s)
  for job in line.filter(waiting => waiting != cancelled) {
    expect node.ask(job, 1s) == attempt(job, number: 2, worker: job)
  }

  expect node.ask(5, 1s) == attempt(job: 5, number: 1, worker: 5)
}

test "a worker that has moved on from a cancelled job keeps its new one, and its deadline" {
  var node = recovered(five_jobs, four_under_way, 0s)
  for worker in [1, 2] { _ = node.check(worker, 1s) }
  held = attempt(job: 1, number: 2, worker: 2)
  expect node.ask(2, 1s) == held
  expect node.handle(:cancel(JobId(2)), 1500ms) == Reaction { entry: :cancelled(attempt(2, 1, 2)) }
  expect node.ask(2, 1500ms) == held
  expect node.check(2, 2s).timed_out == timeout_of(held)
}

test "a job that couldn't be cancelled before it started still goes out" {
  var node = recovered(two_jobs, [], 0s)
  expect node.handle(:cancel(JobId(1)), 0s) == Reaction { not_cancelled: JobId(1) }
  expect node.ask(1, 0s) == attempt(job: 1, number: 1, worker: 1)
}

// Restarts.

test "after a restart, an attempt gets a new timeout, and the next has a higher number" {
  var node = recovered(two_jobs, [:assigned(first)], 10s)
  expect node.ask(1, 10s) == first
  expect node.check(1, 10999ms) == Reaction {}
  expect node.check(1, 11s).timed_out == timeout_of(first)
  expect node.ask(1, 11s) == attempt(1, 2, 1)
}

test "after a restart, a job that had timed out waits out a new timeout, and new jobs go first" {
  var node = with_first_held(two_jobs, 0s)
  expect node.check(1, 1s) == Reaction { timed_out: timeout_of(first) }  // This saves nothing.

  node = recovered(two_jobs, [:assigned(first)], 1s)
  expect node.ask(2, 1s) == attempt(job: 2, number: 1, worker: 2)
  expect node.check(1, 1999ms) == Reaction {}
  expect node.ask(3, 1999ms) is none
  expect node.check(1, 2s) == Reaction { timed_out: timeout_of(first) }
  expect node.ask(3, 2s) == attempt(job: 1, number: 2, worker: 3)
}

test "a restart begins the max-time again, and a last attempt that overruns is given up" {
  last = attempt(job: 1, number: 2, worker: 1)
  var node = recovered(with_heartbeats, [:assigned(first), :assigned(last)], 10s)
  _ = node.beat(last, 12999ms)
  expect node.check(1, 12999ms) == Reaction {}
  expect node.check(1, 13s) == Reaction { entry: :given_up(last), timed_out: overrun_of(last) }
}

test "a restart doesn't lose a job whose worker has moved on to another" {
  journal: List<Entry> = [:assigned(first), :assigned(attempt(2, 1, 1))]
  var node = recovered(two_jobs, journal, 0s)
  expect node.ask(2, 0s) == attempt(1, 2, 2)
  expect node.ask(3, 0s) is none
}

test "after a restart, jobs whose workers have moved on go oldest first, ahead of new jobs" {
  // All four timed out, and then workers 4 and 3 took over jobs 1 and 2.
  journal = four_under_way + [:assigned(attempt(1, 2, 4)), :assigned(attempt(2, 2, 3))]
  var node = recovered(five_jobs, journal, 1s)
  expect node.ask(1, 1s) == attempt(job: 3, number: 2, worker: 1)
  expect node.ask(2, 1s) == attempt(job: 4, number: 2, worker: 2)
  expect node.ask(5, 1s) == attempt(job: 5, number: 1, worker: 5)
}
