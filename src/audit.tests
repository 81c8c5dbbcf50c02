import ./cluster { Packet }
import ./protocol { Refusal }
import ./samples {
  attempt, end_of_time, first, next_job, overrun_of, receipt_for, report_of, retry, timeout_of,
}

const two_jobs = Policy { jobs: 2, timeout: 1s, max_attempts: 2 }
const report = report_of(first, 7)
const receipt = receipt_for(report, 1)

fn assigned(assignment: Assignment) -> Event { :saved(:assigned(assignment)) }
fn given_up(assignment: Assignment) -> Event { :saved(:given_up(assignment)) }
fn cancelled(assignment: Assignment) -> Event { :saved(:cancelled(assignment)) }
fn timed_out(assignment: Assignment) -> Event { :timed_out(timeout_of(assignment)) }
fn overran(assignment: Assignment) -> Event { :timed_out(overrun_of(assignment)) }
fn sent(reply: Reply) -> Event { :sent(Packet { number: 1, message: :reply(reply) }) }

fn arrives(arrived: Report) -> Event {
  :delivered(Packet { number: 1, message: :request(:report(arrived)) })
}

fn asks(worker: WorkerId) -> Event {
  :delivered(Packet { number: 1, message: :request(:ready(worker)) })
}

fn copy_of(assignment: Assignment) -> List<Event> {
  [asks(assignment.worker), sent(:assign(assignment))]
}

fn publication(of: Receipt) -> List<Event> {
  [arrives(of.report), :saved(:published(of)), sent(:answer(of.report, :accepted(of)))]
}

fn beat(assignment: Assignment) -> Event {
  :delivered(Packet { number: 1, message: :request(:heartbeat(assignment)) })
}

const restart: List<Event> = [:crashed(:coordinator), :restarted(:coordinator)]

// Audits the assignment of `first`, and then these steps, each `gap` after the one before.
fn audit(steps: [List<Event>], gap: Duration = 1s, max_time: Duration? = none) {
  var auditor = Audit.new(Policy { ..two_jobs, max_time })
  auditor.observe([asks(first.worker), assigned(first), sent(:assign(first))], 0s)
  for index, events in steps { auditor.observe(events, gap * (index + 1)) }
}

// Publications.

test "the audit catches a bad publication" {
  expect audit([publication(receipt), publication(receipt_for(report, 2))]) fails :published_twice
  expect audit([[assigned(retry)], publication(receipt)]) fails :not_current
  expect audit([[:saved(:published(receipt))]]) fails :not_reported
  expect audit([
    publication(receipt),
    [assigned(next_job)],
    publication(receipt_for(report_of(next_job, 7), 1)),
  ]) fails :receipt_reused
  expect audit([
    [assigned(retry)],
    [given_up(retry)],
    publication(receipt_for(report_of(retry, 7), 1)),
  ]) fails :job_reopened
}

test "the audit catches receipt numbers that go down" {
  other = attempt(job: 2, number: 1, worker: 2)
  expect audit([
    [assigned(other)],
    publication(receipt_for(report_of(other, 7), 2)),
    publication(receipt),
  ]) fails :receipt_reused
}

test "the audit catches an attempt that differs from the saved one in any way" {
  wrong = each(attempt(2, 1, 1), attempt(1, 2, 1), attempt(1, 1, 2))
  expect audit([publication(receipt_for(report_of(wrong, 7), 1))]) fails :not_current
  expect audit([[given_up(wrong)]]) fails :not_current
  expect audit([[cancelled(wrong)]]) fails :not_current
  expect audit([[sent(:assign(wrong))]]) fails :sent_before_saved
}

test "an ending that breaks several rules is reported for the first of them" {
  unassigned = publication(receipt_for(report_of(retry, 7), 1))
  expect audit([publication(receipt), [:saved(:published(receipt))]]) fails :not_reported
  expect audit([publication(receipt), unassigned]) fails :published_twice
  again: List<Event> = each(unassigned, [given_up(retry)], [cancelled(retry)])
  expect audit([[cancelled(first)], again]) fails :job_reopened
  expect audit([[given_up(first)]], gap: 0s) fails :wrong_attempt_count
}

// Answers.

test "the audit catches a bad answer" {
  new_receipt = sent(:answer(report, :accepted(receipt_for(report, 2))))
  expect audit([publication(receipt), [arrives(report), new_receipt]]) fails :answer_changed
  expect audit([[arrives(report), new_receipt]]) fails :wrong_answer
  expect audit([
    [arrives(report), sent(:answer(report, :refused(:superseded)))],
  ]) fails :wrong_answer
  expect audit([[arrives(report)]]) fails :unanswered
  audit([[arrives(report), :crashed(:coordinator)]])
}

test "the audit catches a report that's taken for another" {
  late = report_of(first, 8)
  expect audit([[arrives(late), :saved(:published(receipt))]]) fails :not_reported
  expect audit([
    publication(receipt),
    [arrives(late), sent(:answer(report, :accepted(receipt)))],
  ]) fails :unanswered
  expect audit([[arrives(report), :crashed(:worker(WorkerId(1)))]]) fails :unanswered
}

test "the audit only allows one answer to a report that can't publish" {
  late = report_of(first, 8)
  answer = each(Answer.accepted(receipt), Answer.refused(each(Refusal.all)))
  (history, right): (List<List<Event>>, Answer) = match each(0..5) {
    0 => ([[assigned(retry)]], Answer.refused(:superseded))
    1 => ([publication(receipt)], Answer.refused(:different_output))
    2 => ([[cancelled(first)]], Answer.refused(:cancelled))
    3 => ([[assigned(retry)], [cancelled(retry)]], Answer.refused(:superseded))
    else => ([[assigned(retry)], [given_up(retry)]], Answer.refused(:given_up))
  }

  asked = if right is :refused(:given_up) { report_of(retry, 8) } else { late }
  steps = history + [[arrives(asked), sent(:answer(asked, answer))]]
  if answer == right { audit(steps) } else { expect audit(steps) fails :wrong_answer }
}

// Assignments and their copies.

test "the audit catches a coordinator that forgets" {
  expect audit([[assigned(attempt(job: 1, number: 1, worker: 2))]]) fails :attempt_reused
  expect audit([[assigned(first)]]) fails :attempt_reused
  expect audit([[sent(:assign(retry))]]) fails :sent_before_saved
  expect audit([publication(receipt), [assigned(retry)]]) fails :job_reopened
  expect audit([publication(receipt), [given_up(first)]]) fails :job_reopened
}

test "the audit allows one copy of an assignment for each request from its worker" {
  audit([copy_of(first), copy_of(first)])
  expect audit([[sent(:assign(first))]]) fails :sent_unasked
  expect audit([[asks(retry.worker), sent(:assign(first))]]) fails :sent_unasked
  expect audit([copy_of(first) + [sent(:assign(first))]]) fails :sent_unasked
}

test "the audit catches a copy of an attempt that's no longer current" {
  between: List<Event> = each([], restart)
  expect audit([[assigned(retry)], between, copy_of(first)]) fails :sent_before_saved
  expect audit([publication(receipt), between, copy_of(first)]) fails :job_reopened
  expect audit([[assigned(retry)], [given_up(retry)], between, copy_of(retry)]) fails :job_reopened
}

test "the audit catches a copy of an attempt that has timed out, unless a restart renews it" {
  timeout: List<Event> = [timed_out(first)]
  expect audit([timeout, copy_of(first)]) fails :sent_after_timeout
  expect audit([
    timeout,
    [:restarted(:worker(first.worker))],
    copy_of(first),
  ]) fails :sent_after_timeout
  audit([timeout, restart, copy_of(first)])

  // A restart only renews the worker's latest attempt that's still current.
  moved_on = [timeout, [assigned(next_job)], restart]
  published = publication(receipt_for(report_of(next_job, 7), 1))
  audit(moved_on + [copy_of(next_job)])
  expect audit(moved_on + [copy_of(first)]) fails :sent_after_timeout
  expect audit(moved_on + [published, copy_of(first)]) fails :sent_after_timeout
  audit(moved_on + [published, restart, copy_of(first)])
}

test "the audit catches a worker that asks and isn't sent the attempt that it holds" {
  request = [asks(first.worker)]
  expect audit([request]) fails :not_sent_again
  expect audit([request + [assigned(next_job), sent(:assign(next_job))]]) fails :not_sent_again
  expect audit([request + [:crashed(:coordinator)]]) fails :not_sent_again
  expect audit([[timed_out(first)], restart, request]) fails :not_sent_again

  // A late report for the worker's earlier attempt doesn't end its hold on this one.
  expect audit([
    [timed_out(first)],
    [assigned(next_job)],
    publication(receipt),
    request,
  ]) fails :not_sent_again

  // A worker that holds nothing needn't be answered.
  audit([[asks(retry.worker)]])
  audit([[timed_out(first)], request])
  audit([publication(receipt), request, restart, request])
  audit([[timed_out(first)], [assigned(retry)], restart, request])
}

// Timeouts and the limit on attempts.

test "the audit catches a coordinator that's too quick or too patient" {
  expect audit([[assigned(retry)]], gap: 999ms) fails :timeout_cut_short
  expect audit([[], [assigned(retry)], [given_up(retry)]], gap: 999ms) fails :timeout_cut_short
  expect audit([[given_up(first)]]) fails :wrong_attempt_count
  expect audit([[assigned(retry)], [given_up(first)]]) fails :not_current
  expect audit([[assigned(retry)], [assigned(attempt(1, 3, 1))]]) fails :wrong_attempt_count
  expect audit([[assigned(attempt(job: 2, number: 2, worker: 1))]]) fails :wrong_attempt_count
}

test "the audit catches an attempt that's taken away before its timeout or its max-time" {
  taken: List<Event> = [each(timed_out(first), overran(first), assigned(retry))]
  renewal = [beat(first)]
  expect audit([taken], gap: 999ms) fails :timeout_cut_short
  expect audit([renewal, taken], gap: 999ms, max_time: 5s) fails :timeout_cut_short
  audit([renewal, taken], gap: 1s, max_time: 5s)
  expect audit([renewal, renewal, taken], gap: 500ms, max_time: 1501ms) fails :timeout_cut_short
  audit([renewal, renewal, taken], gap: 500ms, max_time: 1500ms)

  // A restart begins both times again.
  expect audit([restart, taken], gap: 999ms) fails :timeout_cut_short
  expect audit([restart, renewal, taken], gap: 500ms, max_time: 1001ms) fails :timeout_cut_short
  audit([restart, renewal, taken], gap: 500ms, max_time: 1s)
}

test "the audit catches a last attempt that's given up though it was renewed" {
  steps: List<List<Event>> = [[], [assigned(retry)], [], [beat(retry)], [given_up(retry)]]
  expect audit(steps, gap: 500ms, max_time: 1501ms) fails :timeout_cut_short
  audit(steps, gap: 500ms, max_time: 1500ms)
}

test "the audit only counts a heartbeat as a renewal if its attempt is held" {
  audit([[], [timed_out(first)], [beat(first)], [assigned(retry)]], gap: 500ms, max_time: 5s)
  audit(
    [[], [assigned(retry)], [beat(first), sent(:stop(first))], [given_up(retry)]],
    gap: 500ms,
    max_time: 5s,
  )
}

test "the audit catches a timeout that's cut short where the clock ends" {
  var auditor = Audit.new(two_jobs)
  auditor.observe([assigned(first)], end_of_time - 1s)
  auditor.observe([assigned(retry)], end_of_time)
  early = each(given_up(retry), assigned(attempt(1, 3, 1)))
  expect auditor.observe([early], end_of_time) fails :timeout_cut_short
}

// Stops.

test "the audit catches a stop for an attempt that could still publish" {
  history: List<Event> = each([], [timed_out(first)], restart)
  live = each(first, retry, next_job)
  stop = each(sent(:stop(live)), Event.stopped(live))
  expect audit([history, [beat(live), stop]], max_time: 5s) fails :wrong_stop
  audit([history, [beat(live)]], max_time: 5s)
}

test "the audit wants one stop for each heartbeat of an attempt that can't publish" {
  (history, obsolete): (List<List<Event>>, Assignment) = match each(0..4) {
    0 => ([[assigned(retry)]], first)
    1 => ([publication(receipt)], first)
    2 => ([[cancelled(first)]], first)
    else => ([[assigned(retry)], [given_up(retry)]], retry)
  }

  before = history + [each([], restart)]
  stop = sent(:stop(obsolete))
  audit(
    before + [[beat(obsolete), stop], [beat(obsolete), stop], [:stopped(obsolete)]],
    max_time: 5s,
  )
  expect audit(before + [[beat(obsolete)]], max_time: 5s) fails :not_stopped
  expect audit(before + [[stop]], max_time: 5s) fails :stop_unasked
  expect audit(before + [[beat(obsolete), stop, stop]], max_time: 5s) fails :stop_unasked
}

// Cancellations.

test "the audit lets a cancellation end a job at once, and frees only that attempt's worker" {
  request = [asks(first.worker)]
  audit([[cancelled(first)], request, restart, request], gap: 0s)

  moved_on: List<List<Event>> = [[timed_out(first)], [assigned(next_job)], [cancelled(first)]]
  audit(moved_on + [copy_of(next_job)])
  expect audit(moved_on + [request]) fails :not_sent_again
}

test "the audit catches a cancelled job that's taken up again" {
  between: List<Event> = each([], restart)
  again: List<Event> = each(
    publication(receipt),
    copy_of(first),
    [assigned(retry)],
    [timed_out(first)],
    [given_up(first)],
    [cancelled(first)],
  )
  expect audit([[cancelled(first)], between, again]) fails :job_reopened
}

test "the audit catches a cancellation that comes too late, or names an old attempt" {
  expect audit([publication(receipt), [cancelled(first)]]) fails :job_reopened
  expect audit([[assigned(retry)], [given_up(retry)], [cancelled(retry)]]) fails :job_reopened
  expect audit([[assigned(retry)], [cancelled(first)]]) fails :not_current
}

test "the audit catches a refusal to cancel a job that's under way" {
  refusal: List<Event> = [:not_cancelled(first.job)]
  history: List<Event> = each([], [timed_out(first)], restart)
  expect audit([history, refusal]) fails :cancel_refused
  audit([history, each(publication(receipt), [cancelled(first)]), refusal])
  audit([history, [:not_cancelled(JobId(2))]])
}
