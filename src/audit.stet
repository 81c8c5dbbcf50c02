// Checks a run against the spec, from its events alone. It calls none of the coordinator's code and
// never crashes, so it remembers whatever the coordinator might forget.
import ./cluster { Event }
import ./journal { Entry }
import ./policy { Policy }
import ./protocol { Answer, Assignment, JobId, Receipt, Reply, Report, Request, WorkerId }

pub table Violation   | message: Str {
  published_twice     | "a job was published twice"
  not_current         | "an attempt that isn't current ended its job"
  not_reported        | "a result was published that no worker had just reported"
  receipt_reused      | "a receipt number was used again"
  attempt_reused      | "an attempt number was used again"
  job_reopened        | "a job that had ended was taken up again"
  sent_before_saved   | "an assignment was sent that hadn't been saved"
  sent_unasked        | "an assignment was sent that its worker hadn't just asked for"
  sent_after_timeout  | "an assignment was sent that had timed out"
  answer_changed      | "a repeated report got a different answer"
  wrong_answer        | "a report got the wrong answer"
  unanswered          | "a report wasn't answered"
  not_sent_again      | "a worker asked for work, and wasn't sent the attempt that it holds"
  wrong_stop          | "a worker was stopped on an attempt that could still publish"
  stop_unasked        | "a stop was sent that answered no heartbeat"
  not_stopped         | "a heartbeat for an attempt that can't publish got no stop"
  cancel_refused      | "a job that was under way couldn't be cancelled"
  timeout_cut_short   | "a worker didn't get its whole timeout"
  wrong_attempt_count | "a job got too many attempts or too few"
  stuck               | "the faults have stopped, but the work isn't ending"
}

type JobRecord {
  latest: Assignment,
  held_since: Duration,  // Its assignment, or the last restart that left its worker holding it.
  renewed_at: Duration,  // The same, or else the last heartbeat while it was held.
  ending: Entry? = none,
}

// Whether the job's latest attempt may be taken away.
fn JobRecord.is_due(self, policy: Policy, now: Duration) -> Bool {
  now - @renewed_at >= policy.timeout
    or (policy.max_time is some(max_time) and now - @held_since >= max_time)
}

// The requests that have reached the coordinator in this step, and that it hasn't yet replied to.
type Pending {
  report: Report? = none,      // It has to be answered, and no other may be published.
  asker: WorkerId? = none,     // It has asked for work, so it may be sent one assignment.
  resend: Assignment? = none,  // The asker holds this attempt, so it has to be sent it again.
  stop: Assignment? = none,    // This obsolete attempt's heartbeat has to get one stop.
}

pub type Audit {
  policy: Policy,
  jobs: Map<JobId, JobRecord> = Map(),
  held: Map<WorkerId, Assignment> = Map(),
  maybe_current: List<Assignment> = [],  // Oldest first. Each restart drops those that aren't.
  answers: Map<Report, Answer> = Map(),
  last_receipt: Int = 0,
}

pub fn Audit.new(policy: Policy) -> Audit { Audit { policy } }

// Checks the events of one step.
pub fn Audit.observe(edit self, events: [Event], now: Duration) {
  var pending = Pending {}
  for event in events {
    match event {
      :delivered(packet) => if packet.message is :request(request) {
        @note_request(request, edit pending, now)
      }
      :sent(packet) => if packet.message is :reply(reply) { @check_reply(reply, edit pending) }
      :saved(:assigned(assignment)) => @check_assigned(assignment, now)
      :saved(:published(receipt)) => @check_published(receipt, pending)
      :saved(:given_up(assignment)) => @check_given_up(assignment, now)
      :saved(:cancelled(assignment)) => @check_cancelled(assignment)
      :not_cancelled(job) => @check_not_cancelled(job)
      :timed_out(timed_out) => @check_timed_out(timed_out.assignment, now)
      :stopped(assignment) => @check_stopped(assignment)
      :crashed(:coordinator) => pending.report = none  // Its answer may be lost at a write.
      :restarted(:coordinator) => @hold_latest_attempts(now)
      else => {}
    }
  }

  if pending.report is not none { fail Violation.unanswered }
  if pending.resend is not none { fail Violation.not_sent_again }
  if pending.stop is not none { fail Violation.not_stopped }
}

// Requests and replies.

fn Audit.note_request(edit self, request: Request, edit pending: Pending, now: Duration) {
  match request {
    :ready(worker) => {
      pending.asker = worker
      pending.resend = @held.get(worker)
    }
    :report(report) => pending.report = report
    :heartbeat(assignment) => if @is_obsolete(assignment) {
      pending.stop = assignment
    } else if @held.get(assignment.worker) == assignment {
      @jobs[assignment.job].renewed_at = now
    }
  }
}

fn Audit.check_reply(edit self, reply: Reply, edit pending: Pending) {
  match reply {
    :assign(assignment) => {
      @check_sent(assignment)
      if pending.asker.take() != assignment.worker { fail Violation.sent_unasked }
      if pending.resend == assignment { pending.resend = none }
    }
    :answer(report, answer) => {
      @check_answer(report, answer)
      if pending.report == report { pending.report = none }
    }
    :stop(assignment) => {
      @check_stopped(assignment)
      if pending.stop.take() != assignment { fail Violation.stop_unasked }
    }
  }
}

fn Audit.check_sent(self, assignment: Assignment) {
  job = @jobs.get(assignment.job) else fail Violation.sent_before_saved
  if job.latest != assignment { fail Violation.sent_before_saved }
  if job.ending is not none { fail Violation.job_reopened }
  if @held.get(assignment.worker) != assignment { fail Violation.sent_after_timeout }
}

fn Audit.check_answer(edit self, report: Report, answer: Answer) {
  if @answers.get_or_insert(report, answer) != answer { fail Violation.answer_changed }
  if @right_answer(report) != answer { fail Violation.wrong_answer }
}

// Returns none if the report should have been published first, or is for no job that was assigned.
fn Audit.right_answer(self, report: Report) -> Answer? {
  job = try @jobs.get(report.assignment.job)
  if report.assignment.attempt < job.latest.attempt { return :refused(:superseded) }
  if job.ending is some(:cancelled(_)) { return :refused(:cancelled) }
  :published(receipt) = try job.ending else return :refused(:given_up)
  if receipt.report == report { :accepted(receipt) } else { :refused(:different_output) }
}

fn Audit.check_stopped(self, assignment: Assignment) {
  if not @is_obsolete(assignment) { fail Violation.wrong_stop }
}

fn Audit.is_obsolete(self, assignment: Assignment) -> Bool {
  @jobs.get(assignment.job) is some(job)
    and (job.ending is not none or assignment.attempt < job.latest.attempt)
}

// A job's attempts and its ending.

fn Audit.check_assigned(edit self, assignment: Assignment, now: Duration) {
  if @jobs.get(assignment.job) is some(job) {
    if job.ending is not none { fail Violation.job_reopened }
    if assignment.attempt <= job.latest.attempt { fail Violation.attempt_reused }
    if not job.is_due(@policy, now) { fail Violation.timeout_cut_short }
  }

  attempts_so_far = @jobs.get(assignment.job)?.latest.attempt else 0
  if assignment.attempt != attempts_so_far + 1 or assignment.attempt > @policy.max_attempts {
    fail Violation.wrong_attempt_count
  }

  @jobs[assignment.job] = JobRecord { latest: assignment, held_since: now, renewed_at: now }
  @held[assignment.worker] = assignment
  @maybe_current.push(assignment)
}

fn Audit.check_published(edit self, receipt: Receipt, pending: Pending) {
  if pending.report != receipt.report { fail Violation.not_reported }
  @end_job(receipt.report.assignment, :published(receipt))
  if receipt.number <= @last_receipt { fail Violation.receipt_reused }
  @last_receipt = receipt.number
  @release(receipt.report.assignment)
}

fn Audit.check_given_up(edit self, assignment: Assignment, now: Duration) {
  @end_job(assignment, :given_up(assignment))
  if assignment.attempt != @policy.max_attempts { fail Violation.wrong_attempt_count }
  if not @jobs[assignment.job].is_due(@policy, now) { fail Violation.timeout_cut_short }
}

fn Audit.check_cancelled(edit self, assignment: Assignment) {
  @end_job(assignment, :cancelled(assignment))
  @release(assignment)
}

// A job only ends once, and at its latest attempt.
fn Audit.end_job(edit self, assignment: Assignment, ending: Entry) {
  edit job = @jobs.get(assignment.job) else fail Violation.not_current
  if job.ending is some(:published(_)) and ending is :published(_) {
    fail Violation.published_twice
  }

  if job.ending is not none { fail Violation.job_reopened }
  if job.latest != assignment { fail Violation.not_current }
  job.ending = ending
}

fn Audit.check_not_cancelled(self, id: JobId) {
  if @jobs.get(id) is some(job) and job.ending is none { fail Violation.cancel_refused }
}

// Which attempts are held.

fn Audit.check_timed_out(edit self, assignment: Assignment, now: Duration) {
  job = @jobs.get(assignment.job) else fail Violation.not_current
  if job.ending is not none { fail Violation.job_reopened }
  if not job.is_due(@policy, now) { fail Violation.timeout_cut_short }
  @release(assignment)
}

fn Audit.release(edit self, assignment: Assignment) {
  if @held.get(assignment.worker) == assignment { _ = @held.swap_remove(assignment.worker) }
}

// After a restart, a worker holds the latest of its current attempts, even if that had timed out.
// Both of its times begin again.
fn Audit.hold_latest_attempts(edit self, now: Duration) {
  @maybe_current.retain(assignment => {
    @jobs.get(assignment.job) is some(job) and job.latest == assignment and job.ending is none
  })

  @held = Map.of(@maybe_current, assignment => (assignment.worker, assignment))
  for _, latest in @held {
    @jobs[latest.job] = JobRecord { latest, held_since: now, renewed_at: now }
  }
}
