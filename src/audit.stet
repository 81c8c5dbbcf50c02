// Checks a run against the spec, from its events alone. It calls none of the coordinator's code and
// never crashes, so it remembers whatever the coordinator might forget.
import ./cluster { Event, Packet }
import ./coordinator { TimedOut }
import ./journal { Entry }
import ./policy { Policy }
import ./protocol { Answer, Assignment, JobId, Receipt, Report, WorkerId }

pub table Violation   | message: Str {
  published_twice     | "a job was published twice"
  not_current         | "an attempt that isn't current ended its job"
  not_reported        | "a result was published that no worker had just reported"
  receipt_reused      | "a receipt number was used again"
  attempt_reused      | "an attempt number was used again"
  job_reopened        | "a job that had ended was taken up again"
  sent_before_saved   | "an assignment was sent that hadn't been saved"
  sent_unasked        | "an assignment was sent that its worker hadn't just asked for"
  sent_after_timeout  | "an assignment was sent that had timed out"
  answer_changed      | "a repeated report got a different answer"
  wrong_answer        | "a report got the wrong answer"
  unanswered          | "a report wasn't answered"
  not_sent_again      | "a worker asked for work, and wasn't sent the attempt that it holds"
  wrong_stop          | "a worker was stopped on an attempt that could still publish"
  stop_unasked        | "a stop was sent that answered no heartbeat"
  not_stopped         | "a heartbeat for an attempt that can't publish got no stop"
  cancel_refused      | "a job that was under way couldn't be cancelled"
  timeout_cut_short   | "a worker didn't get its whole timeout"
  wrong_attempt_count | "a job got too many attempts or too few"
  stuck               | "the faults have stopped, but the work isn't ending"
}

type JobRecord {
  latest: Assignment,
  held_since: Duration,  // Its assignment, or the last restart that left its worker holding it.
  renewed_at: Duration,  // The same, or else the last heartbeat while it was held.
  ending: Entry? = none,
}

pub type Audit {
  policy: Policy,
  jobs: Map<JobId, JobRecord> = Map(),
  held: Map<WorkerId, Assignment> = Map(),
  maybe_current: List<Assignment> = [],  // Oldest first. Each restart drops those that aren't.
  answers: Map<Report, Answer> = Map(),
  last_receipt: Int = 0,
}

pub fn Audit.new(policy: Policy) -> Audit { Audit { policy } }

// Checks the events of one step.
pub fn Audit.observe(edit self, events: [Event], now: Duration) {
  var awaiting: Report? = none, asking: WorkerId? = none, owed: Assignment? = none
  var to_stop: Assignment? = none
  for event in events {
    match event {
      :delivered(Packet { message: :request(:report(report)), .. }) => awaiting = report
      :delivered(Packet { message: :request(:ready(worker)), .. }) => {
        asking = worker
        owed = @held.get(worker)
      }
      :delivered(Packet { message: :request(:heartbeat(assignment)), .. }) => {
        if @is_obsolete(assignment) {
          to_stop = assignment
        } else if @held.get(assignment.worker) == assignment {
          @jobs[assignment.job].renewed_at = now
        }
      }
      :crashed(:coordinator) => awaiting = none
      :restarted(:coordinator) => @hold_latest_attempts(now)
      :timed_out(TimedOut { assignment, .. }) => {
        job = @jobs.get(assignment.job) else fail Violation.not_current
        if job.ending is not none { fail Violation.job_reopened }
        if not job.is_due(@policy, now) { fail Violation.timeout_cut_short }
        @release(assignment)
      }
      :stopped(assignment) => if not @is_obsolete(assignment) { fail Violation.wrong_stop }
      :saved(:assigned(assignment)) => @check_assigned(assignment, now)
      :saved(:published(receipt)) => {
        if awaiting != receipt.report { fail Violation.not_reported }
        @check_published(receipt)
      }
      :saved(:given_up(assignment)) => @check_given_up(assignment, now)
      :saved(:cancelled(assignment)) => @check_cancelled(assignment)
      :not_cancelled(id) => if @jobs.get(id) is some(job) and job.ending is none {
        fail Violation.cancel_refused
      }
      :sent(Packet { message: :reply(:assign(assignment)), .. }) => {
        @check_sent(assignment)
        if asking.take() != assignment.worker { fail Violation.sent_unasked }
        if owed == assignment { owed = none }
      }
      :sent(Packet { message: :reply(:answer(report, answer)), .. }) => {
        @check_answer(report, answer)
        if awaiting == report { awaiting = none }
      }
      :sent(Packet { message: :reply(:stop(assignment)), .. }) => {
        if not @is_obsolete(assignment) { fail Violation.wrong_stop }
        if to_stop.take() != assignment { fail Violation.stop_unasked }
      }
      else => {}
    }
  }

  if awaiting is not none { fail Violation.unanswered }
  if owed is not none { fail Violation.not_sent_again }
  if to_stop is not none { fail Violation.not_stopped }
}

// Whether the job's latest attempt may be taken away.
fn JobRecord.is_due(self, policy: Policy, now: Duration) -> Bool {
  now - @renewed_at >= policy.timeout
    or (policy.max_time is some(max_time) and now - @held_since >= max_time)
}

fn Audit.is_obsolete(self, assignment: Assignment) -> Bool {
  @jobs.get(assignment.job) is some(job)
    and (job.ending is not none or assignment.attempt < job.latest.attempt)
}

fn Audit.check_assigned(edit self, assignment: Assignment, now: Duration) {
  if @jobs.get(assignment.job) is some(job) {
    if job.ending is not none { fail Violation.job_reopened }
    if assignment.attempt <= job.latest.attempt { fail Violation.attempt_reused }
    if not job.is_due(@policy, now) { fail Violation.timeout_cut_short }
  }

  attempts_so_far = @jobs.get(assignment.job)?.latest.attempt else 0
  if assignment.attempt != attempts_so_far + 1 or assignment.attempt > @policy.max_attempts {
    fail Violation.wrong_attempt_count
  }

  @jobs[assignment.job] = JobRecord { latest: assignment, held_since: now, renewed_at: now }
  @held[assignment.worker] = assignment
  @maybe_current.push(assignment)
}

fn Audit.check_published(edit self, receipt: Receipt) {
  edit job = @jobs.get(receipt.report.assignment.job) else fail Violation.not_current
  if job.ending is some(:published(_)) { fail Violation.published_twice }
  if job.ending is not none { fail Violation.job_reopened }
  if job.latest != receipt.report.assignment { fail Violation.not_current }
  if receipt.number <= @last_receipt { fail Violation.receipt_reused }
  job.ending = :published(receipt)
  @last_receipt = receipt.number
  @release(receipt.report.assignment)
}

fn Audit.check_given_up(edit self, assignment: Assignment, now: Duration) {
  edit job = @jobs.get(assignment.job) else fail Violation.not_current
  if job.ending is not none { fail Violation.job_reopened }
  if job.latest != assignment { fail Violation.not_current }
  if assignment.attempt != @policy.max_attempts { fail Violation.wrong_attempt_count }
  if not job.is_due(@policy, now) { fail Violation.timeout_cut_short }
  job.ending = :given_up(assignment)
}

fn Audit.check_cancelled(edit self, assignment: Assignment) {
  edit job = @jobs.get(assignment.job) else fail Violation.not_current
  if job.ending is not none { fail Violation.job_reopened }
  if job.latest != assignment { fail Violation.not_current }
  job.ending = :cancelled(assignment)
  @release(assignment)
}

fn Audit.release(edit self, assignment: Assignment) {
  if @held.get(assignment.worker) == assignment { _ = @held.swap_remove(assignment.worker) }
}

// After a restart, a worker holds the latest of its current attempts, even if that had timed out.
// Both of its times begin again.
fn Audit.hold_latest_attempts(edit self, now: Duration) {
  @maybe_current.retain(assignment => {
    @jobs.get(assignment.job) is some(job) and job.latest == assignment and job.ending is none
  })

  @held = Map.of(@maybe_current, assignment => (assignment.worker, assignment))
  for _, latest in @held {
    @jobs[latest.job] = JobRecord { latest, held_since: now, renewed_at: now }
  }
}

fn Audit.check_sent(self, assignment: Assignment) {
  job = @jobs.get(assignment.job) else fail Violation.sent_before_saved
  if job.latest != assignment { fail Violation.sent_before_saved }
  if job.ending is not none { fail Violation.job_reopened }
  if @held.get(assignment.worker) != assignment { fail Violation.sent_after_timeout }
}

fn Audit.check_answer(edit self, report: Report, answer: Answer) {
  if @answers.get_or_insert(report, answer) != answer { fail Violation.answer_changed }
  if @right_answer(report) != answer { fail Violation.wrong_answer }
}

// Returns none if the report should have been published first, or is for no job that was assigned.
fn Audit.right_answer(self, report: Report) -> Answer? {
  job = try @jobs.get(report.assignment.job)
  if report.assignment.attempt < job.latest.attempt { return :refused(:superseded) }
  if job.ending is some(:cancelled(_)) { return :refused(:cancelled) }
  :published(receipt) = try job.ending else return :refused(:given_up)
  if receipt.report == report { :accepted(receipt) } else { :refused(:different_output) }
}
