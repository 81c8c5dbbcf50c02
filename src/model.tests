// Compares the coordinator's machine with a slow model of README.md and NOTES.md. The audit only
// knows what's allowed, but the model knows each step's exact outcome, such as which job goes next.
import random
import ./coordinator { Input, Reaction, TimedOut }
import ./journal { Entry }
import ./machine { CrashPoint, Machine }
import ./policy { Policy }
import ./protocol { Answer, Assignment, JobId, Receipt, Report, WorkerId }
import ./samples { Few, attempt, report_of }

// A job's current attempt. `since` is when its timeout began, or none once it has timed out.
// `held_since` is when its max-time began.
type Current { assignment: Assignment, since: Duration?, held_since: Duration }

type Model {
  policy: Policy,
  journal: List<Entry> = [],
  current: List<Current> = [],  // Those that have timed out are in the order of their retries.
}

fn Model.assignments(self) -> List<Assignment> {
  @journal.filter_map(entry => if entry is :assigned(assignment) { assignment } else { none })
}

fn Model.receipts(self) -> List<Receipt> {
  @journal.filter_map(entry => if entry is :published(receipt) { receipt } else { none })
}

fn Model.attempts_at(self, job: JobId) -> Int { @assignments().count(made => made.job == job) }

fn Model.held_by(self, worker: WorkerId) -> Int? {
  @current.find_where(each => each.assignment.worker == worker and each.since is not none)
}

fn Model.offer_job(edit self, worker: WorkerId, now: Duration) -> Reaction {
  if @held_by(worker) is some(at) { return Reaction { reply: :assign(@current[at].assignment) } }
  job = match @current.find_where(each => each.since is none) {
    some(at) => @current.remove(at).assignment.job
    none => JobId(@assignments().count(made => made.attempt == 1) + 1)
  }

  if Int(job) > @policy.jobs { return Reaction {} }
  assignment = Assignment { job, attempt: @attempts_at(job) + 1, worker }
  @current.push(Current { assignment, since: now, held_since: now })
  Reaction { entry: :assigned(assignment), reply: :assign(assignment) }
}

fn Model.check_deadline(edit self, worker: WorkerId, now: Duration) -> Reaction {
  at = @held_by(worker) else return Reaction {}
  Current { assignment, since, held_since } = @current[at]
  has_time_left = since is some(start) and now - start < @policy.timeout
  is_past_max_time = @policy.max_time is some(max_time) and now - held_since >= max_time
  if has_time_left and not is_past_max_time { return Reaction {} }
  _ = @current.remove(at)
  timed_out = TimedOut { assignment, overran: has_time_left }
  if @attempts_at(assignment.job) == @policy.max_attempts {
    return Reaction { entry: :given_up(assignment), timed_out }
  }

  @current.push(Current { assignment, since: none, held_since })
  Reaction { timed_out }
}

fn Model.hear_heartbeat(edit self, assignment: Assignment, now: Duration) -> Reaction {
  has_ended =
    @journal.any(entry => entry.assignment().job == assignment.job and entry is not :assigned(_))
  if has_ended or assignment.attempt < @attempts_at(assignment.job) {
    return Reaction { reply: :stop(assignment) }
  }

  at = @current.find_where(each => each.assignment == assignment) else return Reaction {}
  if @current[at].since is none { return Reaction {} }
  @current[at].since = now
  Reaction { renewed: assignment }
}

fn Model.answer(edit self, report: Report) -> Reaction {
  at = @current.find_where(each => each.assignment == report.assignment)
    else return Reaction { reply: :answer(report, @standing_answer(report)) }
  _ = @current.remove(at)
  receipt = Receipt { number: @receipts().size + 1, report }
  Reaction { entry: :published(receipt), reply: :answer(report, :accepted(receipt)) }
}

fn Model.standing_answer(self, report: Report) -> Answer {
  assignment = report.assignment
  if assignment.attempt < @attempts_at(assignment.job) { return :refused(:superseded) }
  if not @assignments().has(assignment) { return :refused(:not_assigned) }
  for receipt in @receipts() {
    if receipt.report == report { return :accepted(receipt) }
    if receipt.report.assignment == assignment { return :refused(:different_output) }
  }

  if @journal.has(:cancelled(assignment)) { :refused(:cancelled) } else { :refused(:given_up) }
}

fn Model.cancel(edit self, job: JobId) -> Reaction {
  at = @current.find_where(each => each.assignment.job == job)
    else return Reaction { not_cancelled: job }
  Reaction { entry: :cancelled(@current.remove(at).assignment) }
}

fn Model.handle(edit self, input: Input, now: Duration, crash_point: CrashPoint?) -> Reaction {
  reaction = match input {
    :request(:ready(worker)) => @offer_job(worker, now)
    :request(:report(report)) => @answer(report)
    :request(:heartbeat(assignment)) => @hear_heartbeat(assignment, now)
    :check_deadline(worker) => @check_deadline(worker, now)
    :cancel(job) => @cancel(job)
  }

  entry = reaction.entry else return reaction
  if crash_point == :before_write { return Reaction { ..reaction, entry: none, reply: none } }
  @journal.push(entry)
  if crash_point is none { reaction } else { Reaction { ..reaction, reply: none } }
}

fn Model.restart(edit self, now: Duration) {
  current = @assignments().filter(made => {
    @journal.last_where(entry => entry.assignment().job == made.job) == :assigned(made)
  })

  @current = current.map(assignment => {
    is_latest = current.last_where(made => made.worker == assignment.worker) == assignment
    Current { assignment, since: if is_latest { now } else { none }, held_since: now }
  })
}

// Reports are rare, so that jobs pile up, and a few are for attempts that were never assigned.
fn random_input(edit rng: random.Rng, model: Model) -> Input {
  worker = rng.between(1, 5)
  made_up = attempt(job: rng.between(1, 9), number: rng.between(1, 3), worker)
  match rng.below(if model.policy.has_heartbeats() { 30 } else { 20 }) {
    0..=7 => :request(:ready(WorkerId(worker)))
    8..=16 => :check_deadline(WorkerId(worker))
    17 => :request(:report(report_of(made_up, 1)))
    18 | 19 =>
      :request(:report(report_of(rng.choice(model.assignments()) else made_up, rng.below(2))))
    20 => :request(:heartbeat(made_up))
    21 | 22 => :request(:heartbeat(rng.choice(model.assignments()) else made_up))
    else => :request(:heartbeat(rng.choice(model.current)?.assignment else made_up))
  }
}

test "the machine agrees with the model, across crashes" (seed: u32, max_attempts: Few) {
  max_time: Duration? = each(none, 1s, 2s)
  has_cancellations = each(false, true)
  policy = Policy { jobs: 8, timeout: 1s, max_attempts, max_time }
  var machine = Machine.new(policy), model = Model { policy }
  var rng = random.new(seed), now = 0s
  for _ in 0..200 {
    if rng.below(8) == 0 { now += rng.choice([1us, 999_999us, 1s]) else 0s }
    input: Input = if has_cancellations and rng.below(15) == 0 {
      :cancel(JobId(rng.between(1, policy.jobs)))
    } else {
      random_input(edit rng, model)
    }

    crash_point = CrashPoint.all.get(rng.below(30))
    expect machine.handle(input, now, crash_point) == model.handle(input, now, crash_point)
    expect machine.disk == model.journal

    if rng.below(30) == 0 { machine.crash() }
    if not machine.is_up() {
      machine.restart(now)
      model.restart(now)
    }
  }
}
