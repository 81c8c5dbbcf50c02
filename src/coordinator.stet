// The coordinator's rules: which job a worker gets, when it has timed out, and when to give up.
// Everything here is in memory, and is rebuilt from the journal after a crash.
import ./journal { Entry, appended, is_current, is_numbered, is_sound, justifies }
import ./ledger { Ledger }
import ./protocol { Assignment, JobId, Reply, Report, Request, WorkerId }

pub type Count = Int where it >= 1, "must be at least 1"
pub type Timeout = Duration where it > 0s, "must be more than 0s"

pub data Policy { jobs: Count, timeout: Timeout, max_attempts: Count }

pub type Input = request(Request) | check_deadline(WorkerId)

// The entry has to be saved before the reply is sent.
pub data Reaction { entry: Entry? = none, reply: Reply? = none, timed_out: Assignment? = none }

// This holds the timeout's start and not its deadline, since a sum of times stops at the largest.
type Lease { assignment: Assignment, since: Duration }

pub type Coordinator {
  policy: Policy,
  pub readonly ledger: Ledger,
  leases: Map<WorkerId, Lease> = Map(),
  retries: Deque<JobId> = Deque(),  // Jobs whose workers timed out, oldest first.
  started_jobs: Int = 0,            // Jobs start in order, so every later one is still waiting.
}

// Neither deadlines nor timeouts are saved, so each worker's latest open attempt gets a whole new
// timeout.
pub fn Coordinator.recover(policy: Policy, saved: [Entry], now: Duration) -> Coordinator {
  proved require is_sound(saved), is_numbered(saved)
  claim result.ledger.history == saved

  var recovered = Coordinator { policy, ledger: Ledger.recover(saved) }
  var open = List<Assignment>()
  for entry in saved {
    :assigned(assignment) = entry else continue
    recovered.started_jobs = max(recovered.started_jobs, Int(assignment.job))
    if not recovered.ledger.is_open(assignment) { continue }
    recovered.leases[assignment.worker] = Lease { assignment, since: now }
    open.push(assignment)
  }

  // A worker only gets a second open job once it has timed out on the first.
  for assignment in open {
    if recovered.leases.get(assignment.worker)?.assignment != assignment {
      recovered.retries.push_back(assignment.job)
    }
  }

  recovered
}

pub fn Coordinator.handle(edit self, input: Input, now: Duration) -> Reaction {
  claim @ledger.history == appended(old @ledger.history, result.entry)

  // An assignment is only sent when it's made, so a lost one is retried under a higher number.
  claim if result.reply is some(:assign(assignment)) { result.entry == :assigned(assignment) }
  claim if result.reply is some(:answer(report, answer)) {
    justifies(@ledger.history, report, answer)
  }

  // Every report is answered. It's published if it's the current attempt's, and nothing else is.
  claim if input is :request(:report(report)) {
    result.reply is some(:answer(answered, _)) and answered == report
  }

  claim (result.entry is some(:published(_)))
    == (input is :request(:report(report)) and is_current(old @ledger.history, report.assignment))
  claim if result.entry is some(:published(receipt)) { input == :request(:report(receipt.report)) }

  // A job is only given up on its last attempt.
  claim if result.entry is some(:given_up(last)) { last.attempt >= @policy.max_attempts }

  match input {
    :request(:ready(worker)) => @offer_job(worker, now)
    :request(:report(report)) => @answer(report)
    :check_deadline(worker) => @check_deadline(worker, now)
  }
}

fn Coordinator.offer_job(edit self, worker: WorkerId, now: Duration) -> Reaction {
  if @leases.has(worker) { return Reaction {} }
  while @next_job() is some(job) {
    // A job that's waiting for a retry may have been published by a late report.
    assignment = @ledger.assign(job, worker) else continue
    @leases[worker] = Lease { assignment, since: now }
    return Reaction { entry: :assigned(assignment), reply: :assign(assignment) }
  }

  Reaction {}
}

fn Coordinator.next_job(edit self) -> JobId? {
  if @retries.pop_front() is some(job) { return job }
  if @started_jobs >= @policy.jobs { return none }
  @started_jobs += 1
  JobId(@started_jobs)
}

fn Coordinator.answer(edit self, report: Report) -> Reaction {
  worker = report.assignment.worker
  if @leases.get(worker)?.assignment == report.assignment { _ = @leases.swap_remove(worker) }
  ruling = @ledger.rule_on(report)
  Reaction { entry: ruling.entry, reply: :answer(report, ruling.answer) }
}

fn Coordinator.check_deadline(edit self, worker: WorkerId, now: Duration) -> Reaction {
  Lease { assignment, since } = @leases.get(worker) else return Reaction {}
  if now - since < @policy.timeout { return Reaction {} }
  _ = @leases.swap_remove(worker)
  if assignment.attempt >= @policy.max_attempts {
    return Reaction { entry: @ledger.give_up(assignment), timed_out: assignment }
  }

  @retries.push_back(assignment.job)
  Reaction { timed_out: assignment }
}
