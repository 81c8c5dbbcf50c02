// The coordinator's record of every job, and the only code that decides who may publish. Each
// change returns a journal entry, which has to be saved before anybody is told of the change.
import ./checkpoint { Checkpoint }
import ./journal {
  Entry, appended, attempts_at, covers_receipts, is_current, is_last_entry, is_numbered,
  is_obsolete, is_sound, is_under_way, justifies, last_entry_has_the_count, may_follow,
}
import ./protocol { Answer, Assignment, JobId, Receipt, Report, WorkerId }

pub type Ledger {
  checkpoint: Frozen<Checkpoint>,
  recent: Map<JobId, Entry> = Map(),  // The last entry of each job that has changed since.
  last_receipt: Int,
  pub readonly history: ProofOnly<List<Entry>>,  // Every entry so far.
}
  claim is_sound(@history) and is_numbered(@history) and covers_receipts(@history, @last_receipt)
  claim every job: JobId {
    summarizes(@history, job, @recent.get(job) else @checkpoint.latest.get(job))
  }

spec fn summarizes(history: [Entry], job: JobId, last: Entry?) -> Bool {
  is_last_entry(history, job, last)
    and attempts_at(history, job) == (last?.assignment().attempt else 0)
}

// Rebuilds the ledger after a crash. An empty checkpoint gives a new one.
pub fn Ledger.recover(checkpoint: Frozen<Checkpoint>) -> Ledger {
  claim result.history == checkpoint.history

  prove every job: JobId {
    summarizes(checkpoint.history, job, checkpoint.latest.get(job))
  } by {
    last_entry_has_the_count(checkpoint.history, job, checkpoint.latest.get(job))
  }

  Ledger { checkpoint, last_receipt: checkpoint.last_receipt, history: checkpoint.history }
}

fn Ledger.latest(self, job: JobId) -> Entry? { @recent.get(job) else @checkpoint.latest.get(job) }

// Whether this attempt is the one that may publish.
pub fn Ledger.is_current(self, assignment: Assignment) -> Bool {
  claim result == is_current(@history, assignment)

  @latest(assignment.job) is some(:assigned(current)) and current == assignment
}

// Whether this attempt can never publish. One that hasn't been assigned isn't current, but may be
// later.
pub fn Ledger.is_obsolete(self, assignment: Assignment) -> Bool {
  claim result == is_obsolete(@history, assignment)

  last = @latest(assignment.job) else return false
  last is not :assigned(_) or assignment.attempt < last.assignment().attempt
}

// Starts the job's next attempt, which supersedes the last. Returns none if the job has ended.
pub fn Ledger.assign(edit self, job: JobId, worker: WorkerId) -> Assignment? {
  claim if result is some(assignment) {
    assignment.job == job
      and assignment.worker == worker
      and assignment.attempt == attempts_at(old @history, job) + 1
      and @history == old @history + [:assigned(assignment)]
  } else {
    @history == old @history
      and any entry in @history { entry.assignment().job == job and entry is not :assigned(_) }
  }

  attempt = match @latest(job) {
    none => 1
    some(:assigned(last)) => last.attempt + 1
    some(:published(_) | :given_up(_) | :cancelled(_)) => return none
  }

  assignment = Assignment { job, attempt, worker }
  @record(:assigned(assignment))
  assignment
}

// Ends the job without a result, if this is its current attempt.
pub fn Ledger.give_up(edit self, assignment: Assignment) -> Entry? {
  claim result == if is_current(old @history, assignment) { :given_up(assignment) } else { none }
  claim @history == appended(old @history, result)

  if not @is_current(assignment) { return none }
  @record(:given_up(assignment))
  :given_up(assignment)
}

// Ends the job at its latest attempt. Returns none if it hasn't started, or has ended already.
pub fn Ledger.cancel(edit self, job: JobId) -> Entry? {
  claim (result is not none) == is_under_way(old @history, job)
  claim if result is some(entry) {
    entry is :cancelled(last) and last.job == job and is_current(old @history, last)
  }

  claim @history == appended(old @history, result)

  some(:assigned(current)) = @latest(job) else return none
  @record(:cancelled(current))
  :cancelled(current)
}

pub data Ruling { answer: Answer, entry: Entry? = none }

pub fn Ledger.rule_on(edit self, report: Report) -> Ruling {
  // The current attempt's report is always published, and no other report changes anything.
  claim if is_current(old @history, report.assignment) {
    result.answer is :accepted(receipt) and result.entry == :published(receipt)
  } else {
    result.entry is none
  }

  claim @history == appended(old @history, result.entry)
  claim justifies(@history, report, result.answer)

  if not @is_current(report.assignment) { return Ruling { answer: @standing_answer(report) } }
  receipt = Receipt { number: @last_receipt + 1, report }
  @record(:published(receipt))
  Ruling { answer: :accepted(receipt), entry: :published(receipt) }
}

// The answer to a report that can't publish, either because it already has or because it never
// will.
fn Ledger.standing_answer(self, report: Report) -> Answer {
  proved require not is_current(@history, report.assignment)
  claim justifies(@history, report, result)

  last = @latest(report.assignment.job) else return :refused(:not_assigned)
  if report.assignment.attempt < last.assignment().attempt { return :refused(:superseded) }
  if report.assignment != last.assignment() { return :refused(:not_assigned) }
  if last is :cancelled(_) { return :refused(:cancelled) }
  :published(receipt) = last else return :refused(:given_up)
  if receipt.report == report { :accepted(receipt) } else { :refused(:different_output) }
}

fn Ledger.record(edit self, entry: Entry) {
  proved require every earlier in @history { may_follow(earlier, entry) }
  proved require entry is :assigned(_) or @history.has(:assigned(entry.assignment()))
  proved require entry.assignment().attempt
    == attempts_at(@history + [entry], entry.assignment().job)
  claim @history == old @history + [entry]

  @recent[entry.assignment().job] = entry
  if entry is :published(receipt) { @last_receipt = max(@last_receipt, receipt.number) }
  @history = proof_only(@history + [entry])
}
