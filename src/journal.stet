// What the coordinator saves, and which sequences of entries the spec allows. The journal survives
// a coordinator crash, and so does its checkpoint, which only sums up the journal's older entries.
import ./protocol { Answer, Assignment, JobId, Receipt, Report, WorkerId }

pub type Entry =
  | assigned(Assignment)
  | published(Receipt)
  | given_up(Assignment)
  | cancelled(Assignment)

pub fn Entry.assignment(self) -> Assignment {
  match self {
    :assigned(assignment) | :given_up(assignment) | :cancelled(assignment) => assignment
    :published(receipt) => receipt.report.assignment
  }
}

// A job's attempts rise, only the latest can end the job, and nothing happens to it after that.
pub spec fn may_follow(earlier: Entry, later: Entry) -> Bool {
  before = earlier.assignment()
  after = later.assignment()
  if before.job != after.job {
    return if earlier is :published(first) and later is :published(second) {
      first.number < second.number
    }
  }

  earlier is :assigned(_)
    and (before.attempt < after.attempt or (before == after and later is not :assigned(_)))
}

pub spec fn is_sound(journal: [Entry]) -> Bool {
  (every later in 0..journal.size {
    every earlier in 0..later { may_follow(journal[earlier], journal[later]) }
  }) and every entry in journal { journal.has(:assigned(entry.assignment())) }
}

// How many times the job has been assigned.
pub spec fn attempts_at(journal: [Entry], job: JobId) -> Int {
  journal.count(entry => entry is :assigned(assignment) and assignment.job == job)
}

// Each job's attempts are numbered 1, 2, 3 and so on, with none left out.
pub spec fn is_numbered(journal: [Entry]) -> Bool {
  every at, entry in journal {
    entry.assignment().attempt == attempts_at(journal[..at + 1], entry.assignment().job)
  }
}

pub spec fn is_superseded(journal: [Entry], assignment: Assignment) -> Bool {
  any entry in journal {
    entry.assignment().job == assignment.job and entry.assignment().attempt > assignment.attempt
  }
}

// Whether this attempt is superseded, or its job has ended.
pub spec fn is_obsolete(journal: [Entry], assignment: Assignment) -> Bool {
  is_superseded(journal, assignment) or any entry in journal {
    entry.assignment().job == assignment.job and entry is not :assigned(_)
  }
}

// Whether this attempt is the latest at a job that hasn't ended.
pub spec fn is_current(journal: [Entry], assignment: Assignment) -> Bool {
  journal.has(:assigned(assignment))
    and not is_superseded(journal, assignment)
    and every entry in journal {
      if entry.assignment().job == assignment.job { entry is :assigned(_) }
    }
}

// Whether the job has started, and hasn't ended.
pub spec fn is_under_way(journal: [Entry], job: JobId) -> Bool {
  (any entry in journal { entry.assignment().job == job }) and every entry in journal {
    if entry.assignment().job == job { entry is :assigned(_) }
  }
}

// The worker's latest attempt that's still current, among the journal's first `size` entries.
pub spec fn latest_current(journal: [Entry], worker: WorkerId, size: Int) -> Assignment? {
  if size <= 0 { return none }
  if journal.get(size - 1) is some(:assigned(assignment))
      and assignment.worker == worker
      and is_current(journal, assignment) {
    return assignment
  }

  latest_current(journal, worker, size - 1)
}

// The attempts that are still current, among the journal's first `size` entries, oldest first.
pub spec fn current_attempts(journal: [Entry], size: Int) -> [Assignment] {
  claim every assignment in result { is_current(journal, assignment) }
  claim every at, entry in journal {
    if at < size and entry is :assigned(assignment) and is_current(journal, assignment) {
      result.has(assignment)
    }
  }

  if size <= 0 { return [] }
  earlier = current_attempts(journal, size - 1)
  if journal.get(size - 1) is some(:assigned(assignment)) and is_current(journal, assignment) {
    return earlier + [assignment]
  }

  earlier
}

// Whether `last` is the job's last entry, or is none because the job has none.
pub spec fn is_last_entry(journal: [Entry], job: JobId, last: Entry?) -> Bool {
  (if last is some(found) { found.assignment().job == job and journal.has(found) })
    and every entry in journal {
      if entry.assignment().job == job {
        last is some(found) and (found == entry or may_follow(entry, found))
      }
    }
}

pub spec fn covers_receipts(journal: [Entry], last_receipt: Int) -> Bool {
  every entry in journal {
    if entry is :published(receipt) { receipt.number <= last_receipt }
  }
}

// It's 0 if no job has started.
pub spec fn is_highest_job(journal: [Entry], job: Int) -> Bool {
  (every entry in journal { Int(entry.assignment().job) <= job })
    and (job == 0 or any entry in journal { Int(entry.assignment().job) == job })
}

// Whether the journal shows that this is the right answer to the report.
pub spec fn justifies(journal: [Entry], report: Report, answer: Answer) -> Bool {
  match answer {
    :accepted(receipt) => receipt.report == report and journal.has(:published(receipt))
    :refused(:superseded) => is_superseded(journal, report.assignment)
    :refused(:given_up) => journal.has(:given_up(report.assignment))
    :refused(:cancelled) => journal.has(:cancelled(report.assignment))
    :refused(:different_output) => any entry in journal {
      entry is :published(receipt)
        and receipt.report.assignment == report.assignment
        and receipt.report.output != report.output
    }
    :refused(:not_assigned) => not journal.has(:assigned(report.assignment))
  }
}

pub spec fn appended(journal: [Entry], entry: Entry?) -> [Entry] {
  if entry is some(added) { journal + [added] } else { journal }
}

// The count of a job's attempts is the number in its latest entry.
pub proof fn count_is_recorded(journal: [Entry], job: JobId) {
  require is_numbered(journal)
  claim attempts_at(journal, job) == 0 or any entry in journal {
    entry.assignment().job == job and entry.assignment().attempt == attempts_at(journal, job)
  }
}

pub proof fn last_entry_has_the_count(journal: [Entry], job: JobId, last: Entry?) {
  require is_numbered(journal), is_last_entry(journal, job, last)
  claim attempts_at(journal, job) == (last?.assignment().attempt else 0)

  count_is_recorded(journal, job)
  if last is some(found) and journal.find(found) is some(at) {
    prove attempts_at(journal[..at + 1], job) == found.assignment().attempt
  }
}

// More entries can end an attempt, but can't bring one back.
pub proof fn current_attempts_only_end(before: [Entry], after: [Entry], size: Int) {
  require size <= before.size <= after.size, after[..before.size] == before
  claim current_attempts(after, size)
    == current_attempts(before, size).filter(assignment => is_current(after, assignment))

  if size > 0 { current_attempts_only_end(before, after, size - 1) }
}

pub proof fn latest_current_comes_last(journal: [Entry], worker: WorkerId, size: Int) {
  claim latest_current(journal, worker, size)
    == current_attempts(journal, size).filter(assignment => assignment.worker == worker).last()

  if size > 0 { latest_current_comes_last(journal, worker, size - 1) }
}

// A current attempt is its worker's latest, unless that worker has been given another since.
pub proof fn is_latest_or_followed(journal: [Entry], at: Int, size: Int) {
  require 0 <= at < size <= journal.size
  claim if journal[at] is :assigned(assignment) and is_current(journal, assignment) {
    latest_current(journal, assignment.worker, size) == assignment or any later in at + 1..size {
      journal[later] is :assigned(next) and next.worker == assignment.worker
    }
  }

  if at < size - 1 { is_latest_or_followed(journal, at, size - 1) }
}
