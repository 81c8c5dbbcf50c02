// What the coordinator saves, and which sequences of entries the spec allows. The journal is all
// that survives a coordinator crash.
import ./protocol { Answer, Assignment, JobId, Receipt, Report, WorkerId }

pub type Entry =
  | assigned(Assignment)
  | published(Receipt)
  | given_up(Assignment)
  | cancelled(Assignment)

pub fn Entry.assignment(self) -> Assignment {
  match self {
    :assigned(assignment) | :given_up(assignment) | :cancelled(assignment) => assignment
    :published(receipt) => receipt.report.assignment
  }
}

// A job's attempts rise, only the latest can end the job, and nothing happens to it after that.
pub spec fn may_follow(earlier: Entry, later: Entry) -> Bool {
  before = earlier.assignment()
  after = later.assignment()
  if before.job != after.job {
    return if earlier is :published(first) and later is :published(second) {
      first.number < second.number
    }
  }

  earlier is :assigned(_)
    and (before.attempt < after.attempt or (before == after and later is not :assigned(_)))
}

pub spec fn is_sound(journal: [Entry]) -> Bool {
  (every later in 0..journal.size {
    every earlier in 0..later { may_follow(journal[earlier], journal[later]) }
  }) and every entry in journal { journal.has(:assigned(entry.assignment())) }
}

// How many times the job has been assigned.
pub spec fn attempts_at(journal: [Entry], job: JobId) -> Int {
  journal.count(entry => entry is :assigned(assignment) and assignment.job == job)
}

// Each job's attempts are numbered 1, 2, 3 and so on, with none left out.
pub spec fn is_numbered(journal: [Entry]) -> Bool {
  every at, entry in journal {
    entry.assignment().attempt == attempts_at(journal[..at + 1], entry.assignment().job)
  }
}

pub spec fn is_superseded(journal: [Entry], assignment: Assignment) -> Bool {
  any entry in journal {
    entry.assignment().job == assignment.job and entry.assignment().attempt > assignment.attempt
  }
}

// Whether this attempt is superseded, or its job has ended.
pub spec fn is_obsolete(journal: [Entry], assignment: Assignment) -> Bool {
  is_superseded(journal, assignment) or any entry in journal {
    entry.assignment().job == assignment.job and entry is not :assigned(_)
  }
}

// Whether this attempt is the latest at a job that hasn't ended.
pub spec fn is_current(journal: [Entry], assignment: Assignment) -> Bool {
  journal.has(:assigned(assignment))
    and not is_superseded(journal, assignment)
    and every entry in journal {
      if entry.assignment().job == assignment.job { entry is :assigned(_) }
    }
}

// Whether the job has started, and hasn't ended.
pub spec fn is_under_way(journal: [Entry], job: JobId) -> Bool {
  (any entry in journal { entry.assignment().job == job }) and every entry in journal {
    if entry.assignment().job == job { entry is :assigned(_) }
  }
}

// The worker's latest attempt that's still current, among the journal's first `size` entries.
pub spec fn latest_current(journal: [Entry], worker: WorkerId, size: Int) -> Assignment? {
  if size <= 0 { return none }
  if journal.get(size - 1) is some(:assigned(assignment))
      and assignment.worker == worker
      and is_current(journal, assignment) {
    return assignment
  }

  latest_current(journal, worker, size - 1)
}

// Whether the journal shows that this is the right answer to the report.
pub spec fn justifies(journal: [Entry], report: Report, answer: Answer) -> Bool {
  match answer {
    :accepted(receipt) => receipt.report == report and journal.has(:published(receipt))
    :refused(:superseded) => is_superseded(journal, report.assignment)
    :refused(:given_up) => journal.has(:given_up(report.assignment))
    :refused(:cancelled) => journal.has(:cancelled(report.assignment))
    :refused(:different_output) => any entry in journal {
      entry is :published(receipt)
        and receipt.report.assignment == report.assignment
        and receipt.report.output != report.output
    }
    :refused(:not_assigned) => not journal.has(:assigned(report.assignment))
  }
}

pub spec fn appended(journal: [Entry], entry: Entry?) -> [Entry] {
  if entry is some(added) { journal + [added] } else { journal }
}

// The count of a job's attempts is the number in its latest entry.
pub proof fn count_is_recorded(journal: [Entry], job: JobId) {
  require is_numbered(journal)
  claim attempts_at(journal, job) == 0 or any entry in journal {
    entry.assignment().job == job and entry.assignment().attempt == attempts_at(journal, job)
  }
}
