// What the journal held at the coordinator's last restart, so that the next only has to read what
// was saved since. It's built from the disk alone, so it never holds a write that was lost.
import ./journal {
  Entry, covers_receipts, current_attempts, current_attempts_only_end, is_current, is_highest_job,
  is_last_entry, is_numbered, is_sound,
}
import ./protocol { Assignment, JobId }

pub type Checkpoint {
  pub readonly latest: Map<JobId, Entry> = Map(),
  pub readonly last_receipt: Int = 0,
  pub readonly started_jobs: Int = 0,
  pub readonly current: List<Assignment> = [],  // The attempts that are current, oldest first.
  entries_read: Size = 0,
  pub readonly history: ProofOnly<List<Entry>> = proof_only([]),  // The entries that were read.
}
  claim @entries_read == @history.size and is_sound(@history) and is_numbered(@history)
  claim every job: JobId { is_last_entry(@history, job, @latest.get(job)) }
  claim covers_receipts(@history, @last_receipt) and is_highest_job(@history, @started_jobs)
  claim @current == current_attempts(@history, @history.size)

pub fn Checkpoint.new() -> Checkpoint {
  claim result.history == []

  Checkpoint {}
}

// Reads the entries that the journal has gained.
pub fn Checkpoint.catch_up(edit self, journal: [Entry]) {
  proved require is_sound(journal), is_numbered(journal)
  proved require @history.size <= journal.size, journal[..@history.size] == @history
  claim @history == journal

  for at in @entries_read..journal.size {
    invariant every job: JobId { is_last_entry(journal[..at], job, @latest.get(job)) }
    invariant covers_receipts(journal[..at], @last_receipt)
    invariant is_highest_job(journal[..at], @started_jobs)

    entry = journal[at]
    @latest[entry.assignment().job] = entry
    @started_jobs = max(@started_jobs, Int(entry.assignment().job))
    if entry is :published(receipt) { @last_receipt = max(@last_receipt, receipt.number) }
  }

  prove every assignment: Assignment {
    (@latest.get(assignment.job) == :assigned(assignment)) == is_current(journal, assignment)
  }

  proof current_attempts_only_end(@history, journal, @entries_read)
  @current.retain(assignment => @latest.get(assignment.job) == :assigned(assignment))
  for at in @entries_read..journal.size {
    invariant @current == current_attempts(journal, at)

    :assigned(assignment) = journal[at] else continue
    if @latest.get(assignment.job) == :assigned(assignment) { @current.push(assignment) }
  }

  @entries_read = journal.size
  @history = proof_only(journal)
}
