// Values that several tests use, and short ways to write others.
import ./coordinator { TimedOut }
import ./protocol { Assignment, JobId, Output, Receipt, Report, WorkerId }

// A small count, for a test to draw.
pub type Few = Int where 1 <= it <= 5

pub fn attempt(job: Int, number: Int, worker: Int) -> Assignment {
  Assignment { job: JobId(job), attempt: number, worker: WorkerId(worker) }
}

pub fn report_of(assignment: Assignment, output: Int) -> Report {
  Report { assignment, output: Output(output) }
}

pub fn receipt_for(report: Report, number: Int) -> Receipt { Receipt { number, report } }

pub fn timeout_of(assignment: Assignment) -> TimedOut { TimedOut { assignment, overran: false } }
pub fn overrun_of(assignment: Assignment) -> TimedOut { TimedOut { assignment, overran: true } }
