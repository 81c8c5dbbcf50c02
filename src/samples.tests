// Values that several tests use, and short ways to write others.
import ./coordinator { TimedOut }
import ./protocol { Assignment, JobId, Output, Receipt, Report, WorkerId }

// A small count, for a test to draw.
pub type Few = Int where 1 <= it <= 5

// Job 1 goes to worker 1, and is retried by worker 2. Worker 1's next job is job 2.
pub const first = attempt(job: 1, number: 1, worker: 1)
pub const retry = attempt(job: 1, number: 2, worker: 2)
pub const next_job = attempt(job: 2, number: 1, worker: 1)

pub const end_of_time = Duration.from_ms(Int.max_value())

pub fn attempt(job: Int, number: Int, worker: Int) -> Assignment {
  Assignment { job: JobId(job), attempt: number, worker: WorkerId(worker) }
}

pub fn report_of(assignment: Assignment, output: Int) -> Report {
  Report { assignment, output: Output(output) }
}

pub fn receipt_for(report: Report, number: Int) -> Receipt { Receipt { number, report } }

pub fn timeout_of(assignment: Assignment) -> TimedOut { TimedOut { assignment, overran: false } }
pub fn overrun_of(assignment: Assignment) -> TimedOut { TimedOut { assignment, overran: true } }
