// The messages that pass between the workers and the coordinator.

pub type JobId = distinct Int
pub type WorkerId = distinct Int

// A made-up number that stands for a converted file.
pub type Output = distinct Int

// One attempt at a job. Each job counts its own attempts, from 1.
pub data Assignment { job: JobId, attempt: Int, worker: WorkerId }

pub data Report { assignment: Assignment, output: Output }

// Says that a report is its job's official result. Receipts are numbered across all jobs, from 1.
pub data Receipt { number: Int, report: Report }

// A refusal holds nothing about the job's present state, so that it's the same when it's repeated.
pub type Refusal = superseded | given_up | different_output | not_assigned | cancelled

pub type Answer = accepted(Receipt) | refused(Refusal)

// What a worker sends to the coordinator.
pub type Request = ready(WorkerId) | report(Report) | heartbeat(Assignment)

// What the coordinator sends to a worker.
pub type Reply = assign(Assignment) | answer(Report, Answer) | stop(Assignment)

pub fn Reply.worker(self) -> WorkerId {
  match self {
    :assign(assignment) | :stop(assignment) => assignment.worker
    :answer(report, _) => report.assignment.worker
  }
}
