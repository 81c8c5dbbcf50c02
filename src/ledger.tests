import ./checkpoint { checkpoint_of }
import ./samples { attempt, first, receipt_for, report_of, retry }

fn recovered(journal: [Entry]) -> Ledger { Ledger.recover(checkpoint_of(journal)) }
fn reassigned() -> Ledger { recovered([:assigned(first), :assigned(retry)]) }

// Attempts and reports.

test "each job counts its own attempts from 1" {
  var ledger = recovered([])
  expect ledger.assign(JobId(1), WorkerId(1)) == first
  expect ledger.assign(JobId(1), WorkerId(2)) == retry
  expect ledger.assign(JobId(2), WorkerId(2)) == attempt(job: 2, number: 1, worker: 2)
}

test "a superseded worker is refused, before and after the winner reports" {
  var ledger = reassigned()
  expect ledger.rule_on(report_of(first, 7)) == Ruling { answer: :refused(:superseded) }
  expect ledger.rule_on(report_of(retry, 7)).answer is :accepted(_)
  expect ledger.rule_on(report_of(first, 7)) == Ruling { answer: :refused(:superseded) }
}

test "a report for an attempt that its worker was never given is refused" {
  var ledger = reassigned()
  forged = each(attempt(1, 2, worker: 1), attempt(1, 3, worker: 2), attempt(2, 1, worker: 1))
  expect ledger.rule_on(report_of(forged, 7)) == Ruling { answer: :refused(:not_assigned) }
}

test "a recovered ledger carries on its attempts and its receipts" {
  receipt = receipt_for(report_of(first, 7), 1)
  var ledger = recovered([:assigned(first), :published(receipt), :assigned(attempt(2, 1, 1))])
  expect ledger.rule_on(receipt.report) == Ruling { answer: :accepted(receipt) }
  expect ledger.assign(JobId(2), WorkerId(2)) == attempt(2, 2, 2)
  next = report_of(attempt(2, 2, 2), 9)
  expect ledger.rule_on(next).answer == :accepted(receipt_for(next, 2))
}

// Jobs that have ended.

test "the winner gets its original receipt back, and the job stays published" {
  var ledger = reassigned()
  report = report_of(retry, 7)
  receipt = receipt_for(report, 1)
  expect ledger.rule_on(report) == Ruling { answer: :accepted(receipt), entry: :published(receipt) }
  expect ledger.rule_on(report_of(retry, 8)) == Ruling { answer: :refused(:different_output) }
  expect ledger.assign(JobId(1), WorkerId(3)) is none
  expect ledger.give_up(retry) is none
  expect ledger.rule_on(report) == Ruling { answer: :accepted(receipt) }
}

test "a job that's given up stays that way" {
  var ledger = reassigned()
  expect ledger.give_up(first) is none
  expect ledger.give_up(retry) == :given_up(retry)
  expect ledger.rule_on(report_of(retry, 7)) == Ruling { answer: :refused(:given_up) }
  expect ledger.rule_on(report_of(first, 7)) == Ruling { answer: :refused(:superseded) }
  expect ledger.assign(JobId(1), WorkerId(3)) is none
}

test "a job that's cancelled stays that way" {
  var ledger = reassigned()
  expect ledger.cancel(JobId(1)) == :cancelled(retry)
  expect ledger.rule_on(report_of(retry, 7)) == Ruling { answer: :refused(:cancelled) }
  expect ledger.assign(JobId(1), WorkerId(3)) is none
  expect ledger.give_up(retry) is none
}

test "a superseded report gets the same answer once its job is cancelled" {
  var ledger = reassigned()
  expect ledger.rule_on(report_of(first, 7)) == Ruling { answer: :refused(:superseded) }
  _ = ledger.cancel(JobId(1))
  expect ledger.rule_on(report_of(first, 7)) == Ruling { answer: :refused(:superseded) }
}

test "a job that has ended or hasn't started can't be cancelled" {
  receipt = receipt_for(report_of(first, 7), 1)
  ending = each(Entry.published(receipt), Entry.given_up(first), Entry.cancelled(first))
  var ledger = recovered([:assigned(first), ending])
  expect ledger.cancel(JobId(1)) is none
  expect ledger.cancel(JobId(2)) is none
  expect ledger.assign(JobId(2), WorkerId(1)) == attempt(2, 1, 1)
}
