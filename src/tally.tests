import ./cluster { Packet, Setup }
import ./narration { total_lines }
import ./policy { Policy }
import ./protocol { Assignment }
import ./samples { Few, first, next_job, receipt_for, report_of }
import ./simulation { Faults, simulate }
import ./trial { Trial }

test "the totals count cancelled jobs as ended, and put their refusals last" {
  published = report_of(first, 7)
  cancelled = report_of(next_job, 7)
  var tally = Tally.new()
  tally.count([:saved(:published(receipt_for(published, 1)))])
  tally.count([:saved(:cancelled(next_job))])
  for refusal in [Refusal.cancelled, :cancelled, :not_assigned] {
    answer = Packet { number: 1, message: :reply(:answer(cancelled, :refused(refusal))) }
    tally.count([:sent(answer)])
  }

  lines = total_lines(tally.totals, Policy { jobs: 2, timeout: 1s, max_attempts: 1 }, runs: 1)
  expect lines.has("jobs      1 published, 0 given up, 1 cancelled, 0 unfinished")
  expect lines.has("refusals  1 not assigned, 2 cancelled")
}

test "the totals count the different attempts that timed out or overran, run by run" (
  seed: u32,
  faults: Faults,
  workers: Few,
  max_attempts: Few,
) {
  policy = Policy { jobs: 5, timeout: 300ms, max_attempts, max_time: each(none, 600ms) }
  var sum = Totals.new(), timeouts = 0, overruns = 0
  for run in 0..2 {
    var timed_out = Set<Assignment>(), overran = Set<Assignment>()
    start = Trial.new(Setup { workers, policy })
    trial = simulate(start, Faults { ..faults, until: 30s }, Int(seed) + run, (_, events, _) => {
      for event in events {
        :timed_out(TimedOut { assignment, overran: has_overrun }) = event else continue
        timed_out.add(assignment)
        if has_overrun { overran.add(assignment) }
      }
    })

    expect trial.totals().timeouts == timed_out.size and trial.totals().overruns == overran.size
    sum.add(trial.totals())
    timeouts += timed_out.size
    overruns += overran.size
  }

  expect sum.timeouts == timeouts and sum.overruns == overruns
}

// Each total is a different multiple of `times`, so that none can stand in for another.
fn multiples(times: Int) -> Totals {
  Totals {
    published: times,
    given_up: 2 * times,
    cancelled: 3 * times,
    attempts: 6 * times,
    timeouts: 5 * times,
    overruns: 4 * times,
    heartbeats: 7 * times,
    renewals: 8 * times,
    stopped: 9 * times,
    repeated_receipts: 10 * times,
    refusals: Map.of(Refusal.all, refusal => (refusal, (11 + Int(refusal)) * times)),
    sent: 16 * times,
    lost: 17 * times,
    repeated: 18 * times,
    coordinator_crashes: 19 * times,
    worker_crashes: 20 * times,
  }
}

test "adding runs adds each of their totals" {
  var sum = Totals.new()
  for times in [1, 2] { sum.add(multiples(times)) }
  expect sum == multiples(3)
}
