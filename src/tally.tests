import server/scenarios { CommandResult, run_command }
import ./cluster { Packet, Setup }
import ./main { with_tool }
import ./narration { total_lines }
import ./policy { Policy }
import ./protocol { Assignment }
import ./samples { Few, first, next_job, receipt_for, report_of }
import ./simulation { Faults, simulate }
import ./trial { Trial }

// Counting one run.

test "refusals, missed messages and crashes are shown and counted" with scenarios {
  script = """
    setup jobs 2 workers 1 timeout 1s attempts 1
    tick w1
    deliver m1
    repeat m2
    finish w1 7
    deliver m3

    # w1 restarts, and converts a late copy of its assignment.
    crash w1
    deliver m4
    restart w1
    deliver m2
    finish w1 8
    deliver m5
    deliver m6

    # It then reports job 2 after that's been given up.
    deliver m7
    deliver m8
    wait 1s
    tick coordinator
    finish w1 9
    deliver m9
    """
  outcome = """
    job 1: published 7 from w1, attempt 1, receipt 1
    job 2: given up after attempt 1
    jobs      1 published, 1 given up, 0 unfinished
    attempts  2 assigned, 1 timed out
    receipts  0 for repeated reports
    refusals  1 given up, 1 different output
    messages  10 sent, 1 lost, 1 repeated
    crashes   0 of the coordinator, 1 of workers
    every rule held for 1s
    """
  with_tool(() => {
    shown = run_command("replay -", input: script).stdout
    expect shown.contains("w1           is down, and misses m4\n")
    expect shown.ends_with("w1, job 2 attempt 1 is refused (given up)\n{outcome}\n")
  })
}

test "the totals count cancelled jobs as ended, and put their refusals last" {
  published = report_of(first, 7)
  cancelled = report_of(next_job, 7)
  var tally = Tally.new()
  tally.count([:saved(:published(receipt_for(published, 1)))])
  tally.count([:saved(:cancelled(next_job))])
  for refusal in [Refusal.cancelled, :cancelled, :not_assigned] {
    answer = Packet { number: 1, message: :reply(:answer(cancelled, :refused(refusal))) }
    tally.count([:sent(answer)])
  }

  lines = total_lines(tally.totals, Policy { jobs: 2, timeout: 1s, max_attempts: 1 }, runs: 1)
  expect lines.has("jobs      1 published, 0 given up, 1 cancelled, 0 unfinished")
  expect lines.has("refusals  1 not assigned, 2 cancelled")
}

test "a run with many restarts counts each attempt that timed out once" with scenarios {
  shown = """
    job 1: published 6031 from w1, attempt 4, receipt 2
    job 2: published 3902 from w1, attempt 1, receipt 1
    job 3: published 2638 from w3, attempt 4, receipt 3
    job 4: given up after attempt 5
    job 5: published 2436 from w3, attempt 2, receipt 4
    job 6: published 4454 from w2, attempt 1, receipt 5
    job 7: given up after attempt 5
    job 8: published 3791 from w2, attempt 1, receipt 6
    job 9: published 9030 from w2, attempt 4, receipt 7
    job 10: published 9732 from w1, attempt 3, receipt 8
    jobs      8 published, 2 given up, 0 unfinished
    attempts  30 assigned, 29 timed out
    receipts  3 for repeated reports
    refusals  2 superseded
    messages  264 sent, 121 lost, 25 repeated
    crashes   14 of the coordinator, 53 of workers
    every rule held for 52.94s
    """
  with_tool(() => {
    expect run_command("run --stalls 100 --crashes 10") == CommandResult { stdout: "{shown}\n" }
  })
}

test "the totals count the different attempts that timed out or overran, run by run" (
  seed: u32,
  faults: Faults,
  workers: Few,
  max_attempts: Few,
) {
  policy = Policy { jobs: 5, timeout: 300ms, max_attempts, max_time: each(none, 600ms) }
  var sum = Totals.new(), timeouts = 0, overruns = 0
  for run in 0..2 {
    var timed_out = Set<Assignment>(), overran = Set<Assignment>()
    start = Trial.new(Setup { workers, policy })
    trial = simulate(start, Faults { ..faults, until: 30s }, Int(seed) + run, (_, events, _) => {
      for event in events {
        :timed_out(TimedOut { assignment, overran: has_overrun }) = event else continue
        timed_out.add(assignment)
        if has_overrun { overran.add(assignment) }
      }
    })

    expect trial.totals().timeouts == timed_out.size and trial.totals().overruns == overran.size
    sum.add(trial.totals())
    timeouts += timed_out.size
    overruns += overran.size
  }

  expect sum.timeouts == timeouts and sum.overruns == overruns
}

// Adding up runs.

// Each total is a different multiple of `times`, so that none can stand in for another.
fn multiples(times: Int) -> Totals {
  Totals {
    published: times,
    given_up: 2 * times,
    cancelled: 3 * times,
    attempts: 6 * times,
    timeouts: 5 * times,
    overruns: 4 * times,
    heartbeats: 7 * times,
    renewals: 8 * times,
    stopped: 9 * times,
    repeated_receipts: 10 * times,
    refusals: Map.of(Refusal.all, refusal => (refusal, (11 + Int(refusal)) * times)),
    sent: 16 * times,
    lost: 17 * times,
    repeated: 18 * times,
    coordinator_crashes: 19 * times,
    worker_crashes: 20 * times,
  }
}

test "adding runs adds each of their totals" {
  var sum = Totals.new()
  for times in [1, 2] { sum.add(multiples(times)) }
  expect sum == multiples(3)
}

test "check adds up the attempts that timed out or overran in each run" with scenarios {
  shown = """
    jobs      324 published, 176 given up, 0 unfinished
    attempts  1608 assigned, 1530 timed out
    beats     13714 sent, 6992 renewed, 1289 overran, 328 stopped
    receipts  161 for repeated reports
    refusals  53 superseded, 7 given up
    messages  28067 sent, 10125 lost, 2503 repeated
    crashes   704 of the coordinator, 2521 of workers
    every rule held for seeds 1 to 50
    """
  with_tool(() => {
    expect run_command("check --runs 50 --stalls 100 --crashes 10 --max-time 1s")
      == CommandResult { stdout: "{shown}\n" }
  })
}

// The four numbers on the line for heartbeats.
fn beats(output: Str) -> List<Int> {
  line = output.lines().first_where(each => each.starts_with("beats "))
    else panic("there's no such line")
  line.words().filter_map(word => word.to_int())
}

test "check adds up its heartbeats" with scenarios {
  options = "--max-time 2s --stalls 50"
  with_tool(() => {
    one = beats(run_command("run --seed 1 {options}").stdout)
    other = beats(run_command("run --seed 2 {options}").stdout)
    expect one.size == 4 and (one + other).all(count => count > 0)
    expect beats(run_command("check --runs 2 {options}").stdout)
      == List.filled_by(4, at => one[at] + other[at])
    expect not run_command("check --runs 2").stdout.contains("beats")
  })
}
