import time
import ./cluster { Packet, Setup }
import ./policy { Policy }
import ./protocol { Refusal }
import ./samples { Few, first, overrun_of, timeout_of }
import ./tally { Totals }
import ./trial { after_steps, audited_by }

const setup = Setup { workers: 3, policy: Policy { jobs: 10, timeout: 1s, max_attempts: 5 } }
const calm = Faults { loss: 0, repeats: 0, delays: 0, stalls: 0, crashes: 0, until: 1m }
const rough = Faults { loss: 20, repeats: 30, delays: 30, stalls: 20, crashes: 5, until: 1m }

fn with_max_time(max_time: Duration) -> Setup {
  Setup { ..setup, policy: Policy { ..setup.policy, max_time } }
}

fn play(with_setup: Setup, faults: Faults, seed: Int) -> Trial {
  simulate(Trial.new(with_setup), faults, seed, (_, _, _) => {})
}

// Whole runs.

test "without faults, every job is published on its first attempt" (seed: Int) {
  trial = play(setup, calm, seed)
  expect trial.violation is none
  expect trial.totals()
    is Totals { published: 10, attempts: 10, timeouts: 0, lost: 0, repeated: 0, .. }
}

test "whatever the faults, the rules hold and every job ends" (
  seed: Int,
  faults: Faults,
  seconds: Few,
  jobs: Few,
  workers: Few,
  max_attempts: Few,
  timeout: Few,
) {
  // The timeouts run from 20ms, which is less than any conversion, to 2.5s.
  span = 20ms * timeout.pow(3)
  max_time: Duration? = each(none, span, span * 3, 24h)
  policy = Policy { jobs, timeout: span, max_attempts, max_time }
  trial = play(Setup { workers, policy }, Faults { ..faults, until: 3s * seconds }, seed)
  expect trial.violation is none
  expect trial.cluster.machine.disk.count(entry => entry is not :assigned(_)) == jobs

  // The run didn't stop while a late report could still have tested the coordinator.
  expect trial.cluster.in_flight.values().all(message => message is :request(:ready(_)))
  for id in 1..=workers {
    if trial.cluster.worker(WorkerId(id)) is some(worker) {
      expect worker.converting is none and worker.unanswered == []
    }
  }
}

test "the work is done after a time when everything fails" {
  faults = each(Faults { ..calm, loss: 100 }, Faults { ..calm, crashes: 100 })
  trial = play(setup, faults, 1)
  expect trial.violation is none and trial.totals().published == 10 and trial.cluster.now > 1m
}

test "a job whose workers always stall is given up" {
  policy = Policy { jobs: 1, timeout: 100ms, max_attempts: 2 }
  trial = play(Setup { workers: 3, policy }, Faults { ..calm, stalls: 100 }, 1)
  expect trial.violation is none
  expect trial.totals() is Totals { published: 0, given_up: 1, attempts: 2, .. }
  expect trial.totals().refusals == Map.of_pairs([(Refusal.superseded, 1), (Refusal.given_up, 1)])
}

test "random runs reach the cases that the rules are about" {
  var totals = Totals.new(), steps = List<Step>()
  short_of_attempts = Setup { ..setup, policy: Policy { ..setup.policy, max_attempts: 2 } }
  for seed in 0..200 {
    trial = simulate(Trial.new(short_of_attempts), rough, seed, (step, _, _) => {
      if step is :crash(_) | :crash_at(_) { steps.push_unique(step) }
    })

    expect trial.violation is none
    totals.add(trial.totals())
  }

  expect totals.repeated_receipts > 0 and totals.given_up > 0
  expect totals.refusals.keys().sorted_by(refusal => Int(refusal))
    == [:superseded, :given_up, :different_output]
  expect steps.size == 6  // Each of the four nodes, and either side of a write.
}

// When faults start and stop.

type Millis = Int where 0 <= it <= 5000

test "once the faults stop, nothing new goes wrong" (
  seed: Int,
  faults: Faults,
  length: Millis,
  timeout: Few,
) {
  until = 1ms * length
  policy = Policy { ..setup.policy, timeout: 500ms * timeout, max_time: each(none, 3s) }
  trial = Trial.new(Setup { ..setup, policy })
  var sent_at = Map<Int, Duration>(), began_at = Map<WorkerId, Duration>()
  _ = simulate(trial, Faults { ..faults, until }, seed, (step, events, now) => {
    if step is :finish(id, _) { expect began_at[id] < until or now - began_at[id] <= 400ms }
    for event in events {
      match event {
        :sent(packet) => sent_at[packet.number] = now
        :began(assignment) => began_at[assignment.worker] = now
        :crashed(_) => expect now < until
        :restarted(_) => expect now < until + 2s
        :lost(packet) | :repeated(packet) => expect sent_at[packet.number] < until
        :delivered(packet) | :missed(packet) =>
          expect sent_at[packet.number] < until or now - sent_at[packet.number] <= 10ms
        :saved(:cancelled(_)) | :not_cancelled(_) => panic("a random run cancels nothing")
        :stopped(_) | :renewed(_) | :timed_out(_) | :saved(_) => {}
      }
    }
  })
}

test "a crash that's waiting for a write doesn't come after the faults have stopped" {
  // Every request is lost until the faults stop, so the first write comes after that.
  policy = Policy { jobs: 1, timeout: 5m, max_attempts: 2 }
  faults = Faults { ..calm, loss: 100, crashes: 10 }
  var cut_short = 0
  for seed in 1..=10 {
    var is_waiting = false
    trial = simulate(Trial.new(Setup { workers: 1, policy }), faults, seed, (step, events, now) => {
      if step is :crash_at(_) { is_waiting = true }
      if events.has(:crashed(:coordinator)) {
        expect now < 1m
        if is_waiting and now >= 1m - tick_interval { cut_short += 1 }
        is_waiting = false
      }
    })

    expect trial.totals() is Totals { published: 1, attempts: 1, .. }
  }

  expect cut_short > 0  // Some runs did have a crash waiting at the last tick.
}

test "a worker that restarts and converts its file again takes a whole conversion's time" {
  patient = Setup { ..setup, policy: Policy { ..setup.policy, timeout: 10s } }
  faults = Faults { ..calm, stalls: 100, crashes: 10 }
  var converted_again = 0
  for seed in 1..=10 {
    var began_at = Map<WorkerId, Duration>(), begun = Set<Assignment>()
    trial = simulate(Trial.new(patient), faults, seed, (step, events, now) => {
      if step is :finish(id, _) and began_at[id] < faults.until {
        expect 1s <= now - began_at[id] <= 5s
      }

      for event in events {
        :began(assignment) = event else continue
        began_at[assignment.worker] = now
        if begun.has(assignment) { converted_again += 1 }
        begun.add(assignment)
      }
    })

    expect trial.violation is none
  }

  expect converted_again > 0
}

// Runs that fail.

test "a run stops at the step that breaks a rule" {
  var last_events = List<Event>()
  one_attempt = audited_by(Policy { ..setup.policy, max_attempts: 1 }, setup)
  trial = simulate(one_attempt, Faults { ..calm, stalls: 100 }, 1, (_, events, _) => {
    last_events = events
  })

  expect trial.violation == :wrong_attempt_count
  expect last_events is [_, :saved(:assigned(Assignment { attempt: 2, .. })), _]
  expect trial.cluster.machine.disk.count(entry => entry.assignment().attempt > 1) == 1
}

test "a run is stuck when nothing is saved for long after the faults" {
  var planner = Planner { faults: calm, rng: random.new(1), now: 91s }
  expect not planner.is_stuck(1s)
  planner.now = 92s
  expect planner.is_stuck(1s)
  planner.last_save = 61s
  expect not planner.is_stuck(1s)
}

test "only a save puts off being stuck" {
  var planner = Planner { faults: calm, rng: random.new(1), now: 92s }
  packet = Packet { number: 1, message: :reply(:assign(first)) }
  busywork: List<Event> = [
    :sent(packet),
    :delivered(packet),
    :began(first),
    :stopped(first),
    :renewed(first),
    :timed_out(timeout_of(first)),
    :timed_out(overrun_of(first)),
    :restarted(:coordinator),
  ]
  for event in busywork { planner.follow_up(event) }
  expect planner.is_stuck(1s)
  planner.follow_up(:saved(:assigned(first)))
  expect not planner.is_stuck(1s)
}

test "a run whose work never ends is reported as stuck" {
  // The planner only restarts a node that it saw crash.
  without_coordinator = after_steps(Trial.new(setup), [:crash(:coordinator)])
  trial = simulate(without_coordinator, calm, 1, (_, _, _) => {})
  expect trial.violation == :stuck
  expect 91s < trial.cluster.now <= 91s + tick_interval
}

// Heartbeats.

test "with heartbeats, conversions that stall are published on their first attempts" (seed: Int) {
  trial = play(with_max_time(6s), Faults { ..calm, stalls: 100, until: 1h }, seed)
  expect trial.violation is none
  expect trial.totals() is Totals { published: 10, attempts: 10, timeouts: 0, stopped: 0, .. }
}

test "a long max-time doesn't keep a dead worker's job waiting" (seed: Int) {
  dead = Node.worker(WorkerId(1))
  trial = after_steps(Trial.new(with_max_time(24h)), [
    :tick(dead),
    :deliver(1),
    :deliver(2),
    :tick(dead),
    :deliver(3),
    :crash(dead),
  ])

  // The planner only restarts a node that it saw crash.
  var timed_out_at: Duration? = none
  ended = simulate(trial, calm, seed, (_, events, now) => {
    if events.has(:timed_out(timeout_of(first))) { timed_out_at = now }
  })

  expect timed_out_at is some(at) and 1s <= at < 1s + tick_interval
  expect ended.violation is none and ended.totals().published == 10
}

test "no attempt is held past the first tick after its max-time, and no stopped one publishes" {
  var totals = Totals.new()
  for seed in 1..=50 {
    var held_since = Map<Assignment, Duration>(), told_to_stop = Set<Assignment>()
    trial = simulate(Trial.new(with_max_time(2s)), rough, seed, (step, events, now) => {
      for event in events {
        match event {
          :saved(:assigned(assignment)) => held_since[assignment] = now
          :renewed(assignment) => _ = held_since.get_or_insert(assignment, now)
          :timed_out(timed_out) => _ = held_since.swap_remove(timed_out.assignment)
          :crashed(:coordinator) => held_since.clear()
          :sent(Packet { message: :reply(:stop(assignment)), .. }) => told_to_stop.add(assignment)
          :saved(:published(receipt)) => {
            expect not told_to_stop.has(receipt.report.assignment)
            _ = held_since.swap_remove(receipt.report.assignment)
          }
          else => {}
        }
      }

      if step is :tick(:coordinator) { expect held_since.all((_, since) => now - since < 2s) }
    })

    expect trial.violation is none
    totals.add(trial.totals())
  }

  expect totals.renewals > 0 and totals.overruns > 0 and totals.stopped > 0
}

// README.md's advice on timeouts.

const readme: Str = embed "../README.md"

// The shortest timeout that README.md calls enough with heartbeats.
fn advised_timeout() -> Duration {
  (before, some(_)) = readme.cut_text(" if nothing is lost") else panic("the advice was reworded")
  time.parse_duration(before.words().last() else "") else panic("the advice gives no time")
}

// An assignment arrives just after its worker's tick, and the next tick's heartbeat is slow too.
const longest_silence = tick_interval + Duration.from_ms(2 * Span.delivery.longest)

// A timeout runs out as soon as all of it has passed, so an equal one isn't enough.
test "README.md's shortest timeout outlasts a healthy worker's longest silence" {
  expect advised_timeout() > longest_silence
}

test "README.md's shortest timeout is enough when a tick and a first heartbeat tie" {
  policy = Policy { jobs: 2000, timeout: advised_timeout(), max_attempts: 1, max_time: 6s }
  trial = play(Setup { workers: 1, policy }, Faults { ..calm, until: 0s }, 2207)
  expect trial.violation is none
  expect trial.totals() is Totals { published: 2000, attempts: 2000, timeouts: 0, stopped: 0, .. }
  expect trial.totals()
    is Totals { heartbeats: 2299, renewals: 2282, repeated_receipts: 118, sent: 10758, .. }
}

// This times every silence, since a tick seldom comes at just the moment to catch a long one.
test "a healthy worker is never silent for longer, or timed out by README.md's shortest timeout" (
  seed: Int,
  workers: Few,
  stalls: Percent,
) {
  policy = Policy { jobs: 100, timeout: advised_timeout(), max_attempts: 1, max_time: 6s }
  faults = Faults { ..calm, stalls, until: 10s }
  var heard_at = Map<Assignment, Duration>()
  trial = simulate(Trial.new(Setup { workers, policy }), faults, seed, (_, events, now) => {
    expect heard_at.all((_, at) => now - at <= longest_silence)
    for event in events {
      match event {
        :saved(:assigned(assignment)) | :renewed(assignment) => heard_at[assignment] = now
        :saved(:published(receipt)) => _ = heard_at.swap_remove(receipt.report.assignment)
        else => {}
      }
    }
  })

  expect trial.totals() is Totals { published: 100, timeouts: 0, .. }
}
