// Chooses a run's steps at random: when each message arrives, how long each conversion takes, and
// what goes wrong. The same seed always gives the same steps.
import random
import ./audit { Audit }
import ./cluster { Delay, Event, Node, Step }
import ./protocol { Assignment, Output, WorkerId }
import ./trial { Trial }

pub type Percent = Int where 0 <= it <= 100, "must be from 0 to 100"

pub data Faults {
  loss: Percent,     // Of messages.
  repeats: Percent,  // Of messages.
  delays: Percent,   // Of messages.
  stalls: Percent,   // Of conversions.
  crashes: Percent,  // Of ticks.
  until: Delay,      // No fault starts after this, so that every run ends.
}

// How long things take, in milliseconds.
table Span   | shortest: Int | longest: Int {
  first_tick | 0             | 199
  delivery   | 1             | 10
  delay      | 100           | 2000
  conversion | 50            | 400
  stall      | 1000          | 5000
  downtime   | 100           | 2000
}

const tick_interval = 200ms

// Far longer than a stall, a few delays and a restart take together.
const patience = 30s

type Action = step(Step) | timer(Node) | finish(Assignment)

// `order` breaks ties, so that the run doesn't depend on how the heap does.
type Appointment { at: Duration, order: Int, action: Action }

fn is_earlier(a: Appointment, b: Appointment) -> Bool { (a.at, a.order) < (b.at, b.order) }

type Planner {
  faults: Faults,
  rng: random.Rng,
  agenda: Heap<Appointment> = Heap(),
  booked: Int = 0,
  latest_finish: Map<WorkerId, Int> = Map(),  // The `order` of each worker's last one booked.
  now: Duration = 0s,
  last_save: Duration = 0s,
}

// Runs a new trial until the work has ended or a rule is broken. `watch` sees each step, its events
// and its time.
pub fn simulate(
  take trial: Trial,
  faults: Faults,
  seed: Int,
  watch: fn(Step, [Event], Duration),
) -> Trial {
  // A run only passes if every job has ended, and the audit found nothing on the way.
  claim if result.violation is none { Audit.observe never failed }
  claim if result.violation is none {
    result.totals().published + result.totals().given_up == result.setup.policy.jobs
  }

  var planner = Planner { faults, rng: random.new(seed) }
  planner.book(:first_tick, :timer(:coordinator))
  for id in 1..=trial.setup.workers { planner.book(:first_tick, :timer(:worker(WorkerId(id)))) }

  while trial.violation is none {
    // Whatever the audit has found is still in the trial.
    invariant trial.violation is not none or Audit.observe never failed

    step = planner.next_step(trial) else continue
    events = trial.apply(step) catch e { panic("an impossible step was planned: {e.message}") }
    watch(step, events, trial.cluster.now)
    for event in events { planner.follow_up(event) }

    // Seeing whether the work has ended visits every worker, so it isn't done at every step.
    if step is :tick(:coordinator) and is_finished(trial) { break }
    if planner.is_stuck(trial.setup.policy.timeout) { trial.note_violation(:stuck) }
  }

  trial
}

// Whether every job has ended, and nothing is left that could test the coordinator's answers.
fn is_finished(trial: Trial) -> Bool {
  claim if result {
    trial.totals().published + trial.totals().given_up == trial.setup.policy.jobs
  }

  trial.totals().published + trial.totals().given_up == trial.setup.policy.jobs
    and trial.cluster.in_flight.all((_, message) => message is :request(:ready(_)))
    and every id in 1..=trial.setup.workers {
      trial.cluster.worker(WorkerId(id))?.is_idle() else true
    }
}

fn Planner.is_stuck(self, timeout: Duration) -> Bool {
  @now > max(@faults.until, @last_save) + timeout + patience
}

// Returns none if a crash has made the next appointment pointless.
fn Planner.next_step(edit self, trial: Trial) -> Step? {
  next = @agenda.peek() else panic("every node's timer is always booked")
  if next.at > @now {
    delay = next.at - @now
    @now = next.at
    return :wait(delay)
  }

  Appointment { action, order, .. } = next
  @agenda.pop(is_earlier)
  match action {
    :step(step) => step
    :timer(node) => {
      @book_at(@now + tick_interval, :timer(node))
      if not trial.cluster.is_up(node) { return none }
      step: Step = if @strikes(@faults.crashes) { @crash_of(node) } else { :tick(node) }

      // The next write may come after the faults stop, so at the last tick a crash stops waiting.
      is_crash_waiting =
        step is :crash_at(_) or (node is :coordinator and trial.cluster.crash_point is not none)
      if is_crash_waiting and @now + tick_interval >= @faults.until { :crash(node) } else { step }
    }
    :finish(assignment) => {
      if trial.cluster.worker(assignment.worker)?.converting != assignment { return none }

      // The worker may have restarted, and begun the same attempt again.
      if @latest_finish[assignment.worker] != order { return none }
      :finish(assignment.worker, Output(@rng.between(1000, 9999)))
    }
  }
}

// The coordinator's worst moments are on either side of a write, so most of its crashes come there.
fn Planner.crash_of(edit self, node: Node) -> Step {
  if node is not :coordinator { return :crash(node) }
  match @rng.below(3) {
    0 => :crash_at(:before_write)
    1 => :crash_at(:after_write)
    else => :crash(node)
  }
}

fn Planner.follow_up(edit self, event: Event) {
  match event {
    :sent(packet) => @book_message(packet.number, may_repeat: true)
    :repeated(packet) => @book_message(packet.number, may_repeat: false)
    :began(assignment) => {
      @book(if @strikes(@faults.stalls) { :stall } else { :conversion }, :finish(assignment))
      @latest_finish[assignment.worker] = @booked
    }
    :crashed(node) => @book(:downtime, :step(:restart(node)))
    :saved(_) => @last_save = @now
    :delivered(_) | :lost(_) | :missed(_) | :restarted(_) => {}
    :stopped(_) | :renewed(_) | :timed_out(_) | :not_cancelled(_) => {}
  }
}

fn Planner.book_message(edit self, number: Int, may_repeat: Bool) {
  step: Step = if @strikes(@faults.loss) {
    :lose(number)
  } else if may_repeat and @strikes(@faults.repeats) {
    :repeat(number)
  } else {
    :deliver(number)
  }

  @book(if @strikes(@faults.delays) { :delay } else { :delivery }, :step(step))
}

fn Planner.strikes(edit self, chance: Percent) -> Bool {
  @now < @faults.until and @rng.below(100) < chance
}

fn Planner.book(edit self, after: Span, action: Action) {
  @book_at(@now + Duration.from_ms(@rng.between(after.shortest, after.longest)), action)
}

fn Planner.book_at(edit self, at: Duration, action: Action) {
  @booked += 1
  @agenda.push(Appointment { at, order: @booked, action }, is_earlier)
}
