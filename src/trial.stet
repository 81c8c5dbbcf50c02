// One run of a cluster, with every step audited and counted.
import ./audit { Audit, Violation }
import ./cluster { Cluster, Event, Setup, Step }
import ./coordinator { TimedOut }
import ./journal { Entry }
import ./protocol { JobId, Refusal }

// The worst that an attempt has been counted as.
type Standing = on_time | timed_out | overran

pub type Tally {
  pub published: Int = 0,
  pub given_up: Int = 0,
  pub cancelled: Int = 0,
  pub readonly attempts: Int = 0,
  pub readonly timeouts: Int = 0,  // Attempts that timed out, however often.
  pub heartbeats: Int = 0,
  pub renewals: Int = 0,
  pub readonly overruns: Int = 0,  // Those of them that ever overran.
  pub stopped: Int = 0,            // Conversions that were dropped, and not stops that were sent.
  pub repeated_receipts: Int = 0,
  pub refusals: Map<Refusal, Int> = Map(),
  pub sent: Int = 0,
  pub lost: Int = 0,  // This includes the messages that reached a node while it was down.
  pub repeated: Int = 0,
  pub coordinator_crashes: Int = 0,
  pub worker_crashes: Int = 0,
  standings: Map<JobId, Standing> = Map(),  // Of each job's current attempt.
}
  claim @overruns <= @timeouts <= @attempts

  // There's room in each total for the attempts that it may yet count.
  claim @timeouts + @standings.values().count(each => each is :on_time) <= @attempts
  claim @overruns + @standings.values().count(each => each is :timed_out) <= @timeouts

pub fn Tally.new() -> Tally { Tally {} }

// Counts the events of one step.
pub fn Tally.count(edit self, events: [Event]) {
  publishes = events.any(event => event is :saved(:published(_)))
  for event in events {
    match event {
      :saved(entry) => @count_entry(entry)
      :timed_out(timed_out) => @count_timeout(timed_out)
      :renewed(_) => @renewals += 1
      :stopped(_) => @stopped += 1
      :sent(packet) => {
        @sent += 1
        if packet.message is :request(:heartbeat(_)) { @heartbeats += 1 }
        :reply(:answer(_, answer)) = packet.message else continue
        match answer {
          :accepted(_) => if not publishes { @repeated_receipts += 1 }
          :refused(refusal) => @refusals.increment(refusal)
        }
      }
      :lost(_) | :missed(_) => @lost += 1
      :repeated(_) => @repeated += 1
      :crashed(:coordinator) => @coordinator_crashes += 1
      :crashed(:worker(_)) => @worker_crashes += 1
      :delivered(_) | :began(_) | :not_cancelled(_) | :restarted(_) => {}
    }
  }
}

fn Tally.count_entry(edit self, entry: Entry) {
  match entry {
    :assigned(_) => @attempts += 1
    :published(_) => @published += 1
    :given_up(_) => @given_up += 1
    :cancelled(_) => @cancelled += 1
  }

  job = entry.assignment().job
  if entry is :assigned(_) { @standings[job] = :on_time } else { _ = @standings.swap_remove(job) }
}

// A restart gives an attempt a new timeout, so it may time out again. It only counts once.
fn Tally.count_timeout(edit self, timed_out: TimedOut) {
  job = timed_out.assignment.job

  // A job that isn't under way has no attempt to count, and the audit reports its timeout.
  standing = @standings.get(job) else return
  if standing is :overran { return }
  if standing is :on_time { @timeouts += 1 }
  if timed_out.overran { @overruns += 1 }
  @standings[job] = if timed_out.overran { :overran } else { :timed_out }
}

pub type Trial {
  pub readonly setup: Setup,
  pub readonly cluster: Cluster,
  audit: Audit,
  pub readonly tally: Tally = Tally {},
  pub readonly violation: Violation? = none,  // The first rule that was broken.
}
  // A rule that was broken stays broken.
  claim every method { old @violation is none or @violation == old @violation }

pub fn Trial.new(setup: Setup) -> Trial {
  Trial { setup, cluster: Cluster.new(setup), audit: Audit.new(setup.policy) }
}

pub fn Trial.apply(edit self, step: Step) -> List<Event> {
  // The audit sees all that the step did, and whatever it finds is kept.
  claim if succeeds { last Cluster.apply returned events and events == result }
  claim if succeeds { Audit.observe(events: result, now: @cluster.now) called }
  claim (@violation is none) == (old @violation is none and Audit.observe never failed)

  events = @cluster.apply(step)
  @tally.count(events)
  @audit.observe(events, @cluster.now) catch violation { @note_violation(violation) }
  events
}

pub fn Trial.note_violation(edit self, violation: Violation) {
  @violation = @violation else violation
}
