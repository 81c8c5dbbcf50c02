// One run of a cluster, with every step audited and counted.
import ./audit { Audit, Violation }
import ./cluster { Cluster, Event, Packet, Setup, Step }
import ./protocol { Refusal }

pub type Tally {
  pub published: Int = 0,
  pub given_up: Int = 0,
  pub cancelled: Int = 0,
  pub readonly attempts: Int = 0,
  pub readonly timeouts: Int = 0,
  pub heartbeats: Int = 0,
  pub renewals: Int = 0,
  pub readonly overruns: Int = 0,  // These count as timeouts too.
  pub stopped: Int = 0,            // Conversions that were dropped, and not stops that were sent.
  pub repeated_receipts: Int = 0,
  pub refusals: Map<Refusal, Int> = Map(),
  pub sent: Int = 0,
  pub lost: Int = 0,  // This includes the messages that reached a node while it was down.
  pub duplicated: Int = 0,
  pub coordinator_crashes: Int = 0,
  pub worker_crashes: Int = 0,
}
  claim @overruns <= @timeouts <= @attempts

pub fn Tally.new() -> Tally { Tally {} }

// Counts the events of one step.
pub fn Tally.count(edit self, events: [Event]) {
  publishes = events.any(event => event is :saved(:published(_)))
  for event in events {
    match event {
      :saved(:published(_)) => @published += 1
      :saved(:given_up(_)) => @given_up += 1
      :saved(:cancelled(_)) => @cancelled += 1
      :saved(:assigned(_)) => @attempts += 1
      :timed_out(_) => @timeouts += 1
      :overran(_) => {
        @timeouts += 1
        @overruns += 1
      }
      :renewed(_) => @renewals += 1
      :stopped(_) => @stopped += 1
      :sent(packet) => {
        @sent += 1
        if packet.message is :request(:heartbeat(_)) { @heartbeats += 1 }
        :reply(:answer(_, answer)) = packet.message else continue
        match answer {
          :accepted(_) => if not publishes { @repeated_receipts += 1 }
          :refused(refusal) => @refusals.increment(refusal)
        }
      }
      :lost(_) | :missed(_) => @lost += 1
      :duplicated(_) => @duplicated += 1
      :crashed(:coordinator) => @coordinator_crashes += 1
      :crashed(:worker(_)) => @worker_crashes += 1
      :delivered(_) | :began(_) | :not_cancelled(_) | :restarted(_) => {}
    }
  }
}

pub type Trial {
  pub readonly setup: Setup,
  pub readonly cluster: Cluster,
  audit: Audit,
  pub readonly tally: Tally = Tally {},
  pub readonly violation: Violation? = none,  // The first rule that was broken.
}
  // A rule that was broken stays broken.
  claim every method { old @violation is none or @violation == old @violation }

pub fn Trial.new(setup: Setup) -> Trial {
  Trial { setup, cluster: Cluster.new(setup), audit: Audit.new(setup.policy) }
}

pub fn Trial.apply(edit self, step: Step) -> List<Event> {
  // The audit sees all that the step did, and whatever it finds is kept.
  claim if succeeds { last Cluster.apply returned events and events == result }
  claim if succeeds { Audit.observe(events: result, now: @cluster.now) called }
  claim (@violation is none) == (old @violation is none and Audit.observe never failed)

  events = @cluster.apply(step)
  @tally.count(events)
  @audit.observe(events, @cluster.now) catch violation { @note_violation(violation) }
  events
}

pub fn Trial.note_violation(edit self, violation: Violation) {
  @violation = @violation else violation
}
