// One run of a cluster, with every step audited and counted.
import ./audit { Audit, Violation }
import ./cluster { Cluster, Event, Setup, Step }
import ./tally { Tally, Totals }

pub type Trial {
  pub readonly setup: Setup,
  pub readonly cluster: Cluster,
  audit: Audit,
  tally: Tally = Tally.new(),
  pub readonly violation: Violation? = none,  // The first rule that was broken.
}
  // A rule that was broken stays broken.
  claim every method { old @violation is none or @violation == old @violation }

pub fn Trial.new(setup: Setup) -> Trial {
  Trial { setup, cluster: Cluster.new(setup), audit: Audit.new(setup.policy) }
}

pub fn Trial.totals(self) -> read Totals { @tally.totals }

pub fn Trial.apply(edit self, step: Step) -> List<Event> {
  // The audit sees all that the step did, and whatever it finds is kept.
  claim if succeeds { last Cluster.apply returned events and events == result }
  claim if succeeds { Audit.observe(events: result, now: @cluster.now) called }
  claim (@violation is none) == (old @violation is none and Audit.observe never failed)

  events = @cluster.apply(step)
  @tally.count(events)
  @audit.observe(events, @cluster.now) catch violation { @note_violation(violation) }
  events
}

pub fn Trial.note_violation(edit self, violation: Violation) {
  @violation = @violation else violation
}
