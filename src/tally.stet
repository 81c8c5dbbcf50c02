// Counts what happens in a run, and adds up the totals of several.
import ./cluster { Event }
import ./coordinator { TimedOut }
import ./journal { Entry }
import ./protocol { JobId, Refusal }

pub type Totals {
  pub readonly published: Int = 0,
  pub readonly given_up: Int = 0,
  pub readonly cancelled: Int = 0,
  pub readonly attempts: Int = 0,
  pub readonly timeouts: Int = 0,  // Attempts that timed out, however often.
  pub readonly overruns: Int = 0,  // Those of them that ever overran.
  pub readonly heartbeats: Int = 0,
  pub readonly renewals: Int = 0,
  pub readonly stopped: Int = 0,  // Conversions that were dropped, and not stops that were sent.
  pub readonly repeated_receipts: Int = 0,
  pub readonly refusals: Map<Refusal, Int> = Map(),
  pub readonly sent: Int = 0,
  pub readonly lost: Int = 0,  // This includes the messages that reached a node while it was down.
  pub readonly repeated: Int = 0,
  pub readonly coordinator_crashes: Int = 0,
  pub readonly worker_crashes: Int = 0,
}
  claim @overruns <= @timeouts <= @attempts

pub fn Totals.new() -> Totals { Totals {} }

// Adds another run's totals to these.
pub fn Totals.add(edit self, other: Totals) {
  @published += other.published
  @given_up += other.given_up
  @cancelled += other.cancelled
  @attempts += other.attempts
  @timeouts += other.timeouts
  @overruns += other.overruns
  @heartbeats += other.heartbeats
  @renewals += other.renewals
  @stopped += other.stopped
  @repeated_receipts += other.repeated_receipts
  for refusal, count in other.refusals { @refusals.get_or_insert(refusal, 0) += count }
  @sent += other.sent
  @lost += other.lost
  @repeated += other.repeated
  @coordinator_crashes += other.coordinator_crashes
  @worker_crashes += other.worker_crashes
}

// The worst that an attempt has been counted as.
type Standing = on_time | timed_out | overran

// The count of one run. Every run has the same job numbers, so each needs a tally of its own.
pub type Tally {
  pub readonly totals: Totals = Totals {},
  standings: Map<JobId, Standing> = Map(),  // Of each job's current attempt.
}
  // There's room in each total for the attempts that it may yet count.
  claim @totals.timeouts + @standings.values().count(each => each is :on_time) <= @totals.attempts
  claim @totals.overruns + @standings.values().count(each => each is :timed_out) <= @totals.timeouts

pub fn Tally.new() -> Tally { Tally {} }

// Counts the events of one step.
pub fn Tally.count(edit self, events: [Event]) {
  publishes = events.any(event => event is :saved(:published(_)))
  for event in events {
    match event {
      :saved(entry) => @count_entry(entry)
      :timed_out(timed_out) => @count_timeout(timed_out)
      :renewed(_) => @totals.renewals += 1
      :stopped(_) => @totals.stopped += 1
      :sent(packet) => {
        @totals.sent += 1
        if packet.message is :request(:heartbeat(_)) { @totals.heartbeats += 1 }
        :reply(:answer(_, answer)) = packet.message else continue
        match answer {
          :accepted(_) => if not publishes { @totals.repeated_receipts += 1 }
          :refused(refusal) => @totals.refusals.increment(refusal)
        }
      }
      :lost(_) | :missed(_) => @totals.lost += 1
      :repeated(_) => @totals.repeated += 1
      :crashed(:coordinator) => @totals.coordinator_crashes += 1
      :crashed(:worker(_)) => @totals.worker_crashes += 1
      :delivered(_) | :began(_) | :not_cancelled(_) | :restarted(_) => {}
    }
  }
}

fn Tally.count_entry(edit self, entry: Entry) {
  match entry {
    :assigned(_) => @totals.attempts += 1
    :published(_) => @totals.published += 1
    :given_up(_) => @totals.given_up += 1
    :cancelled(_) => @totals.cancelled += 1
  }

  job = entry.assignment().job
  if entry is :assigned(_) { @standings[job] = :on_time } else { _ = @standings.swap_remove(job) }
}

// A restart gives an attempt a new timeout, so it may time out again. It only counts once.
fn Tally.count_timeout(edit self, timed_out: TimedOut) {
  job = timed_out.assignment.job

  // A job that isn't under way has no attempt to count, and the audit reports its timeout.
  standing = @standings.get(job) else return
  if standing is :overran { return }
  if standing is :on_time { @totals.timeouts += 1 }
  if timed_out.overran { @totals.overruns += 1 }
  @standings[job] = if timed_out.overran { :overran } else { :timed_out }
}
