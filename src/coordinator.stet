// The coordinator's state and its steps: which job a worker gets, when it has timed out, and when
// to give up. All of it is in memory, and coordinator_recovery.stet rebuilds it after a crash.
// coordinator_rules.stet specifies each step.
part coordinator_recovery, coordinator_rules

import ./checkpoint { Checkpoint }
import ./journal {
  Entry, appended, attempts_at, count_is_recorded, is_current, is_highest_job,
  is_latest_or_followed, is_obsolete, is_under_way, justifies, latest_current,
  latest_current_comes_last,
}
import ./ledger { Ledger }
import ./policy { Policy }
import ./policy_rules { Timeline, is_whole_max_time, is_whole_timeout, keeps_limit, keeps_timeouts }
import ./protocol { Assignment, JobId, Reply, Report, Request, WorkerId }

pub type Input = request(Request) | check_deadline(WorkerId) | cancel(JobId)

// An attempt that has timed out. It overran if only its max-time had run out, and not its timeout.
pub data TimedOut { assignment: Assignment, overran: Bool }

// The entry has to be saved before the reply is sent.
pub data Reaction {
  entry: Entry? = none,
  reply: Reply? = none,
  renewed: Assignment? = none,
  timed_out: TimedOut? = none,
  not_cancelled: JobId? = none,  // It wasn't under way.
}

// A worker's hold on an attempt. It has starts and not deadlines, since a sum of times stops at the
// largest.
type Hold { assignment: Assignment, timeout_start: Duration, max_time_start: Duration }

fn Hold.new(assignment: Assignment, now: Duration) -> Hold {
  Hold { assignment, timeout_start: now, max_time_start: now }
}

pub type Coordinator {
  pub readonly policy: Policy,
  pub readonly ledger: Ledger,
  holds: Map<WorkerId, Hold> = Map(),
  retries: Deque<Assignment> = Deque(),  // Attempts that timed out, oldest first.
  started_jobs: Int = 0,  // Jobs start in order, so every later one is still waiting.
  pub readonly timeline: ProofOnly<Timeline>,
}
  // The journal keeps to the limit on attempts, and gives each a whole timeout.
  claim keeps_limit(@policy, @ledger.history)
  claim keeps_timeouts(@policy, @ledger.history, @timeline)

  // The next new job comes right after the highest in the journal, so none is skipped.
  claim is_highest_job(@ledger.history, @started_jobs)

  // A worker only holds an attempt that's its own, and current.
  claim every worker, hold in @holds {
    hold.assignment.worker == worker and is_current(@ledger.history, hold.assignment)
  }

  // An attempt in line isn't held, and its job has another left.
  claim every assignment in @retries {
    @ledger.history.has(:assigned(assignment))
      and assignment.attempt < @policy.max_attempts
      and not is_held(@holds, assignment)
  }

  // No job is dropped: a current attempt is either held, or in line for a retry.
  claim every at, entry in @ledger.history {
    if entry is :assigned(assignment) and is_current(@ledger.history, assignment) {
      if is_held(@holds, assignment) {
        @timeline.saved_at[at] <= @holds[assignment.worker].timeout_start
          and @timeline.saved_at[at] <= @holds[assignment.worker].max_time_start
      } else {
        @retries.has(assignment)
          and is_whole_timeout(@policy, @timeline.saved_at[at], @timeline.now)
      }
    }
  }

pub fn Coordinator.handle(edit self, input: Input, now: Duration) -> Reaction {
  proved require @timeline.now <= now

  // The ledger and the timeline gain just the entry that's returned.
  claim @ledger.history == appended(old @ledger.history, result.entry)
  claim @timeline == (old @timeline).after_step(result.entry, now)

  // What each input does.
  claim if input is :request(:ready(worker)) { is_right_offer(old self, self, worker, result) }
  claim if input is :request(:report(report)) { is_right_answer(old self, self, report, result) }
  claim if input is :request(:heartbeat(assignment)) {
    is_right_heartbeat(old self, self, assignment, now, result)
  }

  claim if input is :check_deadline(worker) { is_right_check(old self, self, worker, now, result) }
  claim if input is :cancel(job) { is_right_cancel(old self, self, job, result) }

  // What a step leaves alone.
  claim @policy == old @policy
  claim holds_follow_reaction(old self, self, result)
  claim only_heartbeats_renew(old self, self, input, now, result)
  claim if input is :cancel(job) { leaves_other_jobs(old self, self, job) }

  @timeline = proof_only(@timeline.after_step(none, now))
  match input {
    :request(:ready(worker)) => @offer_job(worker, now)
    :request(:report(report)) => @answer(report)
    :request(:heartbeat(assignment)) => @hear_heartbeat(assignment, now)
    :check_deadline(worker) => @check_deadline(worker, now)
    :cancel(job) => @cancel(job)
  }
}

fn Coordinator.offer_job(edit self, worker: WorkerId, now: Duration) -> Reaction {
  proved require @timeline.now == now
  claim is_right_offer(old self, self, worker, result)

  // The worker may have missed its assignment, or lost it in a crash.
  if @holds.get(worker) is some(hold) { return Reaction { reply: :assign(hold.assignment) } }
  @drop_ended_retries()
  job = if @retries.pop_front() is some(waiting) {
    waiting.job
  } else {
    if @started_jobs >= @policy.jobs { return Reaction {} }
    @started_jobs += 1
    JobId(@started_jobs)
  }

  // The job hasn't ended, so the ledger can't refuse it.
  prove every entry in @ledger.history { entry.assignment().job != job or entry is :assigned(_) }

  // It has an attempt left, since a job on its last is never put in line.
  prove attempts_at(@ledger.history, job) < @policy.max_attempts by {
    count_is_recorded(@ledger.history, job)
  }

  assignment = @ledger.assign(job, worker) else panic("a job that had ended was offered")
  @holds[worker] = Hold(assignment, now)
  @timeline = proof_only(@timeline.after_step(:assigned(assignment), now))
  Reaction { entry: :assigned(assignment), reply: :assign(assignment) }
}

// A job that's waiting for a retry may have been cancelled, or published by a late report.
fn Coordinator.drop_ended_retries(edit self) {
  claim if @retries.first() is some(next) { is_current(@ledger.history, next) }
  claim identical(self, Coordinator { ..old self, retries: @retries })
  claim @line() == (old self).line()

  while @retries.first() is some(next) and not @ledger.is_current(next) { @retries.pop_front() }
}

fn Coordinator.answer(edit self, report: Report) -> Reaction {
  release(edit @holds, report.assignment)
  ruling = @ledger.rule_on(report)
  @timeline = proof_only(@timeline.after_step(ruling.entry, @timeline.now))
  Reaction { entry: ruling.entry, reply: :answer(report, ruling.answer) }
}

fn Coordinator.hear_heartbeat(edit self, assignment: Assignment, now: Duration) -> Reaction {
  proved require @timeline.now == now

  if edit @holds.get(assignment.worker) is some(hold) and hold.assignment == assignment {
    hold.timeout_start = now
    return Reaction { renewed: assignment }
  }

  // An attempt that has only timed out may still publish, so its worker is left to go on.
  if @ledger.is_obsolete(assignment) { Reaction { reply: :stop(assignment) } } else { Reaction {} }
}

fn Coordinator.check_deadline(edit self, worker: WorkerId, now: Duration) -> Reaction {
  proved require @timeline.now == now
  claim is_right_check(old self, self, worker, now, result)

  Hold { assignment, timeout_start, max_time_start } = @holds.get(worker) else return Reaction {}
  is_silent = now - timeout_start >= @policy.timeout
  overran = not is_silent and @policy.max_time is some(limit) and now - max_time_start >= limit
  if not is_silent and not overran { return Reaction {} }
  _ = @holds.swap_remove(worker)
  timed_out = TimedOut { assignment, overran }
  if assignment.attempt >= @policy.max_attempts {
    entry = @ledger.give_up(assignment)
    @timeline = proof_only(@timeline.after_step(entry, now))
    return Reaction { entry, timed_out }
  }

  @retries.push_back(assignment)
  Reaction { timed_out }
}

fn Coordinator.cancel(edit self, job: JobId) -> Reaction {
  claim @line() == (old self).line().filter(waiting => waiting.job != job) by {
    line_loses_one_job(@retries.into_list(), old @ledger.history, @ledger.history, job)
  }

  entry = @ledger.cancel(job) else return Reaction { not_cancelled: job }
  release(edit @holds, entry.assignment())
  @timeline = proof_only(@timeline.after_step(entry, @timeline.now))
  Reaction { entry }
}

// The attempt's worker may have timed out and moved on to another, which it keeps.
fn release(edit holds: Map<WorkerId, Hold>, assignment: Assignment) {
  worker = assignment.worker
  if holds.get(worker)?.assignment == assignment { _ = holds.swap_remove(worker) }
}
