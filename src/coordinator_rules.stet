// What each of the coordinator's steps has to do. These are only used by claims. `before` and
// `after` are the coordinator on either side of the step.
part of coordinator

// What each input does. Each of these gives the whole reaction, so nothing else is saved, sent or
// timed out.

// A worker that holds an attempt gets it again, and nothing changes. A free worker gets a new
// attempt at the first job in line, or else at the next new one.
spec fn is_right_offer(
  before: Coordinator,
  after: Coordinator,
  worker: WorkerId,
  reaction: Reaction,
) -> Bool {
  if before.held_by(worker) is some(held) {
    return reaction == Reaction { reply: :assign(held) } and is_unchanged(before, after)
  }

  line = before.line()
  if line.is_empty() and before.started_jobs >= before.policy.jobs {
    return reaction == Reaction {}
  }

  reaction.reply is some(:assign(given))
    and reaction == Reaction { entry: :assigned(given), reply: :assign(given) }
    and given.worker == worker
    and if line.is_empty() {
      Int(given.job) == before.started_jobs + 1
    } else {
      given.job == line[0].job
    }
}

// Every report gets the answer that the journal justifies. It's published if it's the current
// attempt's, and otherwise nothing is saved.
spec fn is_right_answer(
  before: Coordinator,
  after: Coordinator,
  report: Report,
  reaction: Reaction,
) -> Bool {
  reaction.reply is some(:answer(_, answer))
    and justifies(after.ledger.history, report, answer)
    and if is_current(before.ledger.history, report.assignment) {
      answer is :accepted(receipt)
        and reaction == Reaction { entry: :published(receipt), reply: :answer(report, answer) }
    } else {
      reaction == Reaction { reply: :answer(report, answer) }
    }
}

// A holder's heartbeat begins its timeout again. Any other changes nothing, and gets a stop just if
// its attempt is obsolete.
spec fn is_right_heartbeat(
  before: Coordinator,
  after: Coordinator,
  assignment: Assignment,
  now: Duration,
  reaction: Reaction,
) -> Bool {
  if is_held(before.holds, assignment) {
    reaction == Reaction { renewed: assignment }
      and after.holds.get(assignment.worker)?.timeout_start == now
      and is_unchanged(Coordinator { ..before, holds: after.holds }, after)
  } else if is_obsolete(before.ledger.history, assignment) {
    reaction == Reaction { reply: :stop(assignment) } and is_unchanged(before, after)
  } else {
    reaction == Reaction {} and is_unchanged(before, after)
  }
}

// No attempt is taken from a worker that still has time, and none outlasts a check once its timeout
// or its max-time has passed. Its job joins the end of the line, or is given up if that attempt was
// its last.
spec fn is_right_check(
  before: Coordinator,
  after: Coordinator,
  worker: WorkerId,
  now: Duration,
  reaction: Reaction,
) -> Bool {
  if before.holds.get(worker) is some(hold) and is_due(before.policy, hold, now) {
    overran = not is_whole_timeout(before.policy, hold.timeout_start, now)
    timed_out = TimedOut { assignment: hold.assignment, overran }
    not after.holds.has(worker)
      and if hold.assignment.attempt < before.policy.max_attempts {
        reaction == Reaction { timed_out }
          and after.retries.into_list() == before.retries.into_list() + [hold.assignment]
      } else {
        reaction == Reaction { entry: :given_up(hold.assignment), timed_out }
      }
  } else {
    reaction == Reaction {} and is_unchanged(before, after)
  }
}

// A job that's under way is cancelled at its current attempt. For any other job, nothing changes.
spec fn is_right_cancel(
  before: Coordinator,
  after: Coordinator,
  job: JobId,
  reaction: Reaction,
) -> Bool {
  if is_under_way(before.ledger.history, job) {
    reaction.entry is some(:cancelled(last))
      and reaction == Reaction { entry: :cancelled(last) }
      and last.job == job
      and is_current(before.ledger.history, last)
  } else {
    reaction == Reaction { not_cancelled: job } and is_unchanged(before, after)
  }
}

// What a step leaves alone.

// A worker holds an attempt from its assignment until it's published, cancelled or timed out.
spec fn holds_follow_reaction(before: Coordinator, after: Coordinator, reaction: Reaction) -> Bool {
  every worker: WorkerId {
    after.held_by(worker) == held_after(reaction, worker, before.held_by(worker))
  }
}

spec fn held_after(reaction: Reaction, worker: WorkerId, held: Assignment?) -> Assignment? {
  if reaction.entry is some(:assigned(given)) and given.worker == worker { return given }
  is_published = reaction.entry is some(:published(receipt)) and held == receipt.report.assignment
  is_cancelled = reaction.entry is some(:cancelled(last)) and held == last
  if is_published or is_cancelled or held == reaction.timed_out?.assignment { none } else { held }
}

// Both times start when an attempt is assigned. Only its own heartbeat puts off the timeout, and
// nothing puts off the max-time.
spec fn only_heartbeats_renew(
  before: Coordinator,
  after: Coordinator,
  input: Input,
  now: Duration,
  reaction: Reaction,
) -> Bool {
  every worker, hold in after.holds {
    before.holds.get(worker) == hold
      or (reaction.entry == :assigned(hold.assignment)
        and hold.timeout_start == now
        and hold.max_time_start == now)
      or (input == :request(:heartbeat(hold.assignment))
        and before.holds.get(worker) is some(earlier)
        and hold == Hold { ..earlier, timeout_start: now })
  }
}

// Cancelling one job never takes another from its worker, or out of line.
spec fn leaves_other_jobs(before: Coordinator, after: Coordinator, job: JobId) -> Bool {
  (every worker, hold in before.holds {
    hold.assignment.job == job or after.holds.get(worker) == hold
  })
    and after.line() == before.line().filter(waiting => waiting.job != job)
    and after.started_jobs == before.started_jobs
}

// The terms that those rules use.

pub spec fn Coordinator.held_by(self, worker: WorkerId) -> Assignment? {
  @holds.get(worker)?.assignment
}

spec fn is_held(holds: Map<WorkerId, Hold>, assignment: Assignment) -> Bool {
  holds.get(assignment.worker) is some(hold) and hold.assignment == assignment
}

spec fn is_due(policy: Policy, hold: Hold, now: Duration) -> Bool {
  is_whole_timeout(policy, hold.timeout_start, now)
    or is_whole_max_time(policy, hold.max_time_start, now)
}

// Only the time has moved on.
spec fn is_unchanged(before: Coordinator, after: Coordinator) -> Bool {
  identical(after, Coordinator { ..before, timeline: after.timeline })
}

// The attempts that are waiting for a retry, apart from those whose jobs have since ended.
spec fn Coordinator.line(self) -> [Assignment] {
  @retries.into_list().filter(waiting => is_current(@ledger.history, waiting))
}

proof fn line_loses_one_job(retries: [Assignment], before: [Entry], after: [Entry], job: JobId) {
  require every waiting in retries {
    is_current(after, waiting) == (is_current(before, waiting) and waiting.job != job)
  }

  claim retries.filter(waiting => is_current(after, waiting))
    == retries.filter(waiting => is_current(before, waiting)).filter(waiting => waiting.job != job)
}
