// What each of the coordinator's steps has to do. These are only used by claims.
part of coordinator

spec fn is_held(holds: Map<WorkerId, Hold>, assignment: Assignment) -> Bool {
  holds.get(assignment.worker) is some(hold) and hold.assignment == assignment
}

pub spec fn Coordinator.held_by(self, worker: WorkerId) -> Assignment? {
  @holds.get(worker)?.assignment
}

// A worker holds an attempt from its assignment until it's published, cancelled or timed out.
spec fn held_after(reaction: Reaction, worker: WorkerId, held: Assignment?) -> Assignment? {
  if reaction.entry is some(:assigned(given)) and given.worker == worker { return given }
  is_published = reaction.entry is some(:published(receipt)) and held == receipt.report.assignment
  is_cancelled = reaction.entry is some(:cancelled(last)) and held == last
  if is_published or is_cancelled or held == reaction.timed_out?.assignment { none } else { held }
}

// The attempts that are waiting for a retry, apart from those whose jobs have since ended.
spec fn Coordinator.line(self) -> [Assignment] {
  @retries.into_list().filter(waiting => is_current(@ledger.history, waiting))
}

// A worker that holds an attempt gets it again, and nothing is saved. A free worker gets a new
// attempt at the first job in line, or else at the next new one.
spec fn is_right_offer(before: Coordinator, worker: WorkerId, reaction: Reaction) -> Bool {
  if before.holds.get(worker) is some(hold) {
    return reaction == Reaction { reply: :assign(hold.assignment) }
  }

  line = before.line()
  if line.is_empty() and before.started_jobs >= before.policy.jobs {
    return reaction == Reaction {}
  }

  reaction.reply is some(:assign(given))
    and reaction.entry == :assigned(given)
    and given.worker == worker
    and if line.is_empty() {
      Int(given.job) == before.started_jobs + 1
    } else {
      given.job == line[0].job
    }
}

spec fn is_due(policy: Policy, hold: Hold, now: Duration) -> Bool {
  is_whole_timeout(policy, hold.timeout_start, now)
    or is_whole_max_time(policy, hold.max_time_start, now)
}

// An attempt that's due always times out. Its job joins the end of the line, or is given up.
spec fn is_right_check(
  before: Coordinator,
  after: Coordinator,
  worker: WorkerId,
  now: Duration,
  reaction: Reaction,
) -> Bool {
  if before.holds.get(worker) is some(hold) and is_due(before.policy, hold, now) {
    overran = not is_whole_timeout(before.policy, hold.timeout_start, now)
    reaction.timed_out == TimedOut { assignment: hold.assignment, overran }
      and not after.holds.has(worker)
      and if hold.assignment.attempt < before.policy.max_attempts {
        after.retries.into_list() == before.retries.into_list() + [hold.assignment]
      } else {
        reaction.entry == :given_up(hold.assignment)
      }
  } else {
    reaction == Reaction {} and identical(after, Coordinator { ..before, timeline: after.timeline })
  }
}

// A holder's heartbeat begins its timeout again. Any other changes nothing, and gets a stop if its
// attempt is obsolete.
spec fn is_right_heartbeat(
  before: Coordinator,
  after: Coordinator,
  assignment: Assignment,
  now: Duration,
  reaction: Reaction,
) -> Bool {
  if is_held(before.holds, assignment) {
    reaction == Reaction { renewed: assignment }
      and after.holds.get(assignment.worker)?.timeout_start == now
      and identical(after, Coordinator { ..before, holds: after.holds, timeline: after.timeline })
  } else {
    reply: Reply? = if is_obsolete(before.ledger.history, assignment) {
      :stop(assignment)
    } else {
      none
    }

    reaction == Reaction { reply }
      and identical(after, Coordinator { ..before, timeline: after.timeline })
  }
}

// A job that's under way is cancelled at its current attempt, and nothing is sent or timed out. For
// any other job, nothing changes.
spec fn is_right_cancel(
  before: Coordinator,
  after: Coordinator,
  job: JobId,
  reaction: Reaction,
) -> Bool {
  if is_under_way(before.ledger.history, job) {
    reaction.entry is some(:cancelled(last))
      and last.job == job
      and is_current(before.ledger.history, last)
      and reaction == Reaction { entry: reaction.entry }
  } else {
    reaction == Reaction { not_cancelled: job }
      and identical(after, Coordinator { ..before, timeline: after.timeline })
  }
}

proof fn line_loses_one_job(retries: [Assignment], before: [Entry], after: [Entry], job: JobId) {
  require every waiting in retries {
    is_current(after, waiting) == (is_current(before, waiting) and waiting.job != job)
  }

  claim retries.filter(waiting => is_current(after, waiting))
    == retries.filter(waiting => is_current(before, waiting)).filter(waiting => waiting.job != job)
}
