// How a coordinator starts, or starts again after a crash.
part of coordinator

// Timeouts aren't saved, so each worker holds the latest of its current attempts, with a whole new
// timeout and max-time. Its earlier ones go in line.
pub fn Coordinator.recover(
  policy: Policy,
  checkpoint: Frozen<Checkpoint>,
  now: Duration,
  timeline: ProofOnly<Timeline>,
) -> Coordinator {
  proved require keeps_limit(policy, checkpoint.history)
  proved require keeps_timeouts(policy, checkpoint.history, timeline), timeline.now <= now
  claim result.policy == policy and result.timeline == timeline
  claim result.ledger.history == checkpoint.history
  claim every _, hold in result.holds { hold.timeout_start == now and hold.max_time_start == now }
  claim every worker: WorkerId {
    result.held_by(worker) == latest_current(checkpoint.history, worker, checkpoint.history.size)
  }

  holds = latest_holds(checkpoint, now)
  line = attempts_not_held(checkpoint, holds)
  proof earlier_attempts_have_timed_out(policy, checkpoint.history, timeline, holds)
  Coordinator {
    policy,
    ledger: Ledger.recover(checkpoint),
    holds,
    retries: Deque.of(line),
    started_jobs: checkpoint.started_jobs,
    timeline,
  }
}

// A new hold for each worker that has a current attempt, on the latest of them.
fn latest_holds(checkpoint: Checkpoint, now: Duration) -> Map<WorkerId, Hold> {
  claim every worker, hold in result {
    hold.assignment.worker == worker
      and is_current(checkpoint.history, hold.assignment)
      and hold.timeout_start == now
      and hold.max_time_start == now
  }

  claim every worker: WorkerId {
    result.get(worker)?.assignment
      == latest_current(checkpoint.history, worker, checkpoint.history.size)
  } by {
    latest_current_comes_last(checkpoint.history, worker, checkpoint.history.size)
  }

  var holds = Map<WorkerId, Hold>()
  for at, assignment in checkpoint.current {
    invariant every worker: WorkerId {
      holds.get(worker)?.assignment
        == checkpoint.current[..at].filter(each => each.worker == worker).last()
    }

    holds[assignment.worker] = Hold(assignment, now)
  }

  holds
}

// The current attempts that no worker holds, oldest first.
fn attempts_not_held(checkpoint: Checkpoint, holds: Map<WorkerId, Hold>) -> List<Assignment> {
  claim every assignment in result {
    is_current(checkpoint.history, assignment) and not is_held(holds, assignment)
  }

  claim every entry in checkpoint.history {
    if entry is :assigned(assignment) and is_current(checkpoint.history, assignment) {
      is_held(holds, assignment) or result.has(assignment)
    }
  }

  checkpoint.current.filter(assignment => holds.get(assignment.worker)?.assignment != assignment)
}

// A worker only gets a second current attempt once it has timed out on the first, so the first may
// be retried at once.
proof fn earlier_attempts_have_timed_out(
  policy: Policy,
  journal: [Entry],
  timeline: Timeline,
  holds: Map<WorkerId, Hold>,
) {
  require keeps_timeouts(policy, journal, timeline)
  require every worker: WorkerId {
    holds.get(worker)?.assignment == latest_current(journal, worker, journal.size)
  }

  claim every at, entry in journal {
    if entry is :assigned(assignment)
        and is_current(journal, assignment)
        and not is_held(holds, assignment) {
      assignment.attempt < policy.max_attempts
        and is_whole_timeout(policy, timeline.saved_at[at], timeline.now)
    }
  } by {
    // It isn't its worker's latest, so the journal shows when that worker moved on.
    is_latest_or_followed(journal, at, journal.size)
  }
}
