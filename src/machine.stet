// The machine that the coordinator runs on: a disk that survives a crash, and a process that
// doesn't. All that the coordinator saves or sends passes through here, so this is where the rules
// about crashes are stated.
import ./checkpoint { Checkpoint }
import ./coordinator { Coordinator, Input, Reaction }
import ./journal {
  Entry, appended, attempts_at, count_is_recorded, is_current, is_numbered, is_obsolete, is_sound,
  is_under_way, justifies,
}
import ./policy { Policy }
import ./policy_rules { Timeline, keeps_limit, keeps_timeouts }
import ./protocol { Answer, Assignment, JobId, Receipt, Reply, Report, WorkerId }

// A crash in the middle of a step. An entry is written whole or not at all.
pub type CrashPoint = before_write | after_write

pub type Machine {
  pub readonly policy: Policy,
  pub readonly disk: List<Entry>,  // The journal.
  checkpoint: Frozen<Checkpoint>,  // It survives a crash too, and the process can only read it.
  process: Coordinator?,
  pub readonly sent: ProofOnly<List<Reply>>,  // Every reply so far, across all crashes.
  pub readonly timeline: ProofOnly<Timeline>,
}
  claim is_sound(@disk) and is_numbered(@disk)
  claim keeps_limit(@policy, @disk) and keeps_timeouts(@policy, @disk, @timeline)
  claim @checkpoint.history.size <= @disk.size
    and @disk[..@checkpoint.history.size] == @checkpoint.history
  claim if @process is some(running) {
    running.policy == @policy and running.ledger.history == @disk and running.timeline == @timeline
  }
  claim every reply in @sent { is_backed(@disk, reply) }

  // Of two assignments of a job that are sent, the later is an exact copy or has a higher number.
  claim every later in 0..@sent.size {
    every earlier in 0..later {
      if @sent[earlier] is :assign(first)
          and @sent[later] is :assign(second)
          and first.job == second.job {
        first == second or first.attempt < second.attempt
      }
    }
  }

  // Nothing that's been saved is ever lost or changed.
  claim every method {
    (old @disk).size <= @disk.size and @disk[..(old @disk).size] == old @disk
  }

  claim every method { @policy == old @policy }

// Whether the disk stands behind a reply that was sent. A report that nobody was asked for is left
// out, since a later assignment may happen to match it.
spec fn is_backed(disk: [Entry], reply: Reply) -> Bool {
  match reply {
    :assign(assignment) => disk.has(:assigned(assignment))
    :answer(report, answer) => answer is :refused(:not_assigned) or justifies(disk, report, answer)
    :stop(assignment) => is_obsolete(disk, assignment)
  }
}

pub fn Machine.new(policy: Policy) -> Machine {
  claim result.policy == policy and result.disk == [] and result.timeline.now == 0s

  timeline: ProofOnly<Timeline> = proof_only(Timeline { saved_at: [], now: 0s })
  checkpoint = Frozen.of(Checkpoint.new())
  Machine {
    policy,
    disk: [],
    checkpoint,
    process: Coordinator.recover(policy, checkpoint, 0s, timeline),
    sent: proof_only([]),
    timeline,
  }
}

pub fn Machine.is_up(self) -> Bool { @process is not none }

spec fn Machine.held_by(self, worker: WorkerId) -> Assignment? { (try @process).held_by(worker) }

pub fn Machine.crash(edit self) {
  claim not @is_up() and @disk == old @disk and @sent == old @sent and @timeline == old @timeline

  @process = none
}

pub fn Machine.restart(edit self, now: Duration) {
  proved require @timeline.now <= now
  claim @is_up() and @disk == old @disk and @sent == old @sent and @timeline == old @timeline
  claim last Coordinator.recover(now: now) returned started and identical(@process, started)

  // The process that shared the checkpoint has crashed, so this doesn't copy it.
  @checkpoint.edit_value(checkpoint => checkpoint.catch_up(@disk))
  @process = Coordinator.recover(@policy, @checkpoint, now, @timeline)
}

// Runs one step of the coordinator, and returns what it got done. If the step writes to the disk,
// the machine crashes at `crash_point`.
pub fn Machine.handle(
  edit self,
  input: Input,
  now: Duration,
  crash_point: CrashPoint?,
) -> Reaction {
  proved require @timeline.now <= now
  claim @disk == appended(old @disk, result.entry)
  claim @timeline
    == if (old self).is_up() {
      (old @timeline).after_step(result.entry, now)
    } else {
      old @timeline
    }

  claim @sent == if result.reply is some(reply) { old @sent + [reply] } else { old @sent }
  claim if crash_point is none { @is_up() == (old self).is_up() }

  // A machine that stays up does just what the coordinator says, for this input and this time.
  claim if @is_up() {
    last Coordinator.handle(input: input, now: now) returned decided and decided == result
  }

  // Unless the machine is down, every report gets the answer that the disk calls for.
  claim if input is :request(:report(report)) and @is_up() {
    result.reply is some(:answer(answered, answer))
      and answered == report
      and justifies(@disk, report, answer)
      and (answer is :accepted(_) or not is_current(old @disk, report.assignment))
  }

  // A worker that holds an attempt and asks is sent it, even if a crash is waiting for a write.
  claim if input is :request(:ready(worker)) and (old self).held_by(worker) is some(held) {
    result == Reaction { reply: :assign(held) } and @is_up()
  }

  // An assignment is only sent while it's current, to a worker that asks. It's new, or else held.
  claim if result.reply is some(:assign(assignment)) {
    is_current(@disk, assignment)
      and input == :request(:ready(assignment.worker))
      and (result.entry == :assigned(assignment)
        or (old self).held_by(assignment.worker) == assignment)
  }

  // A heartbeat saves nothing, so a crash that's waiting for a write keeps waiting.
  claim if input is :request(:heartbeat(assignment)) and (old self).is_up() {
    result.entry is none
      and @is_up()
      and (result.reply == :stop(assignment)) == is_obsolete(@disk, assignment)
  }

  // Only a report from the current attempt is published.
  claim if result.entry is some(:published(receipt)) {
    input == :request(:report(receipt.report)) and is_current(old @disk, receipt.report.assignment)
  }

  // A job is only cancelled when that's asked for. It then is if it's under way, unless the write
  // is lost.
  claim if result.entry is some(:cancelled(last)) { input == :cancel(last.job) }
  claim if input is :cancel(job) and (old self).is_up() and crash_point != :before_write {
    (result.entry is some(:cancelled(_))) == is_under_way(old @disk, job)
  }

  edit running = @process else return Reaction {}
  reaction = running.handle(input, now)
  @timeline = proof_only(
    @timeline.after_step(
      if crash_point is some(:before_write) { none } else { reaction.entry },
      now,
    )
  )
  if reaction.entry is some(entry) {
    if crash_point is not some(:before_write) { @disk.push(entry) }
    if crash_point is some(point) {
      @process = none
      return Reaction {
        ..reaction,
        entry: if point is :after_write { entry } else { none },
        reply: none,
      }
    }
  }

  // An assignment that's sent is current, so none that was sent before has a higher number.
  prove if reaction.reply is some(:assign(assignment)) { is_current(@disk, assignment) }
  if reaction.reply is some(reply) { @sent = proof_only(@sent + [reply]) }
  reaction
}

// The harms that must never happen, after any inputs and any crashes.

pub proof fn no_job_is_published_twice(machine: Machine, one: Size, other: Size) {
  require one < other < machine.disk.size
  claim if machine.disk[one] is :published(first) and machine.disk[other] is :published(second) {
    first.report.assignment.job != second.report.assignment.job and first.number != second.number
  }
}

pub proof fn no_receipt_is_forgotten(machine: Machine, report: Report, receipt: Receipt) {
  require machine.sent.has(:answer(report, :accepted(receipt)))
  claim receipt.report == report and machine.disk.has(:published(receipt))
}

pub proof fn no_superseded_worker_wins(machine: Machine, receipt: Receipt, rival: Assignment) {
  require machine.disk.has(:published(receipt)), machine.sent.has(:assign(rival))
  require rival.job == receipt.report.assignment.job
  claim rival == receipt.report.assignment or rival.attempt < receipt.report.assignment.attempt
}

// Only a current attempt can publish, and a stop stays in `sent` for good. So this covers every
// later moment at which the stop might arrive.
pub proof fn no_current_attempt_is_stopped(machine: Machine, stopped: Assignment) {
  require machine.sent.has(:stop(stopped))
  claim not is_current(machine.disk, stopped)
}

// `cancelled` and `other` are places on the disk. All else that it holds of a cancelled job is
// earlier assignments. None of them is current, so none is sent again.
pub proof fn no_cancelled_job_comes_back(machine: Machine, cancelled: Size, other: Size) {
  require cancelled < machine.disk.size, other < machine.disk.size, other != cancelled
  require machine.disk[cancelled] is :cancelled(_)
  require machine.disk[other].assignment().job == machine.disk[cancelled].assignment().job
  claim other < cancelled
  claim machine.disk[other] is :assigned(earlier) and not is_current(machine.disk, earlier)
}

// `answer` is any that `handle` could give now.
pub proof fn no_cancelled_job_gets_a_receipt(
  machine: Machine,
  last: Assignment,
  report: Report,
  answer: Answer,
) {
  require machine.disk.has(:cancelled(last)), report.assignment.job == last.job
  require justifies(machine.disk, report, answer)
  claim answer is :refused(refusal) and (refusal is :cancelled) == (report.assignment == last)
}

// `again` is any answer that `handle` could give now to a report that was answered before.
pub proof fn no_answer_changes(machine: Machine, report: Report, first: Answer, again: Answer) {
  require machine.sent.has(:answer(report, first)), first is not :refused(:not_assigned)
  require machine.disk.has(:assigned(report.assignment)), justifies(machine.disk, report, again)
  claim again == first
}

pub proof fn no_attempt_is_saved_twice(machine: Machine, one: Size, other: Size) {
  require one < other < machine.disk.size
  claim if machine.disk[one] is :assigned(first) and machine.disk[other] is :assigned(second) {
    first.job != second.job or first.attempt != second.attempt
  }
}

pub proof fn no_attempt_goes_to_another_worker(
  machine: Machine,
  sent: Assignment,
  saved: Assignment,
) {
  require machine.sent.has(:assign(sent)), machine.disk.has(:assigned(saved))
  require sent.job == saved.job, sent.attempt == saved.attempt
  claim sent.worker == saved.worker
}

pub proof fn no_attempt_is_skipped(machine: Machine, at: Size, assignment: Assignment) {
  require machine.disk.get(at) == :assigned(assignment)
  claim assignment.attempt == attempts_at(machine.disk[..at], assignment.job) + 1
}

pub proof fn no_job_gets_too_many_attempts(machine: Machine, job: JobId) {
  claim attempts_at(machine.disk, job) <= machine.policy.max_attempts

  count_is_recorded(machine.disk, job)
}

pub proof fn no_job_is_given_up_early(machine: Machine, last: Assignment) {
  require machine.disk.has(:given_up(last))
  claim attempts_at(machine.disk, last.job) == machine.policy.max_attempts

  no_job_gets_too_many_attempts(machine, last.job)
  if machine.disk.find(:given_up(last)) is some(at) {
    prove attempts_at(machine.disk[..at + 1], last.job) == last.attempt
  }
}

// `assigned` and `taken` are places on the disk.
pub proof fn no_timeout_is_cut_short(machine: Machine, assigned: Size, taken: Size) {
  require assigned < taken < machine.disk.size
  require machine.disk[assigned].assignment().job == machine.disk[taken].assignment().job
  require machine.disk[taken] is :assigned(_) | :given_up(_)
  claim machine.timeline.saved_at[taken] - machine.timeline.saved_at[assigned]
    >= machine.policy.timeout
}
