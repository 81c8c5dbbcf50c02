// Puts events and results into words.
import ./cluster { Event, Message }
import ./coordinator { TimedOut }
import ./journal { Entry }
import ./policy { Policy }
import ./protocol { Answer, Assignment, JobId, Refusal, Report }
import ./tally { Totals }
import ./trial { Trial }

pub fn trace_line(event: Event, now: Duration) -> Text {
  (node, what) = match event {
    :sent(packet) =>
      ("{packet.message.source()}", "sends m{packet.number}: {describe_message(packet.message)}")
    :delivered(packet) => ("{packet.message.destination()}", "gets m{packet.number}")
    :missed(packet) => ("{packet.message.destination()}", "is down, and misses m{packet.number}")
    :lost(packet) => ("network", "loses m{packet.number}")
    :repeated(packet) => ("network", "repeats m{packet.number}")
    :began(assignment) =>
      ("w{assignment.worker}", "starts converting {describe_attempt(assignment)}")
    :stopped(assignment) =>
      ("w{assignment.worker}", "stops converting {describe_attempt(assignment)}")
    :renewed(assignment) => ("coordinator", "renews {describe_hold(assignment)}")
    :timed_out(timed_out) => ("coordinator", "times out {describe_timeout(timed_out)}")
    :saved(entry) => ("coordinator", "saves job {entry.assignment().job}: {describe_entry(entry)}")
    :not_cancelled(job) => ("coordinator", "can't cancel job {job}: it isn't under way")
    :crashed(node) => ("{node}", "crashes")
    :restarted(node) => ("{node}", "restarts")
  }

  "{now.float_seconds().to_fixed(3).pad_start(8)}  {node.pad_end(11)}  {what}"
}

fn describe_attempt(assignment: Assignment) -> Text {
  "job {assignment.job} attempt {assignment.attempt}"
}

fn describe_hold(assignment: Assignment) -> Text {
  "w{assignment.worker} on {describe_attempt(assignment)}"
}

fn describe_timeout(timed_out: TimedOut) -> Text {
  "{describe_hold(timed_out.assignment)}{if timed_out.overran { " (overran)" } else { "" }}"
}

fn describe_message(message: Message) -> Text {
  match message {
    :request(:ready(_)) => "ready"
    :request(:report(report)) => "{describe_attempt(report.assignment)} made {report.output}"
    :request(:heartbeat(assignment)) => "{describe_attempt(assignment)} is under way"
    :reply(:assign(assignment)) => "w{assignment.worker}, convert {describe_attempt(assignment)}"
    :reply(:stop(assignment)) => "w{assignment.worker}, stop {describe_attempt(assignment)}"
    :reply(:answer(Report { assignment, .. }, answer)) =>
      "w{assignment.worker}, {describe_attempt(assignment)} {describe_answer(answer)}"
  }
}

fn describe_answer(answer: Answer) -> Text {
  match answer {
    :accepted(receipt) => "has receipt {receipt.number}"
    :refused(refusal) => "is refused ({describe_refusal(refusal)})"
  }
}

table describe_refusal(refusal: Refusal) -> Str {
  :superseded       => "superseded"
  :given_up         => "given up"
  :different_output => "different output"
  :not_assigned     => "not assigned"
  :cancelled        => "cancelled"
}

fn describe_entry(entry: Entry) -> Text {
  Assignment { attempt, worker, .. } = entry.assignment()
  match entry {
    :assigned(_) => "assigned to w{worker} as attempt {attempt}"
    :published(receipt) => "published {receipt.report.output} from w{worker}, attempt {attempt}, receipt {receipt.number}"
    :given_up(_) => "given up after attempt {attempt}"
    :cancelled(_) => "cancelled after attempt {attempt}"
  }
}

// What the coordinator's disk says of each job that has started, and then the totals and the
// verdict.
pub fn outcome(trial: Trial) -> List<Text> {
  var latest = Map<JobId, Entry>()
  for entry in trial.cluster.machine.disk { latest[entry.assignment().job] = entry }
  var lines = latest.map((job, entry) => "job {job}: {describe_entry(entry)}")
  lines.append(total_lines(trial.totals(), trial.setup.policy, runs: 1))
  lines.push(verdict(trial))
  lines
}

pub fn verdict(trial: Trial) -> Text {
  match trial.violation {
    some(violation) => "BROKEN at {trial.cluster.now}: {violation.message}"
    none => "every rule held for {trial.cluster.now}"
  }
}

pub fn total_lines(totals: Totals, policy: Policy, runs: Int) -> List<Text> {
  unfinished = policy.jobs * runs - totals.published - totals.given_up - totals.cancelled
  cancelled = if totals.cancelled > 0 { ", {totals.cancelled} cancelled" } else { "" }
  refusals = Refusal.all.filter_map(
    refusal => "{try totals.refusals.get(refusal)} {describe_refusal(refusal)}"
  )
  var lines: List<Text> = [
    "jobs      {totals.published} published, {totals.given_up} given up{cancelled}, {unfinished} unfinished",
    "attempts  {totals.attempts} assigned, {totals.timeouts} timed out",
  ]
  if policy.has_heartbeats() {
    Totals { heartbeats, renewals, overruns, stopped, .. } = totals
    lines.push(
      "beats     {heartbeats} sent, {renewals} renewed, {overruns} overran, {stopped} stopped"
    )
  }

  lines + [
    "receipts  {totals.repeated_receipts} for repeated reports",
    "refusals  {if refusals.is_empty() { "none" } else { refusals.join(", ") }}",
    "messages  {totals.sent} sent, {totals.lost} lost, {totals.repeated} repeated",
    "crashes   {totals.coordinator_crashes} of the coordinator, {totals.worker_crashes} of workers",
  ]
}
