// A worker's rules. It converts one file at a time and saves nothing, so a crash leaves it new.
import ./protocol { Assignment, Output, Reply, Report, Request, WorkerId }

pub type Worker {
  id: WorkerId,
  pub readonly converting: Assignment? = none,
  pub readonly unanswered: List<Report> = [],
  taken: Set<Assignment> = Set(),  // So that a repeated assignment isn't converted again.
}

pub fn Worker.new(id: WorkerId) -> Worker { Worker { id } }

pub fn Worker.is_idle(self) -> Bool { @converting is none and @unanswered.is_empty() }

// Returns what to send when the worker's timer fires. Any message may be lost, so it keeps asking
// for work until it has some, and keeps reporting until it's answered.
pub fn Worker.tick(self, has_heartbeats: Bool) -> List<Request> {
  claim every report in @unanswered { result.has(:report(report)) }

  // A converting worker sends one heartbeat, last of all, if they're on. No other worker sends any.
  claim every at, request in result {
    (request is :heartbeat(_))
      == (has_heartbeats and @converting is not none and at == result.size - 1)
  }

  claim if has_heartbeats and @converting is some(assignment) {
    result.last() == :heartbeat(assignment)
  }

  if @is_idle() { return [:ready(@id)] }
  var requests = @unanswered.map(report => Request.report(report))
  if has_heartbeats and @converting is some(assignment) { requests.push(:heartbeat(assignment)) }
  requests
}

pub fn Worker.receive(edit self, reply: Reply) -> Request? {
  // Only its own answer stops a report from being repeated.
  claim every report in old @unanswered {
    @unanswered.has(report) == not (reply is :answer(answered, _) and answered == report)
  }

  // A conversion is dropped by its own stop and by nothing else, and isn't reported.
  claim if old @converting is some(assignment) {
    @converting == if reply == :stop(assignment) { none } else { assignment }
  }

  claim if reply is :stop(assignment) {
    @unanswered == old @unanswered
      and result == if old @converting == assignment and @is_idle() { :ready(@id) } else { none }
  }

  match reply {
    :assign(assignment) => {
      // A busy worker ignores it, and gets it again if it asks for work before the timeout.
      if @converting is none and not @taken.has(assignment) {
        @taken.add(assignment)
        @converting = assignment
      }

      none
    }
    :answer(report, _) => {
      if not @unanswered.has(report) { return none }
      @unanswered.retain(waiting => waiting != report)
      if @is_idle() { :ready(@id) } else { none }
    }
    :stop(assignment) => {
      if @converting != assignment { return none }
      @converting = none
      if @is_idle() { :ready(@id) } else { none }
    }
  }
}

// Ends the conversion, and returns the report to send. Returns none if there's no conversion.
pub fn Worker.finish(edit self, output: Output) -> Report? {
  claim @unanswered
    == if result is some(report) { old @unanswered + [report] } else { old @unanswered }

  report = Report { assignment: try @converting.take(), output }
  @unanswered.push(report)
  report
}
