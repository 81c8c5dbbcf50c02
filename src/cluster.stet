// A coordinator, its workers and the network between them. Nothing here happens by itself: each
// delivery, fault and tick is a step that the caller chooses, so the same steps give the same run.
import ./coordinator { Input, TimedOut }
import ./journal { Entry }
import ./machine { CrashPoint, Machine }
import ./policy { Count, Policy }
import ./protocol { Assignment, JobId, Output, Reply, Request, WorkerId }
import ./worker { Worker }

pub data Setup { workers: Count, policy: Policy }

pub type Node = coordinator | worker(WorkerId)

pub Node is Shown {
  fn text(self) -> Text {
    if self is :worker(id) { "w{id}" } else { "coordinator" }
  }
}

pub type Message = request(Request) | reply(Reply)

// Messages are numbered from 1 as they're sent.
pub data Packet { number: Int, message: Message }

pub type Delay = Duration where it >= 0s

pub type Step =
  | wait(Delay)
  | tick(Node)  // Fires the node's timer.
  | deliver(Int)
  | repeat(Int)  // Delivers a message, and leaves a copy in the network.
  | lose(Int)
  | finish(WorkerId, Output)  // Ends the worker's conversion.
  | crash(Node)
  | crash_at(CrashPoint)  // Makes the coordinator crash at its next write.
  | restart(Node)
  | cancel(JobId)  // Acts on the coordinator directly, with no message.

pub type Event =
  | sent(Packet)
  | repeated(Packet)
  | delivered(Packet)
  | lost(Packet)
  | missed(Packet)  // It arrived while its node was down.
  | began(Assignment)
  | stopped(Assignment)  // Its worker was told to stop, and dropped the conversion.
  | renewed(Assignment)
  | timed_out(TimedOut)
  | saved(Entry)
  | not_cancelled(JobId)  // It wasn't under way.
  | crashed(Node)
  | restarted(Node)

// Why a step is impossible. Such a step changes nothing.
pub table BadStep | message: Str {
  no_such_worker  | "there's no such worker"
  no_such_job     | "there's no such job"
  no_such_message | "that message isn't in the network"
  node_is_down    | "that node is down"
  node_is_up      | "that node is already up"
  not_converting  | "that worker isn't converting anything"
}

pub fn Message.source(self) -> Node {
  match self {
    :request(:ready(id)) => :worker(id)
    :request(:report(report)) => :worker(report.assignment.worker)
    :request(:heartbeat(assignment)) => :worker(assignment.worker)
    :reply(_) => :coordinator
  }
}

pub fn Message.destination(self) -> Node {
  if self is :reply(reply) { :worker(reply.worker()) } else { :coordinator }
}

pub type Cluster {
  pub readonly now: Duration = 0s,
  pub readonly machine: Machine,
  pub readonly crash_point: CrashPoint? = none,  // A crash that's waiting for the next write.
  workers: List<Worker?>,  // Worker 1 comes first, and one that's down is none.
  pub readonly in_flight: Map<Int, Message> = Map(),
  sent_count: Int = 0,
  events: List<Event> = [],  // Those of the step that's under way.
}
  claim @machine.timeline.now <= @now  // Time never runs backward.

pub fn Cluster.new(setup: Setup) -> Cluster {
  var workers = List<Worker?>()
  for id in 1..=setup.workers { workers.push(Worker.new(WorkerId(id))) }
  Cluster { machine: Machine.new(setup.policy), workers }
}

// Returns none if the worker is down or doesn't exist.
pub fn Cluster.worker(self, id: WorkerId) -> read Worker? {
  if @has_worker(id) and @workers[Int(id) - 1] is some(running) { running } else { none }
}

fn Cluster.has_worker(self, id: WorkerId) -> Bool { 1 <= Int(id) <= @workers.size }

pub fn Cluster.is_up(self, node: Node) -> Bool {
  match node {
    :coordinator => @machine.is_up()
    :worker(id) => @worker(id) is not none
  }
}

// Takes one step, and returns what happened, in order.
pub fn Cluster.apply(edit self, step: Step) -> List<Event> {
  match step {
    :wait(delay) => @now += delay
    :tick(node) => @tick(node)
    :deliver(number) => @deliver(@remove_packet(number))
    :repeat(number) => {
      packet = Packet { number, message: @in_flight.get(number) else fail BadStep.no_such_message }
      @events.push(:repeated(packet))
      @deliver(packet)
    }
    :lose(number) => @events.push(:lost(@remove_packet(number)))
    :finish(id, output) => {
      report = @running_worker(id).finish(output) else fail BadStep.not_converting
      @send(:request(:report(report)))
    }
    :crash(node) => @crash(node)
    :crash_at(point) => {
      @check_up(:coordinator)
      @crash_point = point
    }
    :restart(node) => @restart(node)
    :cancel(job) => {
      if not (1 <= Int(job) <= @machine.policy.jobs) { fail BadStep.no_such_job }
      @check_up(:coordinator)
      @run_coordinator(:cancel(job))
    }
  }

  replace(edit @events, [])
}

fn Cluster.check_up(self, node: Node) {
  if node is :worker(id) and not @has_worker(id) { fail BadStep.no_such_worker }
  if not @is_up(node) { fail BadStep.node_is_down }
}

fn Cluster.running_worker(self, id: WorkerId) -> edit Worker fails BadStep {
  if not @has_worker(id) { fail BadStep.no_such_worker }
  @workers[Int(id) - 1] else fail BadStep.node_is_down
}

fn Cluster.tick(edit self, node: Node) {
  @check_up(node)
  match node {
    :coordinator => for id in 1..=@workers.size { @run_coordinator(:check_deadline(WorkerId(id))) }
    :worker(id) => {
      has_heartbeats = @machine.policy.has_heartbeats()
      for request in @running_worker(id).tick(has_heartbeats) { @send(:request(request)) }
    }
  }
}

fn Cluster.crash(edit self, node: Node) {
  @check_up(node)
  match node {
    :coordinator => {
      @machine.crash()
      @crash_point = none
    }
    :worker(id) => @workers[Int(id) - 1] = none
  }

  @events.push(:crashed(node))
}

fn Cluster.restart(edit self, node: Node) {
  if node is :worker(id) and not @has_worker(id) { fail BadStep.no_such_worker }
  if @is_up(node) { fail BadStep.node_is_up }
  match node {
    :coordinator => @machine.restart(@now)
    :worker(id) => @workers[Int(id) - 1] = Worker.new(id)
  }

  @events.push(:restarted(node))
}

fn Cluster.send(edit self, message: Message) {
  @sent_count += 1
  @in_flight[@sent_count] = message
  @events.push(:sent(Packet { number: @sent_count, message }))
}

fn Cluster.remove_packet(edit self, number: Int) -> Packet {
  Packet { number, message: @in_flight.swap_remove(number) else fail BadStep.no_such_message }
}

fn Cluster.deliver(edit self, packet: Packet) {
  if not @is_up(packet.message.destination()) { return @events.push(:missed(packet)) }
  @events.push(:delivered(packet))
  match packet.message {
    :request(request) => @run_coordinator(:request(request))
    :reply(reply) => @run_worker(reply)
  }
}

fn Cluster.run_coordinator(edit self, input: Input) {
  if not @machine.is_up() { return }
  reaction = @machine.handle(input, @now, @crash_point)
  if reaction.renewed is some(assignment) { @events.push(:renewed(assignment)) }
  if reaction.timed_out is some(timed_out) { @events.push(:timed_out(timed_out)) }
  if reaction.not_cancelled is some(job) { @events.push(:not_cancelled(job)) }
  if reaction.entry is some(entry) { @events.push(:saved(entry)) }
  if reaction.reply is some(reply) { @send(:reply(reply)) }
  if not @machine.is_up() {
    @crash_point = none
    @events.push(:crashed(:coordinator))
  }
}

fn Cluster.run_worker(edit self, reply: Reply) {
  edit running = @running_worker(reply.worker())
  before = running.converting
  request = running.receive(reply)
  match (before, running.converting) {
    (none, some(assignment)) => @events.push(:began(assignment))
    (some(assignment), none) => @events.push(:stopped(assignment))
    else => {}
  }

  if request is some(next) { @send(:request(next)) }
}
