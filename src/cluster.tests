import random
import ./audit { Audit }
import ./samples { attempt, first, report_of, timeout_of }
import ./trial { Trial, after_steps }

const setup = Setup { workers: 2, policy: Policy { jobs: 1, timeout: 1s, max_attempts: 1 } }
const two_jobs = Setup { ..setup, policy: Policy { ..setup.policy, jobs: 2, max_attempts: 2 } }
const first_worker = Node.worker(WorkerId(1))
const ready = Packet { number: 1, message: :request(:ready(WorkerId(1))) }
const assign = Packet { number: 2, message: :reply(:assign(first)) }

fn cluster_after(start: Setup, steps: [Step]) -> Cluster {
  after_steps(Trial.new(start), steps).cluster
}

// A cluster in which worker 1 has just asked for work.
fn asking() -> Cluster {
  var cluster = Cluster.new(setup)
  expect cluster.apply(:tick(first_worker)) == [:sent(ready)]
  cluster
}

// Messages and ticks.

test "an assignment is saved, and then sent" {
  var cluster = asking()
  expect cluster.apply(:deliver(1)) == [:delivered(ready), :saved(:assigned(first)), :sent(assign)]
  expect cluster.apply(:deliver(2)) == [:delivered(assign), :began(first)]
  _ = cluster.apply(:wait(1s))
  expect cluster.apply(:tick(:coordinator))
    == [:timed_out(timeout_of(first)), :saved(:given_up(first))]
}

test "a repeated message stays in the network, and a lost one doesn't" {
  var cluster = asking()
  _ = cluster.apply(:repeat(1))
  expect cluster.apply(:repeat(1))
    == [:repeated(ready), :delivered(ready), :sent(Packet { ..assign, number: 3 })]
  expect cluster.apply(:lose(1)) == [:lost(ready)]
  expect cluster.apply(each(Step.deliver(1), Step.repeat(1), Step.lose(1))) fails :no_such_message
}

test "attempts that are due at the same tick time out by their workers' numbers" {
  var cluster = cluster_after(two_jobs, [
    :tick(:worker(WorkerId(2))),
    :tick(first_worker),
    :deliver(1),
    :deliver(2),
    :wait(1s),
  ])
  expect cluster.apply(:tick(:coordinator)) == [
    :timed_out(timeout_of(attempt(2, 1, worker: 1))),
    :timed_out(timeout_of(attempt(1, 1, worker: 2))),
  ]
}

test "a worker repeats all its reports, and asks for work once the last is answered" {
  var cluster = cluster_after(two_jobs, [
    :tick(first_worker),
    :repeat(1),
    :deliver(2),
    :finish(WorkerId(1), Output(7)),
    :wait(1s),
    :tick(:coordinator),
    :deliver(1),
    :deliver(4),
    :finish(WorkerId(1), Output(8)),
  ])
  expect cluster.apply(:tick(first_worker)) == [
    :sent(Packet { number: 6, message: :request(:report(report_of(first, 7))) }),
    :sent(Packet { number: 7, message: :request(:report(report_of(attempt(1, 2, 1), 8))) }),
  ]

  _ = cluster.apply(:deliver(6))
  _ = cluster.apply(:deliver(7))
  expect cluster.apply(:deliver(8)) is [:delivered(_)]
  expect cluster.apply(:deliver(9)).last() == :sent(Packet { ..ready, number: 10 })
}

// Crashes.

test "a node that's down misses its messages, and a worker restarts with nothing" {
  var cluster = asking()
  _ = cluster.apply(:deliver(1))
  _ = cluster.apply(:repeat(2))
  expect cluster.apply(:crash(first_worker)) == [:crashed(first_worker)]
  expect cluster.apply(:deliver(2)) == [:missed(assign)]
  expect cluster.apply(:tick(first_worker)) fails :node_is_down
  expect cluster.apply(:restart(first_worker)) == [:restarted(first_worker)]
  expect cluster.apply(:finish(WorkerId(1), Output(7))) fails :not_converting
}

test "a crash at a write waits for one, and happens once" {
  var cluster = asking()
  _ = cluster.apply(:crash_at(:before_write))
  expect cluster.apply(:tick(:coordinator)) == []
  expect cluster.apply(:repeat(1)) == [:repeated(ready), :delivered(ready), :crashed(:coordinator)]
  _ = cluster.apply(:restart(:coordinator))
  expect cluster.apply(:restart(:coordinator)) fails :node_is_up
  expect cluster.apply(:deliver(1)).last() == :sent(assign)
}

test "a plain crash cancels one that was waiting for a write" {
  var cluster = asking()
  _ = cluster.apply(:crash_at(:before_write))
  _ = cluster.apply(:crash(:coordinator))
  expect cluster.apply(:crash_at(:after_write)) fails :node_is_down
  _ = cluster.apply(:restart(:coordinator))
  expect cluster.apply(:deliver(1)).last() == :sent(assign)
}

test "a crash that's waiting for a write only comes at a cancellation that has one" {
  var cluster = cluster_after(two_jobs, [:tick(first_worker), :deliver(1), :crash_at(:after_write)])
  expect cluster.apply(:cancel(JobId(2))) == [:not_cancelled(JobId(2))]
  expect cluster.apply(:cancel(JobId(1))) == [:saved(:cancelled(first)), :crashed(:coordinator)]
  expect cluster.apply(:cancel(JobId(each(1, 2)))) fails :node_is_down
}

// Impossible steps.

test "a step that names no worker is refused" {
  var cluster = Cluster.new(setup)
  id = WorkerId(each(Int.min_value(), 0, 3))
  step = each(Step.tick(:worker(id)), Step.restart(:worker(id)), Step.finish(id, Output(7)))
  expect cluster.apply(step) fails :no_such_worker
}

test "a step that names no job is refused for that, even if the coordinator is down" {
  var cluster = Cluster.new(two_jobs)
  if each(false, true) { _ = cluster.apply(:crash(:coordinator)) }
  expect cluster.apply(:cancel(JobId(each(Int.min_value(), 0, 3)))) fails :no_such_job
}

// Random steps.

// Every step that the cluster might take next, though some will be impossible.
fn choices(cluster: Cluster, may_cancel: Bool) -> List<Step> {
  var steps: List<Step> = [:wait(500ms), :crash_at(:before_write), :crash_at(:after_write)]
  if may_cancel { steps.extend([:cancel(JobId(1)), :cancel(JobId(2))]) }
  nodes: List<Node> = [:coordinator, :worker(WorkerId(1)), :worker(WorkerId(2))]
  for node in nodes {
    steps.extend([:tick(node), :tick(node), :crash(node), :restart(node), :restart(node)])
    if node is :worker(id) {
      steps.extend([:finish(id, Output(1)), :finish(id, Output(2))])
    }
  }

  for number in cluster.in_flight.keys().last_items(6) {
    steps.extend([:deliver(number), :deliver(number), :repeat(number), :lose(number)])
  }

  steps
}

test "the nodes pass the audit under any order of steps" (seed: u32) {
  max_time: Duration? = each(none, 1s, 1500ms)
  var cluster = Cluster.new(Setup { ..two_jobs, policy: Policy { ..two_jobs.policy, max_time } })
  var auditor = Audit.new(cluster.machine.policy), rng = random.new(seed)
  first_cancel = each(0, 100, 400)  // From the start, once jobs have had time to pile up, or never.
  for at in 0..400 {
    step = rng.choice(choices(cluster, at >= first_cancel)) else panic("waiting is always a choice")
    events = cluster.apply(step) catch _ { continue }
    auditor.observe(events, cluster.now)
  }
}
