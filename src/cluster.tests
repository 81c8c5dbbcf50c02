import ./samples { attempt }

const setup = Setup { workers: 2, policy: Policy { jobs: 1, timeout: 1s, max_attempts: 1 } }
const first_worker = Node.worker(WorkerId(1))
const first = attempt(job: 1, number: 1, worker: 1)
const ready = Packet { number: 1, message: :request(:ready(WorkerId(1))) }
const assign = Packet { number: 2, message: :reply(:assign(first)) }

// A cluster in which worker 1 has just asked for work.
fn asking() -> Cluster {
  var cluster = Cluster.new(setup)
  expect cluster.apply(:tick(first_worker)) == [:sent(ready)]
  cluster
}

test "an assignment is saved, and then sent" {
  var cluster = asking()
  expect cluster.apply(:deliver(1)) == [:delivered(ready), :saved(:assigned(first)), :sent(assign)]
  expect cluster.apply(:deliver(2)) == [:delivered(assign), :began(first)]
  _ = cluster.apply(:wait(1s))
  expect cluster.apply(:tick(:coordinator)) == [:timed_out(first), :saved(:given_up(first))]
}

test "a repeated message stays in the network, and a lost one doesn't" {
  var cluster = asking()
  _ = cluster.apply(:repeat(1))
  expect cluster.apply(:repeat(1)) == [:duplicated(ready), :delivered(ready)]
  expect cluster.apply(:lose(1)) == [:lost(ready)]
  expect cluster.apply(:deliver(1)) fails :no_such_message
}

test "a node that's down misses its messages, and a worker restarts with nothing" {
  var cluster = asking()
  _ = cluster.apply(:deliver(1))
  _ = cluster.apply(:repeat(2))
  expect cluster.apply(:crash(first_worker)) == [:crashed(first_worker)]
  expect cluster.apply(:deliver(2)) == [:missed(assign)]
  expect cluster.apply(:tick(first_worker)) fails :node_is_down
  expect cluster.apply(:restart(first_worker)) == [:restarted(first_worker)]
  expect cluster.apply(:finish(WorkerId(1), Output(7))) fails :not_converting
}

test "a crash at a write waits for one, and happens once" {
  var cluster = asking()
  _ = cluster.apply(:crash_at(:before_write))
  expect cluster.apply(:tick(:coordinator)) == []
  expect cluster.apply(:repeat(1))
    == [:duplicated(ready), :delivered(ready), :crashed(:coordinator)]
  _ = cluster.apply(:restart(:coordinator))
  expect cluster.apply(:restart(:coordinator)) fails :node_is_up
  expect cluster.apply(:deliver(1)).last() == :sent(assign)
}

test "a step that names no worker is refused" {
  var cluster = Cluster.new(setup)
  id = WorkerId(each(Int.min_value(), 0, 3))
  step = each(Step.tick(:worker(id)), Step.restart(:worker(id)), Step.finish(id, Output(7)))
  expect cluster.apply(step) fails :no_such_worker
}
