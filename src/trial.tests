import ./policy { Policy }
import ./protocol { WorkerId }

// The real nodes break no rule, so this trial's audit holds them to a policy that they don't have.
pub fn audited_by(stricter: Policy, setup: Setup) -> Trial {
  Trial { ..Trial.new(setup), audit: Audit.new(stricter) }
}

// The trial once it has taken these steps.
pub fn after_steps(take trial: Trial, steps: [Step]) -> Trial {
  for step in steps { _ = trial.apply(step) }
  trial
}

const one_job = Policy { jobs: 1, timeout: 1s, max_attempts: 2 }
const ask_for_work = Step.tick(:worker(WorkerId(1)))

test "a trial keeps the first thing that its audit finds" {
  var trial = audited_by(Policy { ..one_job, timeout: 2s }, Setup { workers: 1, policy: one_job })
  trial = after_steps(trial, [ask_for_work, :deliver(1), :wait(1s)])
  expect trial.violation is none

  _ = trial.apply(:tick(:coordinator))
  expect trial.violation == :timeout_cut_short

  // The audit objects to attempt 2 as well, and in other words when that's given up.
  trial = after_steps(trial, [ask_for_work, :deliver(3), :wait(1s)])
  expect trial.apply(:tick(:coordinator)).last() is some(:saved(:given_up(_)))
  expect trial.violation == :timeout_cut_short
}
