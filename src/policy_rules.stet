// Which journals the policy allows. These are only used by claims.
import ./coordinator { Policy }
import ./journal { Entry, is_current }

// No job gets more attempts than the limit, and none is given up with fewer.
pub spec fn keeps_limit(policy: Policy, journal: [Entry]) -> Bool {
  every entry in journal {
    entry.assignment().attempt <= policy.max_attempts
      and if entry is :given_up(last) { last.attempt == policy.max_attempts }
  }
}

// A worker only moves on from an open job if that may be retried. Recovery relies on this, since
// timeouts aren't saved.
pub spec fn leaves_only_retries(policy: Policy, journal: [Entry]) -> Bool {
  every later in 0..journal.size {
    every earlier in 0..later {
      if journal[earlier] is :assigned(left)
          and journal[later] is :assigned(next)
          and left.worker == next.worker
          and is_current(journal, left) {
        left.attempt < policy.max_attempts
      }
    }
  }
}
