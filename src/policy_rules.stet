// Which journals the policy allows. These are only used by claims.
import ./journal { Entry, is_current }
import ./policy { Policy }
import ./protocol { Assignment }

// No job gets more attempts than the limit, and none is given up with fewer.
pub spec fn keeps_limit(policy: Policy, journal: [Entry]) -> Bool {
  every entry in journal {
    entry.assignment().attempt <= policy.max_attempts
      and if entry is :given_up(last) { last.attempt == policy.max_attempts }
  }
}

// When each entry of a journal was saved, and the time of the latest step.
pub spec data Timeline { saved_at: List<Duration>, now: Duration }

pub spec fn Timeline.after_step(self, entry: Entry?, now: Duration) -> Timeline {
  Timeline { saved_at: if entry is none { @saved_at } else { @saved_at + [now] }, now }
}

// This is worked out in whole numbers, since arithmetic on times stops at the largest.
pub spec fn is_whole_timeout(policy: Policy, from: Duration, to: Duration) -> Bool {
  to.micros() - from.micros() >= policy.timeout.micros()
}

pub spec fn is_whole_max_time(policy: Policy, from: Duration, to: Duration) -> Bool {
  policy.max_time is some(max_time) and to.micros() - from.micros() >= max_time.micros()
}

// Whether the later entry retries the attempt's job or gives it up.
pub spec fn takes_away(later: Entry, attempt: Assignment) -> Bool {
  later.assignment().job == attempt.job and later is :assigned(_) | :given_up(_)
}

// Whether the later entry gives the attempt's worker another job while this one is current.
spec fn moves_on(journal: [Entry], later: Entry, attempt: Assignment) -> Bool {
  later is :assigned(next) and next.worker == attempt.worker and is_current(journal, attempt)
}

// An attempt has a whole timeout before its job is taken away. Recovery needs the second part,
// since timeouts aren't saved: a worker only moves on from a job that's due for a retry.
pub spec fn keeps_timeouts(policy: Policy, journal: [Entry], timeline: Timeline) -> Bool {
  timeline.saved_at.size == journal.size
    and (every time in timeline.saved_at { time <= timeline.now })
    and every later in 0..journal.size {
      every earlier in 0..later {
        if journal[earlier] is :assigned(attempt) {
          has_waited =
            is_whole_timeout(policy, timeline.saved_at[earlier], timeline.saved_at[later])
          (if takes_away(journal[later], attempt) { has_waited })
            and if moves_on(journal, journal[later], attempt) {
              has_waited and attempt.attempt < policy.max_attempts
            }
        }
      }
    }
}
