// The settings that the coordinator works by.

pub type Count = Int where it >= 1, "must be at least 1"
pub type Timeout = Duration where it > 0s, "must be more than 0s"

// `max_time` is the longest that an attempt may be held. Heartbeats are on if there is one.
pub data Policy { jobs: Count, timeout: Timeout, max_attempts: Count, max_time: Duration? = none }
  where allows_whole_timeout(max_time, timeout)

pub fn allows_whole_timeout(max_time: Duration?, timeout: Duration) -> Bool {
  (max_time else timeout) >= timeout
}

pub fn Policy.has_heartbeats(self) -> Bool { @max_time is not none }
