// How long to leave a service alone after a call has failed.
import error

// A mistaken Retry-After mustn't stop the count for the rest of the night.
const longest_requested_wait = 5m

pub fn requested_wait(failure: error.Error) -> Duration {
  claim result <= 5m

  min(failure.wait(), longest_requested_wait)
}

pub fn after_failure(failure: error.Error, usual: Duration) -> Duration {
  max(usual, requested_wait(failure))
}
