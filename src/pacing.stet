// How long to wait for a service, and how long to leave it alone after a call has failed.
import error
import web

// A mistaken Retry-After mustn't stop the count for the rest of the night.
const longest_requested_wait = 5m

// The timeout is for the whole call. Without a `connect_timeout`, a TLS handshake would get only
// 10 s of it. With one, the library allows it up to 25 s.
pub fn with_timeout(take api: web.Client, timeout: Duration) -> web.Client {
  web.Client { ..api, timeout, network: web.Network { connect_timeout: timeout } }
}

pub fn requested_wait(failure: error.Error) -> Duration {
  claim result <= 5m

  min(failure.wait(), longest_requested_wait)
}

pub fn after_failure(failure: error.Error, usual: Duration) -> Duration {
  max(usual, requested_wait(failure))
}
