// The publishing service, which shows the public its latest snapshot. It numbers snapshots from 1,
// and takes a new one only under the next number. So a snapshot can only replace the very one that
// its sender compared it with, even if it's delayed on the way or another worker is running.
import error
import json { Json }
import web
import ./election { Id }
import ./pacing
import ./snapshot { Snapshot }

// This limits the reply that gives back the latest snapshot. With no limit, a wrong Content-Length
// could end the worker.
const max_reply_bytes = 256 << 20

// Each snapshot has to be read back before it's replaced, so one that's too large for that would
// stay public for good. The service's escapes can make it six times as long, and this leaves room
// for those, the rest of its reply and its spacing. The largest counties need under 1 MB, unless
// thousands of reasons each name hundreds of contests.
const max_sent_bytes = 40 << 20

type SentBytes = Int where it <= max_sent_bytes

pub type Publishing { api: web.Client, election: Id }

pub type Sequence = Int where 1 <= it < Int.max_value()
pub data Published is Json { sequence: Sequence, snapshot: Snapshot }

pub fn Publishing.from_env(election: Id, timeout: Duration) -> Publishing {
  api = web.from_env(url: "PUBLISHING_URL", bearer: "PUBLISHING_TOKEN")
  Publishing { api: pacing.with_timeout(api, timeout), election }
}

// Returns none if nothing has been published.
pub fn Publishing.latest(self) -> Published? {
  claim before web.Client.request(_, _, request) { request.max_body == max_reply_bytes }
  claim if succeeds and result is some(public) {
    any web.Response.parse_json<Published>(_) returned shown { identical(shown, public) }
  }

  // A reply needn't give its length, since JSON that's cut short can't be read.
  call = web.Request { max_body: max_reply_bytes, allow_close_delimited: true }
  response = @api.request(
    "/elections/{@election}/snapshots/latest",
    call,
  ) catch error.Error { cause: :missing, .. } {
    return none
  }

  response.parse_json<Published>()
}

// Fails with the service's 409 unless `sequence` is the next number.
pub fn Publishing.put(
  self,
  sequence: Int,
  totals: Snapshot,
  max_bytes: SentBytes = max_sent_bytes,
) {
  // What's sent can be read back, even if the service turns every byte into an escape such as
  // \u007f, and adds a mebibyte of its own.
  claim before web.Client.request(_, _, request) {
    request.body is :json(body) and 6 * body.size + (1 << 20) <= max_reply_bytes
  }

  // The JSON that's sent means just this snapshot, and goes to its number.
  claim before web.Client.request(_, path, request) {
    path == @address_of(sequence)
      and request.method == "PUT"
      and request.body is :json(body)
      and json.spells(body, totals)
      and body.size <= max_bytes
  }

  claim if succeeds { web.Client.request returned _ }

  encoded = json.encode(totals)
  if encoded.size > max_bytes {
    fail error.other(
      "the snapshot is too large to read back, so check the election file against the quarantines"
    )
  }

  call = web.Request { method: "PUT", body: :json(encoded) }
  _ = @api.request(@address_of(sequence), call)
}

fn Publishing.address_of(self, sequence: Int) -> Url {
  "/elections/{@election}/snapshots/{sequence}"
}
