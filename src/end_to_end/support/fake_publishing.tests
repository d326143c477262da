// The publishing service, which keeps all that the public has been shown.
import json
import server/scenarios { FakeResponse }

pub data FakePublishing { snapshots: List<Text> = [] }

pub fn FakePublishing.latest(self) -> FakeResponse {
  body = @snapshots.last() else return FakeResponse { status: 404 }
  FakeResponse { body: "\{\"sequence\":{@snapshots.size},\"snapshot\":{body}}" }
}

// A snapshot that becomes public has to be news, and take no precinct back.
pub fn FakePublishing.accept(edit self, sequence: Str, body: Text) -> FakeResponse {
  if sequence != "{@snapshots.size + 1}" { return FakeResponse { status: 409 } }

  if @snapshots.last() is some(previous) {
    expect body != previous

    revisions = revisions_in(body)
    for precinct, was in revisions_in(previous) {
      expect revisions.get(precinct) is some(now) and now >= was
    }
  }

  @snapshots.push(body)
  FakeResponse { status: 201 }
}

// Stands in for an earlier run that published this.
pub fn FakePublishing.show(edit self, take snapshot: Text) { @snapshots.push(snapshot) }

// The revision of each precinct that a snapshot counts or quarantines.
pub fn revisions_in(body: Str) -> Map<Text, Int> {
  {
    sent = json.parse(body)
    var revisions = sent.at("counted").decode<Map<Text, Int>>()
    for entry in sent.at("missing").entries() {
      revisions[entry.name] = entry.value.at("revision").opt_int() else continue
    }

    revisions
  } catch e {
    panic("{e}")
  }
}
