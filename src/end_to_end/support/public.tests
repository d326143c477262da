// What the public sees of the latest snapshot.
import json
import server/scenarios { Peers, becomes_true }
import ./fake_publishing { revisions_in }
import ./services { Services }
import ./uploads { Upload }

with scenarios
with Peers = Services {}

pub fn latest_snapshot() -> Text {
  Peers.publishing.snapshots.last() else panic("something has been published")
}

// What the public sees, in brief, as in "p1@2 p2@1! Ada=10", where p2 is quarantined.
pub fn public_view() -> Text {
  body = Peers.publishing.snapshots.last() else return "nothing"
  sent = json.parse(body) catch e { panic("a snapshot is JSON") }
  var view = ""
  for name in ["p1", "p2", "p3"] {
    if sent.at("counted").at(name).as_int() is some(n) { view += "{name}@{n} " }
    if sent.at("missing").at(name).at("revision").as_int() is some(n) { view += "{name}@{n}! " }
  }

  ada = sent.at("contests").item(0).at("votes").at("Ada").as_int()
    else panic("Ada is on the ballot")
  view + "Ada={ada}"
}

pub fn expect_public(view: Str, limit: Duration = 15s) {
  _ = becomes_true(limit, () => public_view() == view)
  expect public_view() == view
}

// ## The county with wards

// A contest's first choice, second choice, blank and spoiled ballots.
fn row_in(contest: json.Node) -> List<Int> {
  votes = contest.at("votes").entries().map(choice => choice.value.int())
  votes + [contest.at("blank").int(), contest.at("spoiled").int()]
}

// The county's ballots, and a line for each contest.
fn totals_in(body: Str) -> List<Text> {
  sent = json.parse(body)
  var lines: List<Text> = ["{sent.at("ballots_cast").int()} ballots"]
  for contest in sent.at("contests").items() {
    lines.push(
      "{contest.at("name").text()} {row_in(contest)}, {contest.at("ballots_cast").int()} ballots, "
        + "{contest.at("precincts_counted").int()} of {contest.at("precincts_expected").int()}"
    )
  }

  lines
}

// Waits until this file is public, with this reason if it's quarantined.
pub fn expect_totals(upload: Upload, reason: Str?, totals: [Str], limit: Duration = 15s) {
  expect becomes_true(limit, () => {
    Peers.publishing.snapshots.last() is some(body)
      and revisions_in(body).get(upload.precinct) == upload.revision
      and (totals_in(body) catch e { panic("{e}") }).join("\n") == totals.join("\n")
  })

  sent = json.parse(latest_snapshot()) catch e { panic("{e}") }
  expect sent.at("missing").at(upload.precinct).at("reason").as_text() == reason
}

// The totals when the sound files of north and south are counted.
pub const north_and_south: [Str] = [
  "350 ballots",
  "Mayor [180, 164, 5, 1], 350 ballots, 2 of 3",
  "Ward 1 [140, 135, 14, 1], 290 ballots, 2 of 2",
  "Ward 2 [35, 20, 5, 0], 60 ballots, 1 of 2",
]
