// Listing and downloading results, from a collection service that may be slow or failing.
import server/scenarios {
  Behavior, FakeResponse, Peers, checkpoint, read_file, set_peer, set_peer_behavior, wait,
}
import /src/main { with_services }
import /src/samples { sound_file }
import ./support/commands { logs, start_worker }
import ./support/public { expect_public, public_view }
import ./support/services { Services }
import ./support/uploads { Upload, sound, unsound }

with scenarios
with Peers = Services {}

test "it downloads each file once, saves it and says what became of it" {
  with_services(() => {
    Peers.collection.add_all([sound("p1", 1, 10), unsound("p2", 1, 5), sound("p9", 1, 1)])

    since = checkpoint()
    worker = start_worker("--downloads 1")
    wait(30s)
    expect worker.stderr().lines().filter(line => not line.starts_with("published")) == [
      "starting with results from 0 of 3 precincts",
      `skipped a listed file: "p9 isn't an expected precinct"`,
      "precinct p1 revision 1 is counted",
      "precinct p2 revision 1 is quarantined: "
        + `"Mayor: 8 votes + 2 blank + 1 spoiled = 11, but 12 ballots were cast; `
        + `Levy: 7 votes + 4 blank + 0 spoiled = 11, but 12 ballots were cast"`,
    ]
    expect since.outgoing_calls("GET /elections/e1/results/").size == 2
    expect read_file(sound("p1", 1, 10).saved_as()) == sound_file("p1", 1, 10)
  })
}

test "it downloads several files at once, up to the limit" {
  with_services(() => {
    for name in ["p1", "p2", "p3"] {
      Peers.collection.add(Upload { ..sound(name, 1, 10), delay_ms: 4000 })
    }

    worker = start_worker("--downloads 2")
    wait(6s)
    expect worker.stderr().count("is counted") == 2
    wait(4s)
    expect worker.stderr().count("is counted") == 3
  })
}

test "a download that stalls, fails or is damaged is tried again, and isn't quarantined" {
  mishap = each(
    FakeResponse { delay_ms: 3_600_000 },
    FakeResponse { status: 0 },
    FakeResponse { status: 404 },
    FakeResponse { status: 500 },
    FakeResponse { body: "<html>Sign in to the guest network</html>" },
  )
  with_services(() => {
    Peers.collection.add(Upload { ..sound("p1", 1, 10), mishaps: [mishap, mishap, mishap] })
    worker = start_worker("--timeout 2s")
    expect logs(worker, 20s, "p1 revision 1 is counted")
    expect worker.stderr().contains("can't import p1 revision 1, and will try again")
    expect not worker.stderr().contains("quarantined")
  })
}

test "it outlasts a collection service that's down or stalled" {
  with_services(() => {
    Peers.collection.add(sound("p1", 1, 10))
    set_peer("collection", each(:down, :stall, :status(401)))
    worker = start_worker()
    wait(1m)
    expect worker.stderr().contains("can't list the results")

    set_peer("collection", :ok)
    expect logs(worker, 20s, "p1 revision 1 is counted")
  })
}

test "it waits as long as a busy service asks, up to five minutes" {
  (asked, waited) = each((60, 1m), (80_000, 5m))
  options = each("", "--downloads 1")
  with_services(() => {
    busy = FakeResponse { status: 429, headers: [("retry-after", "{asked}")] }
    Peers.collection.add(Upload { ..sound("p1", 1, 10), mishaps: [busy] })
    worker = start_worker(options)
    expect not logs(worker, waited - 1s, "is counted")
    expect logs(worker, 5s, "is counted")
  })
}

test "a Retry-After on a listing or a snapshot puts off that call, for up to five minutes" {
  (asked, waited) = each((60, 1m), (80_000, 5m))
  service = each("collection", "publishing")
  with_services(() => {
    Peers.collection.add(sound("p1", 1, 10))
    set_peer_behavior(service, Behavior {
      response: :status(503),
      headers: [("retry-after", "{asked}")],
    })

    _ = start_worker()
    wait(1s)
    set_peer_behavior(service, Behavior {})
    wait(waited - 2s)
    expect not public_view().contains("p1")
    expect_public("p1@1 Ada=10")
  })
}
