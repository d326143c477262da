// What the public is shown as results arrive, while either service may be slow or failing.
import server/scenarios {
  Behavior, FakeResponse, Peers, becomes_true, checkpoint, set_peer, set_peer_behavior, wait,
}
import /src/main { with_services }
import ./support/commands { logs, start_worker }
import ./support/public { expect_public, latest_snapshot, public_view }
import ./support/services { Services }
import ./support/uploads { Upload, sound, unsound }

with scenarios
with Peers = Services {}

test "election night: reports, a correction, a quarantine and its end" {
  with_services(() => {
    _ = start_worker()
    expect_public("Ada=0")

    Peers.collection.add_all([sound("p1", 1, 10), sound("p2", 1, 200)])
    expect_public("p1@1 p2@1 Ada=210")

    Peers.collection.add(sound("p1", 2, 7))
    expect_public("p1@2 p2@1 Ada=207")

    Peers.collection.add(unsound("p2", 2, 300))
    expect_public("p1@2 p2@2! Ada=7")

    Peers.collection.add(sound("p3", 1, 4000))
    expect_public("p1@2 p2@2! p3@1 Ada=4007")
    expect latest_snapshot().contains("but 307 ballots were cast")

    Peers.collection.add(sound("p2", 3, 301))
    expect_public("p1@2 p2@3 p3@1 Ada=4308")

    since = checkpoint()
    wait(1m)
    expect since.outgoing_calls("PUT").is_empty()
  })
}

test "a slow download of an older revision doesn't displace a newer one" {
  (correction, view) = each((sound("p1", 2, 7), "p1@2 Ada=7"), (unsound("p1", 2, 7), "p1@2! Ada=0"))
  with_services(() => {
    Peers.collection.add(Upload { ..sound("p1", 1, 10), delay_ms: 30_000 })
    worker = start_worker("--timeout 1m")
    wait(2s)
    Peers.collection.add(correction)
    expect_public(view)

    expect logs(worker, 30s, "p1 revision 1 came after a newer one")
    wait(15s)
    expect public_view() == view
  })
}

test "a precinct whose file always stalls doesn't hold up the others" {
  with_services(() => {
    Peers.collection.add(Upload { ..sound("p1", 1, 10), delay_ms: 3_600_000 })
    _ = start_worker("--downloads 1")
    wait(2s)
    Peers.collection.add(sound("p2", 1, 200))
    expect_public("p2@1 Ada=200", 20s)
  })
}

test "a precinct whose file only trickles in doesn't hold up the others" {
  with_services(() => {
    Peers.collection.add(sound("p1", 1, 10))
    set_peer_behavior("collection", Behavior {
      path: "/elections/e1/results/p1/",
      send_duration: 10m,
    })

    _ = start_worker("--downloads 1")
    wait(2s)
    Peers.collection.add(sound("p2", 1, 200))
    expect_public("p2@1 Ada=200", 20s)
  })
}

test "a precinct whose file always asks for a long wait doesn't hold up the others" {
  (status, options) = (each(429, 503), each("", "--downloads 1"))
  with_services(() => {
    busy = FakeResponse { status, headers: [("retry-after", "300")] }
    Peers.collection.add(Upload { ..sound("p1", 1, 10), mishaps: List.filled(20, busy) })
    since = checkpoint()
    _ = start_worker(options)
    wait(110s)
    Peers.collection.add(sound("p2", 1, 200))
    expect_public("p2@1 Ada=200")
    expect since.outgoing_calls("GET /elections/e1/results/p1/").size == 1

    Peers.collection.add(sound("p1", 2, 20))  // Nor does its own correction wait.
    expect_public("p1@2 p2@1 Ada=220")
  })
}

test "importing goes on while publishing fails, and the latest totals follow" {
  with_services(() => {
    set_peer("publishing", each(:down, :stall, :status(503), :status(404)))
    worker = start_worker()
    for revision in 1..=3 {
      Peers.collection.add(sound("p1", revision, revision))
      expect logs(worker, 10s, "p1 revision {revision} is counted")
    }

    set_peer("publishing", :ok)
    expect_public("p1@3 Ada=3", 20s)
    expect Peers.publishing.snapshots.size == 1 and worker.stderr().contains("can't publish")
  })
}

test "a failed fetch of the latest snapshot isn't taken to mean that nothing is public" {
  status = each(500, 403)
  path = "/elections/e1/snapshots/latest"
  with_services(() => {
    Peers.collection.add(sound("p1", 1, 10))
    set_peer_behavior("publishing", Behavior { path, response: :status(status) })
    since = checkpoint()
    worker = start_worker()
    wait(1m)
    expect worker.stderr().contains("can't publish, and will try again")
    expect since.outgoing_calls("PUT").is_empty()

    set_peer_behavior("publishing", Behavior { path })  // The service now answers with 404.
    expect_public("p1@1 Ada=10")
    expect since.outgoing_calls("PUT").size == 1
  })
}

test "a snapshot that's held up on its way doesn't displace a newer one" {
  with_services(() => {
    Peers.collection.add(sound("p1", 1, 10))
    _ = start_worker()
    expect_public("p1@1 Ada=10")

    set_peer_behavior("publishing", Behavior {
      path: "/elections/e1/snapshots/3",
      response: :late(1m),
    })

    since = checkpoint()
    Peers.collection.add(sound("p1", 2, 20))
    expect becomes_true(15s, () => since.outgoing_calls("PUT").size > 0)
    expect public_view() == "p1@1 Ada=10"

    Peers.collection.add(sound("p1", 3, 30))
    wait(10s)
    set_peer_behavior("publishing", Behavior { path: "/elections/e1/snapshots/3" })
    expect_public("p1@3 Ada=30")
    wait(2m)
    expect public_view() == "p1@3 Ada=30"
  })
}
