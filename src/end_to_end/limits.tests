// The limits that README.md warns a clerk of, and that its ways out work.
import server/scenarios { Peers, checkpoint, start_command, write_file }
import /src/main { with_services }
import /src/samples { election_file }
import ./support/commands { logs, printed, run_progress, start_worker, stop, use_election }
import ./support/public { expect_public, latest_snapshot }
import ./support/services { Services }
import ./support/uploads { Upload, sound, unsound }

with scenarios
with Peers = Services {}

test "a rehearsal's folder shuts out the real revision 1, until it and its snapshots are gone" {
  (rehearsed, real) = (sound("p1", 1, 900), sound("p1", 1, 10))
  with_services(() => {
    write_file(rehearsed.saved_as(), rehearsed.file)
    Peers.collection.add(rehearsed)
    Peers.collection.reissue(real)
    first = start_worker()
    expect_public("p1@1 Ada=900")
    expect logs(first, 5s, "p1 revision 1 isn't the file that first had that number")
    stop(first)

    second = start_command("election.json elsewhere")
    expect logs(second, 15s, "p1 is public with another file under the same revision")

    Peers.collection.settle_on(real)
    Peers.publishing.snapshots = []
    expect_public("p1@1 Ada=10")
  })
}

test "a revision that's mistyped as 22 shuts out corrections until 23 is sent" {
  with_services(() => {
    Peers.collection.add(unsound("p1", 22, 10))
    worker = start_worker()
    expect_public("p1@22! Ada=0")

    Peers.collection.reissue(sound("p1", 3, 30))
    expect logs(worker, 10s, "p1 revision 3 is older than the one that's saved")

    Peers.collection.add(sound("p1", 23, 30))
    expect_public("p1@23 Ada=30")
  })
}

test "a correction that can't be fetched shows only in the log" {
  with_services(() => {
    Peers.collection.add_all([sound("p1", 1, 4), sound("p2", 1, 4), sound("p3", 1, 4)])
    worker = start_worker()
    expect_public("p1@1 p2@1 p3@1 Ada=12")

    since = checkpoint()
    Peers.collection.add(Upload { ..sound("p1", 2, 5), delay_ms: 3_600_000 })
    expect logs(worker, 20s, "can't import p1 revision 2")
    expect since.outgoing_calls("PUT").is_empty()
    expect run_progress()
      == printed(["Mayor: 100% counted, 30 ballots", "Levy: 100% counted, 30 ballots"])
  })
}

test "the log cuts a long reason, and the snapshot has all of it" {
  name = "M".repeat(1000)
  with_services(() => {
    use_election(election_file.replace("Mayor", name))
    Peers.collection.add(sound("p1", 1, 10))
    worker = start_worker()
    expect_public("p1@1! Ada=0")
    expect latest_snapshot().contains("{name}: the contest is left out")
    expect worker.stderr().contains("is quarantined") and not worker.stderr().contains("left out")
  })
}
