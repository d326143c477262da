// Stopping the worker, and picking up the work, perhaps with another folder or election file.
import json
import server/scenarios {
  Behavior, FakeResponse, Peers, becomes_true, checkpoint, set_peer, set_peer_behavior,
  start_command, wait, write_file,
}
import /src/main { with_services }
import /src/samples { election_file }
import ./support/commands { start_worker, stop, use_election }
import ./support/public { expect_public, public_view }
import ./support/services { Services }
import ./support/uploads { Upload, sound, unsound }

with scenarios
with Peers = Services {}

test "a signal stops it at once, and a later run fetches only what's left" {
  with_services(() => {
    Peers.collection.add(sound("p1", 1, 10))
    Peers.collection.add(unsound("p2", 1, 200))
    Peers.collection.add(Upload {
      ..sound("p3", 1, 4000),
      mishaps: [FakeResponse { delay_ms: 3_600_000 }],
    })

    first = start_worker("--interval 1m")
    wait(3s)
    first.signal(each(:term, :int))
    expect first.wait_for_exit(1s) == 0
    expect public_view() == "p1@1 p2@1! Ada=10"

    since = checkpoint()
    _ = start_worker()
    expect_public("p1@1 p2@1! p3@1 Ada=4010")
    expect since.outgoing_calls("GET /elections/e1/results/").size == 1
  })
}

test "it says so if it stops with results unpublished, and a later run needs only its folder" {
  with_services(() => {
    Peers.collection.add(sound("p1", 1, 10))
    set_peer("publishing", each(:stall, :down))
    first = start_worker()
    wait(3s)
    first.signal(:term)
    expect first.wait_for_exit(6s) == 1
    expect first.stderr().contains("the published totals may be behind")

    set_peer("publishing", :ok)
    set_peer("collection", :down)
    _ = start_worker()
    expect_public("p1@1 Ada=10")
  })
}

test "a run that has lost its folder publishes nothing until it has caught up" {
  report = each(sound("p2", 1, 200), unsound("p2", 1, 200))
  with_services(() => {
    Peers.collection.add(sound("p1", 1, 10))
    Peers.collection.add(Upload { ..report, delay_ms: 20_000 })
    first = start_worker("--timeout 1m")
    wait(30s)
    first.signal(:kill)
    published = Peers.publishing.snapshots.size

    Peers.collection.add(sound("p1", 2, 11))
    second = start_command("election.json elsewhere --timeout 1m")
    wait(15s)
    expect Peers.publishing.snapshots.size == published
    expect second.stderr().contains("a newer revision of p2 is public")

    expect becomes_true(15s, () => public_view().starts_with("p1@2 p2@1"))
  })
}

test "a precinct that the public has can't be dropped from the election file" {
  (report, view) =
    each((sound("p2", 1, 200), "p1@1 p2@1 Ada=210"), (unsound("p2", 1, 200), "p1@1 p2@1! Ada=10"))
  with_services(() => {
    Peers.collection.add_all([sound("p1", 1, 10), report])
    first = start_worker()
    expect_public(view)
    stop(first)

    use_election(election_file.replace(`"p2", `, ""))
    since = checkpoint()
    second = start_worker()
    wait(1m)
    expect since.outgoing_calls("PUT").is_empty()
    expect second.stderr().contains("p2 has public results, but isn't in the election file")
    stop(second)

    use_election(election_file)
    Peers.collection.add(sound("p2", 2, 300))
    _ = start_worker()
    expect_public("p1@1 p2@2 Ada=310")
  })
}

test "a restart with a mistake in the ballot takes no counted precinct from the public" {
  (part, slip) = each(("Mayor", "Mayer"), ("Ben", "Benn"), (`, "Ben"`, ""), (`"No"`, `"No", "X"`))
  with_services(() => {
    Peers.collection.add(sound("p1", 1, 10))
    first = start_worker()
    expect_public("p1@1 Ada=10")
    stop(first)

    use_election(election_file.replace(part, slip))
    since = checkpoint()
    second = start_worker()
    Peers.collection.add(sound("p2", 1, 200))
    wait(1m)
    stop(second)
    expect since.outgoing_calls("PUT").is_empty()
    expect second.stderr().contains("p1 is counted in public, but doesn't fit this election file")

    use_election(election_file)
    _ = start_worker()
    expect_public("p1@1 p2@1 Ada=210")
  })
}

// What's public here has no hashes, as an earlier version would have left it.
test "mending the ballot lifts a public quarantine that it caused" {
  with_services(() => {
    Peers.collection.add(sound("p1", 1, 10))
    Peers.publishing.show(
      `{"ballots_cast":0,"contests":[{"name":"Mayer","votes":{"Ada":0},"blank":0,"spoiled":0}],`
        + `"counted":{},`
        + `"missing":{"p1":{"revision":1,"reason":"Mayer: the contest is left out"}}}`
    )
    _ = start_worker()
    expect_public("p1@1 Ada=10")
  })
}

test "a snapshot from before contests had their own counts is replaced once, with no download" {
  with_services(() => {
    upload = sound("p1", 1, 10)
    Peers.collection.add(upload)
    write_file(upload.saved_as(), upload.file)
    Peers.publishing.show(
      `{"ballots_cast":16,"contests":[`
        + `{"name":"Mayor","votes":{"Ada":10,"Ben":3},"blank":2,"spoiled":1},`
        + `{"name":"Levy","votes":{"Yes":2,"No":10},"blank":4,"spoiled":0}],`
        + `"counted":{"p1":1},"missing":{"p2":{"reason":"no results have arrived"},`
        + `"p3":{"reason":"no results have arrived"}},"sha256":`
        + json.object().put("p1", upload.hash()).finish()
        + `}`
    )
    since = checkpoint()
    _ = start_worker()
    wait(1m)
    expect Peers.publishing.snapshots.size == 2 and public_view() == "p1@1 Ada=10"
    expect since.outgoing_calls("GET /elections/e1/results/").is_empty()
  })
}

test "a precinct that was expected by mistake, and never reported, can be dropped" {
  with_services(() => {
    use_election(election_file.replace(`"p3"`, `"p3", "p4"`))
    first = start_worker()
    expect becomes_true(5s, () => Peers.publishing.snapshots.any(body => body.contains("p4")))
    stop(first)

    use_election(election_file)
    _ = start_worker()
    wait(5s)
    expect Peers.publishing.snapshots.size == 2 and not Peers.publishing.snapshots[1].contains("p4")
  })
}

test "a listing that's behind the folder changes nothing, and the clerk is told once" {
  with_services(() => {
    Peers.collection.add(sound("p1", 1, 10))
    Peers.collection.add(sound("p1", 2, 20))
    worker = start_worker()
    expect_public("p1@2 Ada=20")

    stale = `{"results":[{"precinct":"p1","revision":1,"sha256":""}]}`
    set_peer_behavior("collection", Behavior { body: stale })
    since = checkpoint()
    wait(1m)
    expect public_view() == "p1@2 Ada=20"
    expect since.outgoing_calls("GET /elections/e1/results/").is_empty()
    expect worker.stderr().count("p1 revision 1 is older than the one that's saved") == 1
  })
}
