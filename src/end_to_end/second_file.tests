// Two files under one revision, of which the one that was saved first has to stand.
import server/scenarios {
  Behavior, CommandResult, HostProcess, Peers, checkpoint, read_file, set_disk_fault, set_peer,
  set_peer_behavior, start_command, wait, write_file,
}
import /src/main { with_saved, with_services }
import /src/samples { election_file }
import ./support/commands { logs, run_progress, start_worker, stop }
import ./support/public { expect_public, public_view }
import ./support/services { Services }
import ./support/uploads { Upload, sound, unsound }

with scenarios
with Peers = Services {}

const needs_new_revision = "p1 revision 1 isn't the file that first had that number"

// ## The collection service lists another file

test "a second file under a public revision is refused, in a later run too, and the clerk is told" {
  (first, second, view) = each(
    (sound("p1", 1, 10), sound("p1", 1, 99), "p1@1 Ada=10"),
    (sound("p1", 1, 10), unsound("p1", 1, 99), "p1@1 Ada=10"),
    (unsound("p1", 1, 10), sound("p1", 1, 99), "p1@1! Ada=0"),
  )
  with_services(() => {
    Peers.collection.add(first)
    worker = start_worker()
    expect_public(view)

    Peers.collection.reissue(second)
    since = checkpoint()
    wait(30s)
    stop(worker)
    later = start_worker()
    wait(30s)
    expect since.outgoing_calls("PUT").is_empty()
    expect since.outgoing_calls("GET /elections/e1/results/").is_empty()
    for run in [worker, later] { expect run.stderr().count(needs_new_revision) == 1 }

    Peers.collection.add(sound("p1", 2, 99))
    expect_public("p1@2 Ada=99")
  })
}

test "a worker that never had the first file doesn't publish a second one under its revision" {
  (first, second, view) = each(
    (sound("p1", 1, 10), sound("p1", 1, 99), "p1@1 Ada=10"),
    (sound("p1", 1, 10), unsound("p1", 1, 99), "p1@1 Ada=10"),
    (unsound("p1", 1, 10), sound("p1", 1, 99), "p1@1! Ada=0"),
    (unsound("p1", 1, 10), unsound("p1", 1, 99), "p1@1! Ada=0"),
  )
  with_services(() => {
    Peers.collection.add(first)
    worker = start_worker()
    expect_public(view)
    if each(true, false) { stop(worker) }

    Peers.collection.reissue(second)
    since = checkpoint()
    other = start_command("election.json elsewhere")
    wait(30s)
    expect since.outgoing_calls("PUT").is_empty()
    expect other.stderr().contains("p1 is public with another file under the same revision")

    Peers.collection.add(sound("p1", 2, 99))
    expect_public("p1@2 Ada=99")
  })
}

test "a second file that's listed during the first one's download isn't saved beside it" {
  with_services(() => {
    Peers.collection.add(Upload { ..sound("p1", 1, 10), delay_ms: 8000 })
    _ = start_worker()
    wait(1s)
    second = Upload { ..sound("p1", 1, 99), delay_ms: each(0, 8000) }
    Peers.collection.reissue(second)
    wait(30s)
    expect public_view() == "p1@1 Ada=10" and read_file(second.saved_as()) is none
  })
}

test "a second hash that's listed beside the first doesn't hide the file that's served" {
  with_services(() => {
    Peers.collection.add(sound("p1", 1, 10))
    Peers.collection.add(sound("p1", 1, 99))  // It's listed, but a download gets the first.
    if each(false, true) { Peers.collection.lists_newest_first = true }

    worker = start_worker()
    expect_public("p1@1 Ada=10")
    expect logs(worker, 10s, needs_new_revision)
  })
}

test "a listed hash that no download matched can still be mended" {
  with_services(() => {
    Peers.collection.add(sound("p1", 1, 10))
    wrong = `{"results":[{"precinct":"p1","revision":1,"sha256":"0"}]}`
    set_peer_behavior("collection", Behavior { body: wrong })
    expect logs(start_worker(), 5s, "doesn't have the listed SHA-256")

    set_peer_behavior("collection", Behavior {})
    expect_public("p1@1 Ada=10")
  })
}

// ## The first file is in the folder

const first_is_counted = "Mayor: 33% counted, 100 ballots\nLevy: 33% counted, 100 ballots\n"

test "a worker takes the file that another has saved, in place of a second one that's listed" {
  (first, second) = (sound("p1", 1, 94), sound("p1", 1, 24))
  is_public = each(true, false)
  can_be_fetched = each(true, false)
  with_services(() => {
    if not is_public { set_peer("publishing", :status(503)) }
    late = start_worker()
    wait(2s)
    Peers.collection.add(first)
    early = start_worker()
    expect logs(early, 1s, "p1 revision 1 is counted")

    Peers.collection.reissue(Upload {
      ..second,
      delay_ms: if can_be_fetched { 0 } else { 3_600_000 },
    })

    expect logs(late, 5s, "p1 revision 1 is counted")
    wait(20s)
    for worker in [early, late] {
      expect worker.stderr().count(needs_new_revision) == 1
      stop(worker)
    }

    expect read_file(second.saved_as()) is none
    expect run_progress() == CommandResult { stdout: first_is_counted }

    set_peer("publishing", :ok)
    Peers.collection.add(sound("p2", 1, 4))
    _ = start_worker()
    expect_public("p1@1 p2@1 Ada=98")
  })
}

test "a file that reaches the folder during a second one's download is the one that's taken" {
  (first, second) = (sound("p1", 1, 94), sound("p1", 1, 24))
  with_services(() => {
    Peers.collection.add(first)
    Peers.collection.reissue(Upload { ..second, delay_ms: 3000 })
    worker = start_worker("--interval 1m")
    wait(1s)
    write_file(first.saved_as(), first.file)
    expect logs(worker, 5s, needs_new_revision)
    expect_public("p1@1 Ada=94", 1m)
    expect read_file(second.saved_as()) is none and worker.stderr().count(needs_new_revision) == 1
  })
}

test "a second file doesn't stand in for a damaged one that reaches the folder" {
  (first, second) = (sound("p1", 1, 94), sound("p1", 1, 24))
  with_services(() => {
    worker = start_worker()
    wait(1s)
    write_file(first.saved_as(), "junk")
    Peers.collection.add(first)
    Peers.collection.reissue(second)
    Peers.collection.add(sound("p2", 1, 4))
    wait(30s)
    expect public_view() == "p2@1 Ada=4" and read_file(second.saved_as()) is none
    expect worker.stderr().count(first.hash()) == 1

    write_file(first.saved_as(), first.file)
    expect_public("p1@1 p2@1 Ada=98")
  })
}

test "a file that a failed save left in the folder stands, if a second one is listed" {
  (first, second) = (sound("p1", 1, 94), sound("p1", 1, 24))
  with_services(() => {
    _ = start_worker()
    wait(1s)
    set_disk_fault(:error_after(1))  // The file is synced, but not its name.
    Peers.collection.add(first)
    wait(4500ms)
    expect read_file(first.saved_as()) is not none

    Peers.collection.reissue(second)
    wait(20s)
    expect public_view() == "Ada=0"

    set_disk_fault(:ok)
    expect_public("p1@1 Ada=94")
  })
}

test "of several files under the newest revision, the earliest stands, and all are named" {
  uploads = [sound("p1", 1, 94), sound("p1", 1, 24), unsound("p1", 1, 44)]
  with_services(() => {
    for upload in uploads {
      write_file(upload.saved_as(), upload.file)
      wait(1s)
    }

    Peers.collection.add(uploads[0])
    Peers.collection.reissue(uploads[1])
    run = run_progress()
    expect run.exit_code == 0 and run.stdout == first_is_counted

    worker = start_worker()
    expect_public("p1@1 Ada=94")
    for upload in uploads {
      name = "p1.1.{upload.hash()}.json"
      expect run.stderr.contains(name) and worker.stderr().contains(name)
    }
  })
}

test "several files under an older revision aren't named" {
  uploads = [sound("p1", 1, 10), sound("p1", 1, 24), sound("p1", 2, 94)]
  with_saved(election_file, uploads, () => {
    expect run_progress() == CommandResult { stdout: first_is_counted }
  })
}

// ## Workers that race to save a revision
// Nothing is published until the race is over, since only the folder can say who won.

// Ada's votes in the one file that's saved as revision 1 of p1, if any is.
fn winning_votes() -> Int? {
  saved = [1, 2, 3].filter(ada => read_file(sound("p1", 1, ada).saved_as()) is not none)
  expect saved.size <= 1
  saved.first()
}

// The fake checks each snapshot that's sent, and a worker that has another file is held back.
fn expect_all_to_count(ada: Int, workers: [HostProcess]) {
  Peers.collection.settle_on(sound("p1", 1, ada))
  set_peer("publishing", :ok)
  expect_public("p1@1 Ada={ada}", 1m)
  later = start_worker()
  wait(10s)
  for worker in workers {
    expect not worker.stderr().contains("is public with another file")
  }

  expect not later.stderr().contains("can't")
  expect run_progress().stdout.starts_with("Mayor: 33% counted, {ada + 6} ballots")
}

fn race_two_downloads() -> List<HostProcess> {
  Peers.collection.reissue(Upload { ..sound("p1", 1, 1), delay_ms: 2000 })
  one = start_worker("--interval 3s")
  wait(1s)
  Peers.collection.reissue(Upload { ..sound("p1", 1, 2), delay_ms: 1000 })
  other = start_worker("--interval 3s")
  wait(2s)
  [one, other]
}

test "if two workers get different files at the same instant, both count the same one" {
  with_services(() => {
    set_peer("publishing", :down)
    set_disk_fault(:slow(20ms))
    workers = simulate(only: [], () => race_two_downloads())
    wait(10s)
    expect_all_to_count(winning_votes() else panic("one of them has saved its file"), workers)
  })
}

test "whatever fails, two workers that get different files save only one" {
  with_services(() => {
    set_peer("publishing", :down, optional: true)
    simulate(() => {
      for worker in race_two_downloads() { stop(worker) }
    })

    last = start_worker()
    wait(10s)
    expect_all_to_count(winning_votes() else panic("some run has saved a file"), [last])
  })
}

type Few = Int where 1 <= it <= 3
type Step = reissue(ada: Few, seconds: Few) | start | kill | pause(seconds: Few)
type Steps = List<Step> where it.size <= 10

test "however files are reissued and workers come and go, the first to be saved stands" (
  steps: Steps,
) {
  with_services(() => {
    set_peer("publishing", :down, optional: true)
    var workers: List<HostProcess> = [start_worker(), start_worker("--interval 2s")]
    var first: Int? = none
    wait(1s)  // They then see the first file at different times.
    for step in [Step.reissue(1, 1)] + steps {
      match step {
        :reissue(ada, seconds) =>
          Peers.collection.reissue(Upload { ..sound("p1", 1, ada), delay_ms: 1000 * (seconds - 1) })
        :start => workers.push(start_worker("--interval 3s"))
        :kill => if workers.size > 1 { workers.remove(0).signal(:kill) }
        :pause(seconds) => wait(1s * seconds)
      }

      wait(100ms)
      first = first else winning_votes()
    }

    wait(15s)
    expect first is none or first == winning_votes()
    expect_all_to_count(winning_votes() else panic("some worker has saved a file"), workers)
  })
}
