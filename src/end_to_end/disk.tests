// A disk that's full, refuses access or has damaged a saved file.
import server/scenarios {
  Behavior, Peers, checkpoint, main_host, read_file, set_disk_fault, set_peer, set_peer_behavior,
  wait, write_file,
}
import /src/main { with_services }
import ./support/commands { start_worker, stop }
import ./support/public { expect_public, public_view }
import ./support/services { Services }
import ./support/uploads { damaged_copies, sound, unsound }

with scenarios
with Peers = Services {}

test "a file isn't counted while the disk is full, and is once there's room" {
  with_services(() => {
    worker = start_worker()
    expect_public("Ada=0")

    set_disk_fault(:full)
    Peers.collection.add(sound("p1", 1, 10))
    wait(20s)
    expect public_view() == "Ada=0" and worker.stderr().contains("it can't be saved")

    set_disk_fault(:ok)
    expect_public("p1@1 Ada=10", 40s)
  })
}

test "a disk that has no locks can still be used" {
  with_services(() => {
    main_host().edit_disk(disk => { disk.has_flock = false })
    Peers.collection.add(sound("p1", 1, 10))
    _ = start_worker()
    expect_public("p1@1 Ada=10")
  })
}

test "nothing is saved while the folder can't be locked or listed, and the clerk is told" {
  with_services(() => {
    worker = start_worker()
    expect_public("Ada=0")

    main_host().edit_disk(disk => { disk.denied = ["state/e1"] })
    Peers.collection.add(sound("p1", 1, 10))
    wait(20s)
    expect public_view() == "Ada=0" and worker.stderr().contains("it can't be saved")

    main_host().edit_disk(disk => { disk.denied = [] })
    expect_public("p1@1 Ada=10", 40s)
  })
}

test "a saved file that was damaged is fetched again, and the public sees no change" {
  (upload, view) = each((sound("p1", 1, 10), "p1@1 Ada=10"), (unsound("p1", 1, 10), "p1@1! Ada=0"))
  damage = each(damaged_copies().filter(file => file != upload.file))
  with_services(() => {
    Peers.collection.add(upload)
    first = start_worker()
    expect_public(view)
    stop(first)

    write_file(upload.saved_as(), damage)
    set_peer_behavior("collection", Behavior { delay: 300ms })
    since = checkpoint()
    second = start_worker()
    wait(20s)
    expect since.outgoing_calls("PUT").is_empty()
    expect second.stderr().contains("has changed, and will be fetched again")
    expect read_file(upload.saved_as()) == upload.file

    Peers.collection.add(sound("p1", 2, 20))
    expect_public("p1@2 Ada=20")
  })
}

test "a damaged file that was never public is missing until it's fetched, and holds up no other" {
  damage = each(damaged_copies())
  with_services(() => {
    for upload in [sound("p1", 1, 10), sound("p2", 1, 200)] {
      Peers.collection.add(upload)
      write_file(upload.saved_as(), if upload.precinct == "p1" { damage } else { upload.file })
    }

    set_peer("collection", :down)
    _ = start_worker()
    expect_public("p2@1 Ada=200")
    expect Peers.publishing.snapshots[0].contains(
      `"p1":{"reason":"its results have to be fetched again"}`
    )

    set_peer("collection", :ok)
    expect_public("p1@1 p2@1 Ada=210")
  })
}

test "a saved file that can't be read holds up no other, and is fetched again" {
  with_services(() => {
    for upload in [sound("p1", 1, 10), sound("p1", 2, 20), sound("p2", 1, 200)] {
      Peers.collection.add(upload)
      write_file(upload.saved_as(), upload.file)
    }

    main_host().edit_disk(disk => { disk.denied = [sound("p1", 2, 20).saved_as()] })
    worker = start_worker()
    expect_public("p2@1 Ada=200")
    expect worker.stderr().contains("can't be read, and will be fetched again")

    main_host().edit_disk(disk => { disk.denied = [] })
    expect_public("p1@2 p2@1 Ada=220", 40s)
  })
}
