// Any failure at any point. The fake services check the rules on each snapshot that's sent.
import server/scenarios {
  Peers, becomes_true, main_host, set_peer, start_command, wait, write_file,
}
import /src/main { with_services, with_wards }
import ./support/commands { start_worker, stop }
import ./support/public { expect_public, expect_totals, north_and_south, public_view }
import ./support/services { Services }
import ./support/uploads { Upload, damaged_copies, harbor, north, sound, south, unsound }

with scenarios
with Peers = Services {}

fn send_in_results() {
  Peers.collection.add(Upload { ..sound("p1", 1, 10), delay_ms: 2500 })
  Peers.collection.add(sound("p2", 1, 200))
  wait(500ms)
  Peers.collection.add(sound("p1", 2, 20))
  Peers.collection.add(unsound("p2", 2, 300))
  wait(3s)
}

test "whatever fails, no snapshot breaks a rule, and a later run finishes the work" {
  with_services(() => {
    simulate(() => {
      worker = start_worker("--interval 1s")
      send_in_results()
      stop(worker)
    })

    _ = start_worker()
    expect_public("p1@2 p2@2! Ada=20", 1m)
  })
}

test "whatever fails, each ward adds up in every snapshot, and a later run finishes the work" {
  with_wards(() => {
    simulate(() => {
      worker = start_worker("--interval 1s")
      Peers.collection.add_all([north(), Upload { ..south(1, 90, 60), delay_ms: 1500 }])
      wait(500ms)
      Peers.collection.add_all([south(2, 60, 90), harbor()])
      wait(2s)
      stop(worker)
    })

    Peers.collection.add(south(3, 90, 60))
    _ = start_worker()
    expect_totals(south(3, 90, 60), none, north_and_south, 1m)
  })
}

// The later run can't fetch anything again, so it shows what was really on disk.
test "whatever fails, a file that was counted outlasts a power cut" {
  with_services(() => {
    Peers.collection.add_all([sound("p1", 1, 10), unsound("p2", 1, 200)])
    set_peer("publishing", :down, optional: true)
    log = simulate(() => {
      worker = start_worker()
      wait(2s)
      main_host().power_loss()
      worker.stderr()
    })

    set_peer("collection", :down, optional: true)
    set_peer("publishing", :ok)
    _ = start_worker()
    expect becomes_true(15s, () => Peers.publishing.snapshots.size > 0)
    if log.contains("p1 revision 1 is counted") { expect public_view().contains("p1@1 ") }
    if log.contains("p2 revision 1 is quarantined") { expect public_view().contains("p2@1! ") }
  })
}

test "whatever fails, neither a damaged file nor a second one changes a public revision" {
  with_services(() => {
    Peers.collection.add_all([sound("p1", 1, 10), sound("p2", 1, 200)])
    first = start_worker("--interval 1s")
    expect_public("p1@1 p2@1 Ada=210")
    stop(first)

    write_file(sound("p1", 1, 10).saved_as(), damaged_copies()[0])
    Peers.collection.reissue(sound("p2", 1, 999))
    simulate(() => {
      worker = start_worker("--interval 1s")
      Peers.collection.add(sound("p3", 1, 4000))
      wait(2s)
      stop(worker)
    })

    _ = start_worker()
    expect_public("p1@1 p2@1 p3@1 Ada=4210", 1m)
  })
}

test "two workers can run at once, in the same folder or not, while calls fail" {
  folder = each("state", "elsewhere")
  with_services(() => {
    for name in ["collection", "publishing"] { set_peer(name, :flaky(30)) }
    simulate(only: [], () => {
      _ = start_worker("--interval 1s --timeout 3s")
      _ = start_command("election.json {folder} --interval 700ms --timeout 3s")
      send_in_results()
      wait(5s)
    })

    for name in ["collection", "publishing"] { set_peer(name, :ok) }
    expect_public("p1@2 p2@2! Ada=20", 1m)
    wait(35s)  // A call that failed may still take effect in this time.
    expect public_view() == "p1@2 p2@2! Ada=20"
  })
}
