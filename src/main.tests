// These tests run the real main against fake services, on a simulated disk, network and clock.
import server/scenarios {
  CommandResult, HostProcess, Peers, becomes_true, checkpoint, main_host, peer_address, run_command,
  set_disk_fault, set_peer, start_command, wait, write_file,
}
import ./end_to_end/support/commands {
  logs, printed, run_progress, start_worker, stop, use_election,
}
import ./end_to_end/support/public { expect_public, expect_totals, north_and_south, public_view }
import ./end_to_end/support/services { Services }
import ./end_to_end/support/uploads { Upload, damaged_copies, harbor, north, sound, south, unsound }
import ./samples { election_file, mayor, sound_file, ward_2, ward_file, wards_file }

with scenarios
with Peers = Services {}

// ## Running the worker

pub fn with_services(scene: fn()) {
  settings: [Str] = [
    "COLLECTION_URL={peer_address("collection")}",
    "COLLECTION_TOKEN=collection-token",
    "PUBLISHING_URL={peer_address("publishing")}",
    "PUBLISHING_TOKEN=publishing-token",
  ]
  scenarios.run(
    main,
    autostart: false,
    settings: settings,
    files: [("election.json", election_file)],
    scene,
  )
}

pub fn with_wards(scene: fn()) {
  with_services(() => {
    use_election(wards_file)
    scene()
  })
}

// None of the services' settings are set.
pub fn with_saved(election: Str, uploads: [Upload], scene: fn()) {
  scenarios.run(main, autostart: false, files: [("election.json", election)], () => {
    for upload in uploads { write_file(upload.saved_as(), upload.file) }
    scene()
  })
}

// ## The command line

test "it doesn't start with a mistake in its options or its election" {
  with_services(() => {
    for option in ["--downloads 0", "--interval 0s", "--timeout 0s"] {
      expect run_command("election.json state {option}").exit_code == 2
    }

    use_election(election_file.replace("p2", "p1"))
    run = run_command("election.json state")
    expect run.exit_code == 2 and run.stderr.contains("lists a precinct twice")
  })
}

// ## Districts and splits

const north_only: [Str] = [
  "200 ballots",
  "Mayor [110, 86, 3, 1], 200 ballots, 1 of 3",
  "Ward 1 [100, 90, 10, 0], 200 ballots, 1 of 2",
  "Ward 2 [0, 0, 0, 0], 0 ballots, 0 of 2",
]

test "a night with wards: a split precinct, its corrections, and a district that's mended" {
  with_wards(() => {
    first = start_worker()
    Peers.collection.add_all([north(), south(1, 90, 60)])
    expect_totals(south(1, 90, 60), none, north_and_south)

    Peers.collection.add(south(2, 60, 90))
    swapped = "Ward 1: 85 votes + 4 blank + 1 spoiled = 90, but 60 ballots were cast; "
      + "Ward 2: 55 votes + 5 blank + 0 spoiled = 60, but 90 ballots were cast"
    expect_totals(south(2, 60, 90), swapped, north_only)

    Peers.collection.add(south(3, 90, 61))
    too_many = "the split's parts add up to 151, but 150 ballots were cast"
    expect_totals(south(3, 90, 61), too_many, north_only)

    Peers.collection.add(south(4, 90, 60))
    expect_totals(south(4, 90, 60), none, north_and_south)

    Peers.collection.add(harbor())
    misplaced = "Ward 1: the precinct doesn't vote in this contest; Ward 2: the contest is left out"
    expect_totals(harbor(), misplaced, north_and_south)
    stop(first)

    mended = wards_file
      .replace(`"south/a"`, `"south/a", "harbor"`)
      .replace(`"south/b", "harbor"`, `"south/b"`)
    use_election(mended)
    restarted = checkpoint()
    second = start_worker()
    expect_totals(harbor(), none, [
      "430 ballots",
      "Mayor [210, 214, 5, 1], 430 ballots, 3 of 3",
      "Ward 1 [184, 171, 14, 1], 370 ballots, 3 of 3",
      "Ward 2 [35, 20, 5, 0], 60 ballots, 1 of 1",
    ])
    wait(15s)
    stop(second)
    expect restarted.outgoing_calls("GET /elections/e1/results/").is_empty()

    moved =
      mended.replace(`"north", "south/a"`, `"south/a"`).replace(`"south/b"`, `"south/b", "north"`)
    use_election(moved)
    since = checkpoint()
    third = start_worker()
    wait(1m)
    expect since.outgoing_calls("PUT").is_empty()
    expect third.stderr().contains("north is counted in public, but doesn't fit this election file")
  })
}

// Each is a valid election file that south's sound file doesn't fit.
fn wrong_splits() -> List<Text> {
  [
    wards_file.replace(`["a", "b"]`, `["a", "b", "c"]`),
    wards_file.replace("south/a", "south"),
    wards_file.replace(`"splits": {"south": ["a", "b"]},`, "").replace("/a", "").replace("/b", ""),
  ]
}

test "mending a split lifts the quarantine that it caused, with no new download" {
  slip = each(wrong_splits())
  with_wards(() => {
    Peers.collection.add_all([north(), south(1, 90, 60)])
    use_election(slip)
    first = start_worker()
    expect logs(first, 5s, "south revision 1 is quarantined")
    stop(first)

    use_election(wards_file)
    since = checkpoint()
    _ = start_worker()
    expect_totals(south(1, 90, 60), none, north_and_south)
    wait(15s)
    expect since.outgoing_calls("GET /elections/e1/results/").is_empty()
  })
}

test "a restart with a mistake in a split takes no counted precinct from the public" {
  slip = each(wrong_splits())
  with_wards(() => {
    Peers.collection.add_all([north(), south(1, 90, 60)])
    first = start_worker()
    expect_totals(south(1, 90, 60), none, north_and_south)
    stop(first)

    use_election(slip)
    since = checkpoint()
    second = start_worker()
    wait(1m)
    expect since.outgoing_calls("PUT").is_empty()
    expect second.stderr().contains("south is counted in public, but doesn't fit")
  })
}

test "it makes no call if a district or a split has a mistake, and names it" {
  library = wards_file.replace("Ward 1", "Library")
  local = wards_file.replace(`{"name": "Mayor", "choices": ["Ada", "Ben"]},`, "")
  (file, message) = each(
    (
      wards_file.replace(`"south/b", "harbor"`, `"south/b", "harbor", "south/c"`),
      `the contest "Ward 2" lists south/c, which isn't a known precinct or part`,
    ),
    (
      library.replace(`"south/a"`, `"south/a", "south"`),
      "the contest Library lists both south and its part south/a",
    ),
    (
      wards_file.replace(`["a", "b"]`, `["a", "b"], "harbor": ["a"]`),
      "the split for harbor has fewer than two parts",
    ),
    (local.replace(`"south/b", `, ""), "the precinct or part south/b votes in no contest"),
  )
  with_wards(() => {
    use_election(file)
    since = checkpoint()
    run = run_command("election.json state")
    expect run.exit_code == 2 and run.stdout == ""
    expect run.stderr == "precincts: in the election file, {message}\n"
    expect since.outgoing_calls("GET").is_empty() and since.outgoing_calls("PUT").is_empty()
  })
}

// ## Progress

test "--progress prints a line for each contest, with its own precincts and ballots" {
  with_saved(wards_file, [north(), south(1, 90, 60)], () => {
    expect run_progress() == printed([
      "Mayor: 67% counted, 350 ballots",
      "Ward 1: 100% counted, 290 ballots",
      "Ward 2: 50% counted, 60 ballots",
    ])
  })
}

test "--progress doesn't count a quarantined precinct, even by an earlier revision" {
  with_saved(wards_file, [north(), south(1, 90, 60), south(2, 60, 90)], () => {
    expect run_progress() == printed([
      "Mayor: 33% counted, 200 ballots",
      "Ward 1: 50% counted, 200 ballots",
      "Ward 2: 0% counted, 0 ballots",
    ])
  })
}

test "--progress doesn't count a precinct with a bad count, even by an earlier revision" {
  file = sound_file("p1", 2, 10).replace(`"Ada": 10, "Ben": 3`, `"Ada": -1, "Ben": 14`)
  uploads = [sound("p1", 1, 10), Upload { precinct: "p1", revision: 2, file }, sound("p2", 1, 4)]
  with_saved(election_file, uploads, () => {
    expect run_progress()
      == printed(["Mayor: 33% counted, 10 ballots", "Levy: 33% counted, 10 ballots"])
  })
}

test "--progress counts the highest revision, whatever the other options are" {
  options = each("", "--downloads 2", "--interval 1h --timeout 1ms")
  file = ward_file("harbor", 1, 1200, [mayor([500, 700, 0, 0]), ward_2([640, 550, 9, 1])])
  uploads = [north(), south(1, 90, 60), south(9, 60, 90), south(10, 90, 60)]
  with_saved(wards_file, uploads + [Upload { ..harbor(), file }], () => {
    expect run_progress(options) == printed([
      "Mayor: 100% counted, 1550 ballots",
      "Ward 1: 100% counted, 290 ballots",
      "Ward 2: 100% counted, 1260 ballots",
    ])
  })
}

test "--progress names a damaged file, and doesn't count its precinct" {
  file = north().file.replace(`"revision": 1`, `"revision": 2`)
  correction = Upload { precinct: "north", revision: 2, file }
  with_saved(wards_file, [north(), south(1, 90, 60), correction], () => {
    if each(true, false) {
      write_file(correction.saved_as(), file.first_bytes(40))
    } else {
      main_host().edit_disk(disk => { disk.denied = [correction.saved_as()] })
    }

    run = run_progress()
    expect CommandResult { ..run, stderr: "" } == printed([
      "Mayor: 33% counted, 150 ballots",
      "Ward 1: 50% counted, 90 ballots",
      "Ward 2: 50% counted, 60 ballots",
    ])
    expect run.stderr.lines().size == 1 and run.stderr.contains("isn't counted")
    expect run.stderr.contains("north.2.{correction.hash()}.json")
  })
}

test "--progress rounds a half up, and keeps the election file's order" {
  election = `{"id": "e1", "precincts": ["p1", "p2", "p3", "p4", "p5", "p6", "p7", "p8"],`
    + `"contests": [{"name": "Sheriff", "choices": ["Gus", "Hal"]}, {"name": "Levy",`
    + `"choices": ["Yes", "No"], "precincts": ["p1", "p2", "p3", "p4", "p5", "p6"]}]}`
  file = ward_file("p1", 1, 1, [
    `"Sheriff": {"votes": {"Gus": 1, "Hal": 0}, "blank": 0, "spoiled": 0}`,
    `"Levy": {"votes": {"Yes": 0, "No": 0}, "blank": 1, "spoiled": 0}`,
  ])
  with_saved(election, [Upload { precinct: "p1", revision: 1, file }], () => {
    expect run_progress()
      == printed(["Sheriff: 13% counted, 1 ballot", "Levy: 17% counted, 1 ballot"])
  })
}

test "--progress shows an empty count if the folder has only another election" {
  with_saved(wards_file, [], () => {
    write_file(north().saved_as().replace("/e1/", "/rehearsal/"), north().file)
    expect run_progress() == printed([
      "Mayor: 0% counted, 0 ballots",
      "Ward 1: 0% counted, 0 ballots",
      "Ward 2: 0% counted, 0 ballots",
    ])
  })
}

test "--progress refuses a folder that doesn't exist" {
  with_saved(wards_file, [north(), south(1, 90, 60)], () => {
    expect run_command("election.json staet --progress")
      == CommandResult { exit_code: 2, stderr: "precincts: \"staet\": no such file or folder\n" }
  })
}

test "--progress refuses the election's own folder, and suggests its parent" {
  upload = each(sound("p1", 1, 10), unsound("p2", 1, 10))
  folder = each("state/e1", "state/e1/")
  with_saved(election_file, [upload], () => {
    expect run_command("election.json {folder} --progress") == CommandResult {
      exit_code: 2,
      stderr: "precincts: {folder} looks like the election's own folder, so try its parent, state\n",
    }
  })
}

test "--progress ignores a saved result that lies beside the election's folder" {
  with_saved(election_file, [sound("p2", 1, 4)], () => {
    write_file(sound("p1", 1, 10).saved_as().replace("/e1/", "/"), sound("p1", 1, 10).file)
    expect run_progress()
      == printed(["Mayor: 33% counted, 10 ballots", "Levy: 33% counted, 10 ballots"])
  })
}

test "--progress doesn't take other files for a sign of the election's own folder" {
  with_saved(election_file, [], () => {
    write_file(sound("p9", 1, 10).saved_as().replace("/e1/", "/"), sound("p9", 1, 10).file)
    write_file("state/p1.1.json", sound("p1", 1, 10).file)
    expect run_progress()
      == printed(["Mayor: 0% counted, 0 ballots", "Levy: 0% counted, 0 ballots"])
  })
}

test "a worker that's given the election's own folder makes no such check" {
  with_services(() => {
    write_file(sound("p1", 1, 10).saved_as(), sound("p1", 1, 10).file)
    Peers.collection.add(sound("p2", 1, 200))
    _ = start_command("election.json state/e1")
    expect_public("p2@1 Ada=200")
  })
}

test "--progress refuses a faulty election file as the worker does" {
  faulty = wards_file.replace(`"south/b", "harbor"`, `"south/b", "harbor", "ridge"`)
  with_saved(faulty, [north(), south(1, 90, 60)], () => {
    run = run_progress()
    expect run.exit_code == 2 and run.stdout == "" and run.stderr.contains("lists ridge")
    expect run == run_command("election.json state")
  })
}

test "--progress makes no call and no change, even with the services' settings" {
  (folder, exit_code) = each(("state", 0), ("other", 0), ("absent", 2))
  with_services(() => {
    Peers.collection.add(sound("p1", 1, 10))
    write_file(sound("p1", 1, 10).saved_as(), "junk")
    write_file(sound("p2", 1, 200).saved_as(), sound("p2", 1, 200).file)
    write_file("other/notes.txt", "")

    changes = main_host().edit_disk(disk => disk.changes_tried)
    since = checkpoint()
    expect run_command("election.json {folder} --progress").exit_code == exit_code
    expect since.outgoing_calls("GET").is_empty() and since.outgoing_calls("PUT").is_empty()
    expect main_host().edit_disk(disk => disk.changes_tried) == changes
  })
}

test "--progress sees only whole revisions while a worker is saving them, and doesn't hinder it" {
  stages = [
    printed(["Mayor: 0% counted, 0 ballots", "Levy: 0% counted, 0 ballots"]),
    printed(["Mayor: 33% counted, 16 ballots", "Levy: 33% counted, 16 ballots"]),
    printed(["Mayor: 33% counted, 26 ballots", "Levy: 33% counted, 26 ballots"]),
  ]
  with_services(() => {
    write_file("state/notes.txt", "")
    set_disk_fault(:slow(20ms))  // Several looks then fall within each save.
    simulate(only: [], () => {
      worker = start_worker("--interval 200ms")
      for revision in 1..=2 {
        Peers.collection.add(sound("p1", revision, 10 * revision))
        var looks = List<HostProcess>()
        while not worker.stderr().contains("p1 revision {revision} is counted") {
          looks.push(start_command("election.json state --progress"))
          wait(30ms)
        }

        for look in looks {
          exit_code = look.wait_for_exit(10s) else panic("it doesn't wait for the worker")
          seen = CommandResult { exit_code, stdout: look.stdout(), stderr: look.stderr() }
          expect seen == stages[revision - 1] or seen == stages[revision]
        }

        expect run_progress() == stages[revision]
      }

      expect not worker.stderr().contains("can't")
    })

    expect_public("p1@2 Ada=20")
  })
}

// ## Any failure at any point
// The fake publishing service checks the rules on each snapshot that it's sent.

fn send_in_results() {
  Peers.collection.add(Upload { ..sound("p1", 1, 10), delay_ms: 2500 })
  Peers.collection.add(sound("p2", 1, 200))
  wait(500ms)
  Peers.collection.add(sound("p1", 2, 20))
  Peers.collection.add(unsound("p2", 2, 300))
  wait(3s)
}

test "whatever fails, no snapshot breaks a rule, and a later run finishes the work" {
  with_services(() => {
    simulate(() => {
      worker = start_worker("--interval 1s")
      send_in_results()
      stop(worker)
    })

    _ = start_worker()
    expect_public("p1@2 p2@2! Ada=20", 1m)
  })
}

test "whatever fails, each ward adds up in every snapshot, and a later run finishes the work" {
  with_wards(() => {
    simulate(() => {
      worker = start_worker("--interval 1s")
      Peers.collection.add_all([north(), Upload { ..south(1, 90, 60), delay_ms: 1500 }])
      wait(500ms)
      Peers.collection.add_all([south(2, 60, 90), harbor()])
      wait(2s)
      stop(worker)
    })

    Peers.collection.add(south(3, 90, 60))
    _ = start_worker()
    expect_totals(south(3, 90, 60), none, north_and_south, 1m)
  })
}

// The later run can't fetch anything again, so it shows what was really on disk.
test "whatever fails, a file that was counted outlasts a power cut" {
  with_services(() => {
    Peers.collection.add_all([sound("p1", 1, 10), unsound("p2", 1, 200)])
    set_peer("publishing", :down, optional: true)
    log = simulate(() => {
      worker = start_worker()
      wait(2s)
      main_host().power_loss()
      worker.stderr()
    })

    set_peer("collection", :down, optional: true)
    set_peer("publishing", :ok)
    _ = start_worker()
    expect becomes_true(15s, () => Peers.publishing.snapshots.size > 0)
    if log.contains("p1 revision 1 is counted") { expect public_view().contains("p1@1 ") }
    if log.contains("p2 revision 1 is quarantined") { expect public_view().contains("p2@1! ") }
  })
}

test "whatever fails, neither a damaged file nor a second one changes a public revision" {
  with_services(() => {
    Peers.collection.add_all([sound("p1", 1, 10), sound("p2", 1, 200)])
    first = start_worker("--interval 1s")
    expect_public("p1@1 p2@1 Ada=210")
    stop(first)

    write_file(sound("p1", 1, 10).saved_as(), damaged_copies()[0])
    Peers.collection.reissue(sound("p2", 1, 999))
    simulate(() => {
      worker = start_worker("--interval 1s")
      Peers.collection.add(sound("p3", 1, 4000))
      wait(2s)
      stop(worker)
    })

    _ = start_worker()
    expect_public("p1@1 p2@1 p3@1 Ada=4210", 1m)
  })
}

test "two workers can run at once, in the same folder or not, while calls fail" {
  folder = each("state", "elsewhere")
  with_services(() => {
    for name in ["collection", "publishing"] { set_peer(name, :flaky(30)) }
    simulate(only: [], () => {
      _ = start_worker("--interval 1s --timeout 3s")
      _ = start_command("election.json {folder} --interval 700ms --timeout 3s")
      send_in_results()
      wait(5s)
    })

    for name in ["collection", "publishing"] { set_peer(name, :ok) }
    expect_public("p1@2 p2@2! Ada=20", 1m)
    wait(35s)  // A call that failed may still take effect in this time.
    expect public_view() == "p1@2 p2@2! Ada=20"
  })
}
