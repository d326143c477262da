// What `--progress` prints, and that it only reads.
import json
import server/scenarios {
  CommandResult, HostProcess, Peers, checkpoint, main_host, run_command, set_disk_fault,
  start_command, wait, write_file,
}
import /src/main { with_saved, with_services }
import /src/samples { election_file, mayor, sound_file, ward_2, ward_file, wards_file }
import ./support/commands { printed, run_progress, start_worker }
import ./support/public { expect_public }
import ./support/services { Services }
import ./support/uploads { Upload, harbor, north, sound, south, unsound }

with scenarios
with Peers = Services {}

test "--progress prints a line for each contest, with its own precincts and ballots" {
  with_saved(wards_file, [north(), south(1, 90, 60)], () => {
    expect run_progress() == printed([
      "Mayor: 67% counted, 350 ballots",
      "Ward 1: 100% counted, 290 ballots",
      "Ward 2: 50% counted, 60 ballots",
    ])
  })
}

test "--progress doesn't count a quarantined precinct, even by an earlier revision" {
  with_saved(wards_file, [north(), south(1, 90, 60), south(2, 60, 90)], () => {
    expect run_progress() == printed([
      "Mayor: 33% counted, 200 ballots",
      "Ward 1: 50% counted, 200 ballots",
      "Ward 2: 0% counted, 0 ballots",
    ])
  })
}

test "--progress doesn't count a precinct with a bad count, even by an earlier revision" {
  file = sound_file("p1", 2, 10).replace(`"Ada": 10, "Ben": 3`, `"Ada": -1, "Ben": 14`)
  uploads = [sound("p1", 1, 10), Upload { precinct: "p1", revision: 2, file }, sound("p2", 1, 4)]
  with_saved(election_file, uploads, () => {
    expect run_progress()
      == printed(["Mayor: 33% counted, 10 ballots", "Levy: 33% counted, 10 ballots"])
  })
}

test "--progress doesn't count a precinct whose correction has an extra field" {
  file = sound_file("p1", 2, 95).replace(`"contests"`, `"sent": "20:15", "contests"`)
  uploads = [sound("p1", 1, 94), Upload { precinct: "p1", revision: 2, file }, sound("p2", 1, 4)]
  with_saved(election_file, uploads, () => {
    expect run_progress()
      == printed(["Mayor: 33% counted, 10 ballots", "Levy: 33% counted, 10 ballots"])
  })
}

test "--progress counts an unsplit precinct whose file has an empty set of parts" {
  file = sound_file("p1", 1, 94).replace(`"contests"`, `"splits": {}, "contests"`)
  uploads = [Upload { precinct: "p1", revision: 1, file }, sound("p2", 1, 4)]
  with_saved(election_file, uploads, () => {
    expect run_progress()
      == printed(["Mayor: 67% counted, 110 ballots", "Levy: 67% counted, 110 ballots"])
  })
}

test "--progress ignores a newer file that has no hash in its name" {
  with_saved(election_file, [sound("p1", 1, 94)], () => {
    write_file("state/e1/p1.2.json", sound_file("p1", 2, 24))
    expect run_progress()
      == printed(["Mayor: 33% counted, 100 ballots", "Levy: 33% counted, 100 ballots"])
  })
}

test "--progress counts the highest revision, whatever the other options are" {
  options = each("", "--downloads 2", "--interval 1h --timeout 1ms")
  file = ward_file("harbor", 1, 1200, [mayor([500, 700, 0, 0]), ward_2([640, 550, 9, 1])])
  uploads = [north(), south(1, 90, 60), south(9, 60, 90), south(10, 90, 60)]
  with_saved(wards_file, uploads + [Upload { ..harbor(), file }], () => {
    expect run_progress(options) == printed([
      "Mayor: 100% counted, 1550 ballots",
      "Ward 1: 100% counted, 290 ballots",
      "Ward 2: 100% counted, 1260 ballots",
    ])
  })
}

test "--progress names a damaged file, and doesn't count its precinct" {
  file = north().file.replace(`"revision": 1`, `"revision": 2`)
  correction = Upload { precinct: "north", revision: 2, file }
  with_saved(wards_file, [north(), south(1, 90, 60), correction], () => {
    if each(true, false) {
      write_file(correction.saved_as(), file.first_bytes(40))
    } else {
      main_host().edit_disk(disk => { disk.denied = [correction.saved_as()] })
    }

    run = run_progress()
    expect CommandResult { ..run, stderr: "" } == printed([
      "Mayor: 33% counted, 150 ballots",
      "Ward 1: 50% counted, 90 ballots",
      "Ward 2: 50% counted, 60 ballots",
    ])
    expect run.stderr.lines().size == 1 and run.stderr.contains("isn't counted")
    expect run.stderr.contains("north.2.{correction.hash()}.json")
  })
}

test "--progress rounds a half up, and keeps the election file's order" {
  election = `{"id": "e1", "precincts": ["p1", "p2", "p3", "p4", "p5", "p6", "p7", "p8"],`
    + `"contests": [{"name": "Sheriff", "choices": ["Gus", "Hal"]}, {"name": "Levy",`
    + `"choices": ["Yes", "No"], "precincts": ["p1", "p2", "p3", "p4", "p5", "p6"]}]}`
  file = ward_file("p1", 1, 1, [
    `"Sheriff": {"votes": {"Gus": 1, "Hal": 0}, "blank": 0, "spoiled": 0}`,
    `"Levy": {"votes": {"Yes": 0, "No": 0}, "blank": 1, "spoiled": 0}`,
  ])
  with_saved(election, [Upload { precinct: "p1", revision: 1, file }], () => {
    expect run_progress()
      == printed(["Sheriff: 13% counted, 1 ballot", "Levy: 17% counted, 1 ballot"])
  })
}

test "--progress reads 99% with 199 precincts of 200" {
  names = List.filled_by(200, at => "p{at}")
  election = election_file.replace(`["p1", "p2", "p3"]`, json.encode(names))
  with_saved(election, names[..199].map(name => sound(name, 1, 4)), () => {
    expect run_progress()
      == printed(["Mayor: 99% counted, 1990 ballots", "Levy: 99% counted, 1990 ballots"])
  })
}

test "--progress keeps a contest's name on one line" {
  file = sound_file("p1", 1, 94).replace("Mayor", `M\nN`)
  election = election_file.replace("Mayor", `M\nN`)
  with_saved(election, [Upload { precinct: "p1", revision: 1, file }], () => {
    expect run_progress()
      == printed(["M\u{FFFD}N: 33% counted, 100 ballots", "Levy: 33% counted, 100 ballots"])
  })
}

test "--progress shows an empty count if the folder has only another election" {
  with_saved(wards_file, [], () => {
    write_file(north().saved_as().replace("/e1/", "/rehearsal/"), north().file)
    expect run_progress() == printed([
      "Mayor: 0% counted, 0 ballots",
      "Ward 1: 0% counted, 0 ballots",
      "Ward 2: 0% counted, 0 ballots",
    ])
  })
}

test "--progress refuses a folder that doesn't exist" {
  with_saved(wards_file, [north(), south(1, 90, 60)], () => {
    expect run_command("election.json staet --progress")
      == CommandResult { exit_code: 2, stderr: "precincts: \"staet\": no such file or folder\n" }
  })
}

test "--progress refuses the election's own folder, and suggests its parent" {
  upload = each(sound("p1", 1, 10), unsound("p2", 1, 10))
  folder = each("state/e1", "state/e1/")
  with_saved(election_file, [upload], () => {
    expect run_command("election.json {folder} --progress") == CommandResult {
      exit_code: 2,
      stderr: "precincts: {folder} looks like the election's own folder, so try its parent, state\n",
    }
  })
}

test "--progress ignores a saved result that lies beside the election's folder" {
  with_saved(election_file, [sound("p2", 1, 4)], () => {
    write_file(sound("p1", 1, 10).saved_as().replace("/e1/", "/"), sound("p1", 1, 10).file)
    expect run_progress()
      == printed(["Mayor: 33% counted, 10 ballots", "Levy: 33% counted, 10 ballots"])
  })
}

test "--progress doesn't take other files for a sign of the election's own folder" {
  with_saved(election_file, [], () => {
    write_file(sound("p9", 1, 10).saved_as().replace("/e1/", "/"), sound("p9", 1, 10).file)
    write_file("state/p1.1.json", sound("p1", 1, 10).file)
    expect run_progress()
      == printed(["Mayor: 0% counted, 0 ballots", "Levy: 0% counted, 0 ballots"])
  })
}

test "a worker that's given the election's own folder makes no such check" {
  with_services(() => {
    write_file(sound("p1", 1, 10).saved_as(), sound("p1", 1, 10).file)
    Peers.collection.add(sound("p2", 1, 200))
    _ = start_command("election.json state/e1")
    expect_public("p2@1 Ada=200")
  })
}

test "--progress refuses a faulty election file as the worker does" {
  faulty = wards_file.replace(`"south/b", "harbor"`, `"south/b", "harbor", "ridge"`)
  with_saved(faulty, [north(), south(1, 90, 60)], () => {
    run = run_progress()
    expect run.exit_code == 2 and run.stdout == "" and run.stderr.contains("lists ridge")
    expect run == run_command("election.json state")
  })
}

test "--progress refuses a null district, and precincts that differ only by case" {
  (part, slip, problem) = each(
    (`"Ben"]`, `"Ben"], "precincts": null`, "null"),
    (`"p2"`, `"P1"`, "lists a precinct twice"),
  )
  with_saved(election_file.replace(part, slip), [sound("p1", 1, 94)], () => {
    run = run_progress()
    expect run.exit_code == 2 and run.stdout == "" and run.stderr.contains(problem)
  })
}

test "--progress refuses an invalid option, though it wouldn't use its value" {
  with_saved(election_file, [sound("p1", 1, 94)], () => {
    run = run_progress("--downloads 0")
    expect run.exit_code == 2 and run.stdout == "" and run.stderr.contains("--downloads")
  })
}

test "--progress makes no call and no change, even with the services' settings" {
  (folder, exit_code) = each(("state", 0), ("other", 0), ("absent", 2))
  with_services(() => {
    Peers.collection.add(sound("p1", 1, 10))
    write_file(sound("p1", 1, 10).saved_as(), "junk")
    write_file(sound("p2", 1, 200).saved_as(), sound("p2", 1, 200).file)
    write_file("other/notes.txt", "")

    changes = main_host().edit_disk(disk => disk.changes_tried)
    since = checkpoint()
    expect run_command("election.json {folder} --progress").exit_code == exit_code
    expect since.outgoing_calls("GET").is_empty() and since.outgoing_calls("PUT").is_empty()
    expect main_host().edit_disk(disk => disk.changes_tried) == changes
  })
}

test "--progress sees only whole revisions while a worker is saving them, and doesn't hinder it" {
  stages = [
    printed(["Mayor: 0% counted, 0 ballots", "Levy: 0% counted, 0 ballots"]),
    printed(["Mayor: 33% counted, 16 ballots", "Levy: 33% counted, 16 ballots"]),
    printed(["Mayor: 33% counted, 26 ballots", "Levy: 33% counted, 26 ballots"]),
  ]
  with_services(() => {
    write_file("state/notes.txt", "")
    set_disk_fault(:slow(20ms))  // Several looks then fall within each save.
    simulate(only: [], () => {
      worker = start_worker("--interval 200ms")
      for revision in 1..=2 {
        Peers.collection.add(sound("p1", revision, 10 * revision))
        var looks = List<HostProcess>()
        while not worker.stderr().contains("p1 revision {revision} is counted") {
          looks.push(start_command("election.json state --progress"))
          wait(30ms)
        }

        for look in looks {
          exit_code = look.wait_for_exit(10s) else panic("it doesn't wait for the worker")
          seen = CommandResult { exit_code, stdout: look.stdout(), stderr: look.stderr() }
          expect seen == stages[revision - 1] or seen == stages[revision]
        }

        expect run_progress() == stages[revision]
      }

      expect not worker.stderr().contains("can't")
    })

    expect_public("p1@2 Ada=20")
  })
}
