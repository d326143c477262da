import json
import system { FakeDisk }
import ./samples { sample_election, sound_file, unsound_file }

with Fs, Disk, FileInfo, FileControl = FakeDisk.new()

fn Archive.add(self, precinct: Str, revision: Revision, file: Str) {
  @save(FileId.of(precinct, revision, file), file)
}

test "a later run gets each precinct's newest revision, sound or not" {
  saved = Archive.open("state", sample_election())
  for revision in [10, 9] {
    saved.add("p1", revision, sound_file("p1", revision, ada: 1))
  }

  saved.add("p2", 2, unsound_file("p2", 2, ada: 1))
  saved.add("p2", 1, sound_file("p2", 1, ada: 1))

  reports = saved.restore(sample_election()).reports
  expect reports.keys() == ["p1", "p2"]
  expect reports["p1"].revision == 10 and reports["p1"].verdict is :sound(_)
  expect reports["p2"].revision == 2 and reports["p2"].verdict is :unsound(_)
}

test "other files, and other elections, are left alone" {
  other = Election { ..sample_election(), id: "rehearsal" }
  Archive.open("state", other).add("p1", 1, sound_file("p1", 1, ada: 1))

  saved = Archive.open("state", sample_election())
  for name in ["p1.json", "p1.0.json", "p1.07.json", "p1.1.json.bak", ".p1.1.json", "p9.1.json"] {
    io.save("state/e1/{name}", "")
  }

  expect saved.restore(sample_election()).reports.is_empty()
}

test "mending the election file lifts a quarantine that it caused" {
  misspelled = json.decode<Election>(samples.election_file.replace("Ada", "Adda"))
  saved = Archive.open("state", misspelled)
  saved.add("p1", 1, sound_file("p1", 1, ada: 1))
  expect saved.restore(misspelled).reports["p1"].verdict is :unsound(_)
  expect saved.restore(sample_election()).reports["p1"].verdict is :sound(_)
}
