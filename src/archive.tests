import file_details
import json
import system { FakeDisk, FileTime }
import tasks
import ./samples { sample_election, sound_file, unsound_file }

with Fs, Disk, FileInfo, FileControl = FakeDisk.new()

fn Archive.add(self, precinct: Str, revision: Revision, file: Str) {
  @save(FileId.of(precinct, revision, file), file)
}

test "a later run gets each precinct's newest revision, sound or not" {
  saved = Archive.open("state", sample_election())
  for revision in [10, 9] {
    saved.add("p1", revision, sound_file("p1", revision, ada: 1))
  }

  saved.add("p2", 2, unsound_file("p2", 2, ada: 1))
  saved.add("p2", 1, sound_file("p2", 1, ada: 1))

  reports = saved.restore_tally(sample_election()).reports
  expect reports.keys() == ["p1", "p2"]
  expect reports["p1"].revision == 10 and reports["p1"].verdict is some(:sound(_))
  expect reports["p2"].revision == 2 and reports["p2"].verdict is some(:unsound(_))
}

test "other files, and other elections, are left alone" {
  other = Election { ..sample_election(), id: "rehearsal" }
  Archive.open("state", other).add("p1", 1, sound_file("p1", 1, ada: 1))

  saved = Archive.open("state", sample_election())
  hash = FileId.of("p1", 1, "").sha256
  for name in [
    "p1.{hash}.json",
    "p1.0.{hash}.json",
    "p1.07.{hash}.json",
    "p1.1.{hash}.json.bak",
    ".p1.1.{hash}.json",
    "p9.1.{hash}.json",
    "p1.1.{hash}.tmp",
    "p1.1.json",
    "p1.1.copy.json",
  ] {
    io.save("state/e1/{name}", "")
  }

  expect saved.restore_tally(sample_election()).reports.is_empty()
}

test "mending the election file lifts a quarantine that it caused" {
  misspelled = json.decode<Election>(samples.election_file.replace("Ada", "Adda"))
  saved = Archive.open("state", misspelled)
  saved.add("p1", 1, sound_file("p1", 1, ada: 1))
  expect saved.restore_tally(misspelled).reports["p1"].verdict is some(:unsound(_))
  expect saved.restore_tally(sample_election()).reports["p1"].verdict is some(:sound(_))
}

test "a file that has changed isn't judged, and the revision before it doesn't stand in" {
  saved = Archive.open("state", sample_election())
  saved.add("p1", 1, sound_file("p1", 1, ada: 1))
  id = FileId.of("p1", 2, unsound_file("p1", 2, ada: 1))
  saved.save(id, each(sound_file("p1", 2, ada: 1), "junk", ""))

  var restored = saved.restore_tally(sample_election())
  expect restored.reports["p1"] == tally.Report { revision: 2, sha256: id.sha256, verdict: none }
  expect restored.standing(id) == :needed
  expect restored.receive("p1", 1, sound_file("p1", 1, ada: 1)) is none
}

test "of two files with one revision number, a later run gets the one that was saved first" {
  (first, second) = each((1, 2), (2, 1))
  saved = Archive.open("state", sample_election())
  for ada in [first, second] {
    saved.add("p1", 1, sound_file("p1", 1, ada))
    _ = tasks.sleep(1s)
  }

  expect saved.restore_tally(sample_election()).reports["p1"].sha256
    == FileId.of("p1", 1, sound_file("p1", 1, first)).sha256
}

test "of two files with one revision number, one that can't be looked up gives way" {
  (good, bad) = each((1, 2), (2, 1))
  saved = Archive.open("state", sample_election())
  for ada in [good, bad] { saved.add("p1", 1, sound_file("p1", 1, ada)) }

  Fs.denied = ["state/e1/{file_name(FileId.of("p1", 1, sound_file("p1", 1, bad)))}"]
  expect saved.restore_tally(sample_election()).reports["p1"].sha256
    == FileId.of("p1", 1, sound_file("p1", 1, good)).sha256
}

test "what a later run counts outlasts a power cut, even if its save never finished" {
  saved = Archive.open("state", sample_election())
  Fs.failing_changes = [each(0..10)]
  saved.add("p1", 1, sound_file("p1", 1, ada: 1)) catch _ {}
  Fs.failing_changes = []

  counted = Archive.open("state", sample_election()).restore_tally(sample_election())
  Disk.restart(each(0..4))
  expect saved.restore_tally(sample_election()).reports == counted.reports
}

test "a disk that can't sync a folder can still be used" {
  Fs.can_sync_folders = false
  saved = Archive.open("state", sample_election())
  saved.add("p1", 1, sound_file("p1", 1, ada: 1))
  expect saved.restore_tally(sample_election()).reports.keys() == ["p1"]
}

// ## Drawn folders

type Few = Int where 1 <= it <= 3
type Small = Int where 1 <= it <= 4
type Condition = intact | changed | unreadable

// A file that's copied into the folder with its time, and that a worker may have fetched again
// since. There's no precinct p4, and two files may have one revision number.
data Drawn {
  precinct: Small,
  revision: Small,
  ada: Small,
  is_sound: Bool,
  modified: Few,
  condition: Condition,
  is_saved_again: Bool,
}

fn Drawn.file(self) -> Text {
  precinct = "p{@precinct}"
  if @is_sound {
    sound_file(precinct, @revision, @ada)
  } else {
    unsound_file(precinct, @revision, @ada)
  }
}

fn Drawn.id(self) -> FileId { FileId.of("p{@precinct}", @revision, @file()) }

// Returns the files that the folder then has, since a later one replaces another of the same name.
fn fill_folder(drawn: [Drawn]) -> List<Drawn> {
  io.make_folders("state")
  files = Map.of(drawn, one => (one.id(), one)).values()
  for one in files {
    saved = Archive.open("state", sample_election())
    saved.save(one.id(), if one.condition is :changed { "junk" } else { one.file() })
    time = FileTime.from_seconds(one.modified)
    file_details.set_times(saved.path(one.id()), time, time)

    if one.is_saved_again { saved.save(one.id(), one.file()) }
    if one.condition is :unreadable { Fs.denied.push("state/e1/{file_name(one.id())}") }
  }

  files
}

test "the earliest file under the newest revision stands, then the lowest hash" (
  drawn: List<Drawn>,
) {
  // With one precinct, files often share a revision. One that can't be looked up has no time.
  files = fill_folder(drawn.map(one => Drawn { ..one, precinct: 1 }))
  first = files.min_by(one => {
    time = if one.condition is :unreadable { Int.max_value() } else { one.modified }
    (-one.revision, time, one.id().sha256)
  }) else return

  is_damaged =
    first.condition is :unreadable or (first.condition is :changed and not first.is_saved_again)
  saved = Archive.open("state", sample_election())
  for found in [
    Archive.peek_tally("state", sample_election()),
    saved.restore_tally(sample_election()),
  ] {
    expect found.reports["p1"].sha256 == first.id().sha256
    expect (found.reports["p1"].verdict is none) == is_damaged
  }
}

test "a peek finds what a later run would, and changes nothing" (drawn: List<Drawn>) {
  _ = fill_folder(drawn)
  changes = Fs.changes_tried
  seen = Archive.peek_tally("state", sample_election())
  expect Fs.changes_tried == changes

  restored = Archive.open("state", sample_election()).restore_tally(sample_election())
  expect seen.reports == restored.reports
}

// ## Peeking

test "a peek doesn't make the election's folder, or the one that it's in" {
  expect Archive.peek_tally("state", sample_election()) fails io.Error { reason: :missing, .. }
  expect not io.exists("state")

  io.make_folders("state")
  expect Archive.peek_tally("state", sample_election()).reports.is_empty()
  expect not io.exists("state/e1")
}

test "a folder that can't be listed doesn't pass for an empty one" {
  match each(0..4) {
    0 => Fs.write_file("state", "")
    1 => Fs.write_file("state/e1", "")
    2 => {
      io.make_folders("state")
      file_details.make_symlink("gone", "state/e1")
    }
    else => {
      _ = Archive.open("state", sample_election())
      Fs.denied = ["state/e1"]
    }
  }

  expect Archive.peek_tally("state", sample_election()) fails io.Error { .. }
}
