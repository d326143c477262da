import ./samples { sample_election, sound_file, unsound_file }

// The ballots that count for p1, if any do.
fn Tally.ballots(self) -> u32? {
  some(:sound(figures)) = (try @reports.get("p1")).verdict else return none
  figures.ballots_cast
}

test "an unsound correction quarantines the precinct until a sound one arrives" {
  var tally = Tally(sample_election())
  _ = tally.receive("p1", 1, sound_file("p1", 1, ada: 10))
  expect tally.ballots() == 16

  _ = tally.receive("p1", 2, unsound_file("p1", 2, ada: 20))
  expect tally.ballots() is none

  _ = tally.receive("p1", 3, sound_file("p1", 3, ada: 4))
  expect tally.ballots() == 10
}

test "a late, sound revision doesn't lift a quarantine" {
  var tally = Tally(sample_election())
  _ = tally.receive("p1", 2, unsound_file("p1", 2, ada: 20))
  expect tally.receive("p1", 1, sound_file("p1", 1, ada: 10)) is none
  expect tally.ballots() is none
}

test "a late, unsound revision doesn't start one" {
  var tally = Tally(sample_election())
  _ = tally.receive("p1", 2, sound_file("p1", 2, ada: 20))
  expect tally.receive("p1", 1, unsound_file("p1", 1, ada: 10)) is none
  expect tally.ballots() == 26
}

test "it needs a newer revision, and no other file with the one that it has" {
  var tally = Tally(sample_election())
  _ = tally.receive("p1", 2, "first")
  expect tally.standing(each(FileId.of("p1", 3, "first"), FileId.of("p2", 1, "first"))) == :needed
  expect tally.standing(FileId.of("p1", 2, "first")) == :held
  expect tally.standing(FileId.of("p1", 2, "second")) == :conflicting
  expect tally.standing(FileId.of("p1", 1, "second")) == :outdated
}

test "only a good copy takes a damaged file's place" {
  var tally = Tally(sample_election())
  tally.note_damaged(FileId.of("p1", 2, sound_file("p1", 2, ada: 10)))
  expect tally.receive("p1", 2, sound_file("p1", 2, ada: 20)) is none

  _ = tally.receive("p1", 2, sound_file("p1", 2, ada: 10))
  expect tally.ballots() == 16
}
