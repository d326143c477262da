// The latest revision that has arrived from each precinct.
import ./election { Election }
import ./snapshot { Snapshot }
import ./results { FileId, Revision, Verdict }

// There's no verdict while the saved file is damaged, since nobody can tell what it said.
pub data Report { revision: Revision, sha256: Text, verdict: Verdict? }

// How a file compares with the one that's held for its precinct.
pub type Standing =
  | needed
  | held
  | outdated
  | conflicting  // another file came first with its revision number

pub type Tally { pub readonly expected: Election, pub readonly reports: Map<Text, Report> = Map() }
  // Only sound figures are kept, and only under their own precinct and revision.
  claim every precinct, report in @reports {
    if report.verdict is some(:sound(figures)) {
      results.is_sound(figures, @expected)
        and figures.precinct == precinct
        and figures.revision == report.revision
    }
  }
  // No precinct is ever forgotten, or goes back to an older revision.
  claim every method {
    every precinct, was in (old self).reports {
      @reports.get(precinct) is some(now) and now.revision >= was.revision
    }
  }
  // Only a new revision can change a precinct's figures, or begin or end its quarantine.
  claim every method {
    every precinct, was in (old self).reports {
      if @reports.get(precinct) is some(now) and now.revision == was.revision {
        now.sha256 == was.sha256 and (was.verdict is none or identical(now, was))
      }
    }
  }

pub fn Tally.new(take expected: Election) -> Tally { Tally { expected } }

pub fn Tally.snapshot(self) -> Snapshot {
  claim snapshot.is_snapshot_of(result, self)

  Snapshot.of(self)
}

pub fn Tally.standing(self, file: FileId) -> Standing {
  claim (result is :needed) == is_needed(self, file)

  held = @reports.get(file.precinct) else return :needed
  if file.revision > held.revision { return :needed }
  if file.revision < held.revision { return :outdated }
  if file.sha256 != held.sha256 { return :conflicting }
  if held.verdict is none { :needed } else { :held }
}

// Replaces all that's known of the precinct with this file, sound or not, and returns the new
// report. Returns none if the file isn't needed.
pub fn Tally.receive(edit self, precinct: Text, revision: Revision, file: [u8]) -> Report? {
  claim (result is not none) == is_needed(old self, FileId.of(precinct, revision, file))
  claim if result is some(report) {
    @reports.get(precinct) == report
      and report.revision == revision
      and report.sha256 == FileId.of(precinct, revision, file).sha256
      and report.verdict == results.judge(@expected, precinct, revision, file)
  } else {
    identical(self, old self)
  }

  claim every other: Text {
    other == precinct or @reports.get(other) == (old @reports).get(other)
  }

  claim @expected == old @expected

  id = FileId.of(precinct, revision, file)
  if @standing(id) is not :needed { return none }

  report = Report {
    revision,
    sha256: id.sha256,
    verdict: results.judge(@expected, precinct, revision, file),
  }

  @reports[precinct] = report
  report
}

// Remembers which file had arrived, so that no older one is counted in its place.
pub fn Tally.note_damaged(edit self, id: FileId) {
  if not @reports.has(id.precinct) {
    @reports[id.precinct] = Report { revision: id.revision, sha256: id.sha256, verdict: none }
  }
}

// ## Terms for the claims

// It's the precinct's first file, a correction, or a good copy of one that was damaged.
spec fn is_needed(latest: Tally, file: FileId) -> Bool {
  held = latest.reports.get(file.precinct) else return true
  file.revision > held.revision
    or (file.revision == held.revision and file.sha256 == held.sha256 and held.verdict is none)
}
