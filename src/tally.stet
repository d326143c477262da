// The latest revision that has arrived from each precinct.
import ./election { Election }
import ./snapshot { Snapshot }
import ./results { FileId, Revision, Verdict }

// There's no verdict while the saved file is damaged, since nobody can tell what it said.
pub data Report { revision: Revision, sha256: Text, verdict: Verdict? }

pub type Tally { pub readonly expected: Election, pub readonly reports: Map<Text, Report> = Map() }
  // Only sound figures are kept, and only under their own precinct and revision.
  claim every precinct, report in @reports {
    if report.verdict is some(:sound(figures)) {
      results.is_sound(figures, @expected)
        and figures.precinct == precinct
        and figures.revision == report.revision
    }
  }
  // No precinct is ever forgotten, or goes back to an older revision.
  claim every method {
    every precinct, was in (old self).reports {
      @reports.get(precinct) is some(now) and now.revision >= was.revision
    }
  }

pub fn Tally.new(take expected: Election) -> Tally { Tally { expected } }

pub fn Tally.snapshot(self) -> Snapshot { Snapshot.of(self) }

// Whether a listed file is worth downloading.
pub fn Tally.needs(self, listed: FileId) -> Bool {
  held = @reports.get(listed.precinct) else return true
  if listed.revision == held.revision {
    return held.verdict is none or listed.sha256 != held.sha256
  }

  listed.revision > held.revision
}

pub fn Tally.is_past(self, listed: FileId) -> Bool {
  @reports.get(listed.precinct) is some(held) and held.revision > listed.revision
}

// Replaces all that's known of the precinct with this file, sound or not, and returns the new
// report. Returns none if a newer revision has already arrived.
pub fn Tally.receive(edit self, precinct: Text, revision: Revision, file: [u8]) -> Report? {
  claim (result is none) == ((old @reports).get(precinct) is some(was) and was.revision > revision)
  claim if result is some(report) {
    @reports.get(precinct) == report
      and report.revision == revision
      and report.verdict == results.judge(@expected, precinct, revision, file)
  } else {
    identical(self, old self)
  }

  claim every other: Text {
    other == precinct or @reports.get(other) == (old @reports).get(other)
  }

  claim @expected == old @expected

  if @reports.get(precinct) is some(held) and held.revision > revision { return none }

  report = Report {
    revision,
    sha256: FileId.of(precinct, revision, file).sha256,
    verdict: results.judge(@expected, precinct, revision, file),
  }

  @reports[precinct] = report
  report
}

// Remembers which file had arrived, so that no older one is counted in its place.
pub fn Tally.note_damaged(edit self, id: FileId) {
  if not @reports.has(id.precinct) {
    @reports[id.precinct] = Report { revision: id.revision, sha256: id.sha256, verdict: none }
  }
}
