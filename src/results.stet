// A precinct's result file, and the check that decides whether its votes may be counted.
import codec
import json { Json, RawJson }
import sha256
import ./election { Contest, Election, part_votes, precinct_votes }

// A precinct numbers its files from 1, and each correction has a higher number.
pub type Revision = Int where it >= 1

// One revision of one precinct. Only one file may stand under it, though several may be offered.
pub data RevisionId { precinct: Text, revision: Revision }

// Names one result file exactly. The hash is in lower-case hex.
pub data FileId is Json { precinct: Text, revision: Revision, sha256: Text }

pub fn FileId.of(precinct: Str, revision: Revision, file: [u8]) -> FileId {
  FileId { precinct, revision, sha256: codec.hex(sha256.sha256(file)) }
}

pub fn FileId.revision_id(self) -> RevisionId {
  // The schedule's claims rely on this, as its code does.
  claim result.precinct == @precinct and result.revision == @revision

  RevisionId { precinct: @precinct, revision: @revision }
}

pub fn FileId.names(self, file: [u8]) -> Bool { @sha256 == codec.hex(sha256.sha256(file)) }

pub data ContestFigures is Json { votes: Map<Text, u32>, blank: u32, spoiled: u32 }

// One result file. It has all of a precinct's figures, even if it corrects only one.
pub data Figures {
  precinct: Text,
  revision: Revision,
  ballots_cast: u32,
  splits: Map<Text, u32> = Map(),  // the ballots cast in each part of a split precinct
  contests: Map<Text, ContestFigures>,
}

pub Figures is Json

// How many of the precinct's ballots had this contest, if it votes in it.
pub fn Figures.ballots_with(self, contest: Contest) -> Int {
  claim result == cast_in(self, contest)

  if @splits.is_empty() { return @ballots_cast }

  @splits.entry_list().sum(part => {
    if contest.is_voted_in_part(@precinct, part.key) { Int(part.value) } else { 0 }
  })
}

pub type Verdict = sound(Figures) | unsound(reason: Text)

// The next four give the numbers in a file for claims, where one that's absent counts as 0.
pub spec fn votes_in(figures: Figures, contest: Text, choice: Text) -> Int {
  if figures.contests.get(contest) is some(found) { Int(found.votes.get(choice) else 0) } else { 0 }
}

pub spec fn blank_in(figures: Figures, contest: Text) -> Int {
  if figures.contests.get(contest) is some(found) { Int(found.blank) } else { 0 }
}

pub spec fn spoiled_in(figures: Figures, contest: Text) -> Int {
  if figures.contests.get(contest) is some(found) { Int(found.spoiled) } else { 0 }
}

pub spec fn ballots_in(figures: Figures, contest: Contest) -> Int {
  contest.choices.sum(choice => votes_in(figures, contest.name, choice))
    + blank_in(figures, contest.name)
    + spoiled_in(figures, contest.name)
}

// The ballots cast in the parts that vote in the contest, or in the precinct if it's unsplit.
pub spec fn cast_in(figures: Figures, contest: Contest) -> Int {
  if figures.splits.is_empty() { return figures.ballots_cast }

  figures.splits.entry_list().sum(part => {
    if part_votes(figures.precinct, part.key, contest) { Int(part.value) } else { 0 }
  })
}

// If its precinct votes in the contest, the file has all of the choices and no others, and accounts
// for every ballot that had it. Otherwise it doesn't have the contest.
pub spec fn is_sound_in(figures: Figures, contest: Contest) -> Bool {
  if not precinct_votes(figures.precinct, contest) { return not figures.contests.has(contest.name) }

  figures.contests.get(contest.name) is some(found)
    and (every choice in contest.choices { found.votes.has(choice) })
    and found.votes.size == contest.choices.size
    and ballots_in(figures, contest) == cast_in(figures, contest)
}

// A split precinct's file has all of its parts and no others, and they account for every ballot.
// Any other file has no parts.
spec fn has_sound_parts(figures: Figures, expected: Election) -> Bool {
  parts = expected.splits.get(figures.precinct) else return figures.splits.is_empty()
  (every part in parts { figures.splits.has(part) })
    and figures.splits.size == parts.size
    and figures.splits.entry_list().sum(part => part.value) == figures.ballots_cast
}

pub spec fn is_sound(figures: Figures, expected: Election) -> Bool {
  has_sound_parts(figures, expected)
    and (every contest in expected.contests { is_sound_in(figures, contest) })
    and figures.contests.size
      == expected.contests.count(contest => precinct_votes(figures.precinct, contest))
}

// Judges the file that the collection service gave as this revision of this precinct.
pub fn judge(expected: Election, precinct: Str, revision: Revision, file: [u8]) -> Verdict {
  claim if result is :sound(figures) {
    is_sound(figures, expected) and figures.precinct == precinct and figures.revision == revision
  }

  // It's this file that's read, and one that can't be read is never counted.
  claim before json.decode_strict<Figures>(source, _, _) { source == file }
  claim json.decode_strict<Figures> returned _
    or (json.decode_strict<Figures> failed _ and result is :unsound(_))

  // The figures are the ones that were read, and sound ones are never turned away.
  claim every json.decode_strict<Figures>(_, _, _) returned found {
    if is_sound(found, expected) and found.precinct == precinct and found.revision == revision {
      result is :sound(figures) and identical(figures, found)
    } else {
      result is :unsound(_)
    }
  }

  figures = json.decode_strict<Figures>(file) catch e {
    return :unsound(why_unreadable(expected, precinct, revision, file, e))
  }

  if figures.precinct != precinct or figures.revision != revision { return :unsound(misfiled) }

  if fault(figures, expected) is some(reason) { :unsound(reason) } else { :sound(figures) }
}

const misfiled = "the file is marked as another precinct or revision"

fn fault(figures: Figures, expected: Election) -> Text? {
  claim (result is none) == is_sound(figures, expected)

  fault_in_file(figures, expected, figures.contests.size, contest => fault_in(figures, contest))
}

// Ranks a file's faults. It leaves the contests to `fault_in_contest`, so that it also serves for a
// file whose contests can't all be read.
fn fault_in_file(
  figures: Figures,
  expected: Election,
  contests_in_file: Size,
  fault_in_contest: fn(Contest) -> Text?,
) -> Text? {
  if fault_in_parts(figures, expected) is some(reason) { return reason }

  // The reason gives every contest that's at fault, so that one correction can mend them all.
  reasons = expected.contests.filter_map(contest => fault_in_contest(contest))
  if not reasons.is_empty() { return reasons.join("; ") }

  on_ballot = expected.contests.count(contest => contest.is_voted_in(figures.precinct))
  if contests_in_file != on_ballot { return "the file has a contest that isn't on the ballot" }

  none
}

fn fault_in_parts(figures: Figures, expected: Election) -> Text? {
  claim (result is none) == has_sound_parts(figures, expected)

  parts = expected.splits.get(figures.precinct) else {
    if figures.splits.is_empty() { return none }
    return "the file gives parts, but the precinct isn't split"
  }

  for part in parts {
    if not figures.splits.has(part) {
      return "the split's parts are incomplete: {figures.precinct}/{part} is left out"
    }
  }

  if figures.splits.size != parts.size {
    return "the file's parts include one that isn't in the split"
  }

  in_parts = figures.splits.entry_list().sum(part => Int(part.value))
  if in_parts == figures.ballots_cast { return none }

  "the split's parts add up to {in_parts}, but {figures.ballots_cast} ballots were cast"
}

fn fault_in(figures: Figures, contest: Contest) -> Text? {
  claim (result is none) == is_sound_in(figures, contest)

  found = figures.contests.get(contest.name) else return fault_in_entry(figures, contest, :absent)
  fault_in_entry(figures, contest, :readable(found))
}

// What a file has under a contest's name.
type Entry =
  | absent
  | shapeless                       // it isn't an object with an object of votes
  | misshapen(read ContestOutline)  // it has a bad count, or the wrong fields
  | readable(read ContestFigures)

// Ranks a contest's faults, and gives the first.
fn fault_in_entry(figures: Figures, contest: Contest, entry: Entry) -> Text? {
  if not contest.is_voted_in(figures.precinct) {
    if entry is :absent { return none }
    return "{contest.name}: the precinct doesn't vote in this contest"
  }

  match entry {
    :absent => "{contest.name}: the contest is left out"
    :shapeless => "{contest.name}: the contest must be an object, with an object of votes by choice"
    :misshapen(found) => fault_in_choices(found.votes, contest) else fault_in_fields(found, contest)
    :readable(found) => fault_in_choices(found.votes, contest)
      else fault_in_sum(found, contest, figures.ballots_with(contest))
  }
}

fn fault_in_choices<Count>(votes: Map<Text, Count>, contest: Contest) -> Text? {
  claim (result is none)
    == ((every choice in contest.choices { votes.has(choice) })
      and votes.size == contest.choices.size)

  for choice in contest.choices {
    if not votes.has(choice) { return "{contest.name}: {choice} is left out" }
  }

  if votes.size == contest.choices.size { return none }

  "{contest.name}: the file has a choice that isn't on the ballot"
}

fn fault_in_sum(found: ContestFigures, contest: Contest, cast: Int) -> Text? {
  votes = contest.choices.sum(choice => Int(found.votes[choice]))
  accounted_for = votes + found.blank + found.spoiled
  if accounted_for == cast { return none }

  "{contest.name}: {votes} votes + {found.blank} blank + {found.spoiled} spoiled = {accounted_for}"
    + ", but {cast} ballots were cast"
}

// ## Files that can't be read whole
// Such a file is always quarantined. The rest only finds the reason.

// `Figures`, with each contest left as it was written.
data Outline is Json {
  precinct: Text,
  revision: Revision,
  ballots_cast: u32,
  splits: Map<Text, u32> = Map(),
  contests: Map<Text, RawJson>,
}

// `ContestFigures`, with each count left as it was written.
data ContestOutline is Json { votes: Map<Text, RawJson>, blank: RawJson?, spoiled: RawJson? }

// Reads each contest by itself, so that a misshapen one doesn't hide the others' faults.
fn why_unreadable(
  expected: Election,
  precinct: Str,
  revision: Revision,
  file: [u8],
  refusal: json.Error,
) -> Text {
  // Of a name that's repeated inside a contest, only this error says where it is.
  if refusal.cause is :duplicate_name { return unreadable(refusal) }

  outline = json.decode_strict<Outline>(file) catch e { return unreadable(e) }
  if outline.precinct != precinct or outline.revision != revision { return misfiled }

  without_contests = Figures {
    precinct,
    revision,
    ballots_cast: outline.ballots_cast,
    splits: outline.splits,
    contests: Map(),
  }

  reason = fault_in_file(without_contests, expected, outline.contests.size, contest => {
    fault_as_written(without_contests, contest, outline.contests.get(contest.name))
  })

  reason else unreadable(refusal)
}

fn unreadable(refusal: json.Error) -> Text { "the file can't be read: {refusal}" }

// Reads as much of one contest as it can.
fn fault_as_written(figures: Figures, contest: Contest, written: read RawJson?) -> Text? {
  raw = written else return fault_in_entry(figures, contest, :absent)
  found = json.decode_strict<ContestFigures>(raw.text()) catch _ {
    outline = json.decode_strict<ContestOutline>(raw.text(), ignores_unknown_names: true) catch _ {
      return fault_in_entry(figures, contest, :shapeless)
    }

    return fault_in_entry(figures, contest, :misshapen(outline))
  }

  fault_in_entry(figures, contest, :readable(found))
}

// Says why a contest that has the right choices couldn't be read.
fn fault_in_fields(found: ContestOutline, contest: Contest) -> Text {
  reason = contest.choices.filter_map(choice => fault_in_count(choice, found.votes[choice])).first()
    else fault_in_count("blank", found.blank)
    else fault_in_count("spoiled", found.spoiled)
    else "the contest has a field other than votes, blank and spoiled"
  "{contest.name}: {reason}"
}

fn fault_in_count(name: Str, written: RawJson?) -> Text? {
  count = written else return "{name} is left out"
  _ = json.decode_strict<u32>(count.text()) catch _ {
    return "{name} must be a whole number from 0 to 4294967295"
  }

  none
}
