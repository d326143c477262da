// A plain model of what a snapshot has to say. It reads the JSON for itself, and shares no code or
// types with the worker, so that one slip can't change both.
import json { Json }
import ./uploads { Upload }

data Election is Json {
  precincts: List<Text>,
  splits: Map<Text, List<Text>> = Map(),
  contests: List<Contest>,
}

data Contest is Json { name: Text, choices: List<Text>, precincts: List<Text>? }

data ResultFile is Json {
  precinct: Text,
  ballots_cast: Int,
  splits: Map<Text, Int> = Map(),
  contests: Map<Text, Counts>,
}

data Counts is Json { votes: Map<Text, Int>, blank: Int, spoiled: Int }

data Snapshot is Json {
  ballots_cast: Int,
  contests: List<Totals>,
  counted: Map<Text, Int>,
  missing: Map<Text, Missing>,
  sha256: Map<Text, Text>,
}

data Missing is Json { revision: Int?, reason: Text }

data Totals is Json {
  name: Text,
  votes: Map<Text, Int>,
  blank: Int,
  spoiled: Int,
  ballots_cast: Int,
  precincts_expected: Int,
  precincts_counted: Int,
}

// A snapshot has to be just what the revisions that it names add up to. A revision stands for the
// first of `uploads` that has its number.
pub fn check_snapshot(body: Str, election_file: Str, uploads: [Upload]) {
  sent = json.decode<Snapshot>(body)
  election = json.decode<Election>(election_file)
  expect sent.counted.size + sent.missing.size == election.precincts.size

  var counted = List<ResultFile>()
  for name in election.precincts {
    expect sent.counted.has(name) != sent.missing.has(name)

    revision = sent.counted.get(name) else sent.missing[name].revision else continue
    upload = uploads.first_where(one => one.precinct == name and one.revision == revision)
      else panic("the precinct never sent this revision")
    expect sent.sha256.get(name) == upload.hash()

    file = json.decode<ResultFile>(upload.file)
    expect sent.counted.has(name) == election.accepts(file)
    if sent.counted.has(name) { counted.push(file) }
  }

  expect sent.ballots_cast == counted.sum(file => file.ballots_cast)
  expect sent.contests == election.contests.map(contest => election.totals(contest, counted))
}

fn Election.accepts(self, file: ResultFile) -> Bool {
  parts = @splits.get(file.precinct) else []
  ballot = @contests.filter(contest => contest.is_held_in(file.precinct))
  file.splits.keys().sorted() == parts.sorted()
    and (parts.is_empty() or file.splits.values().sum() == file.ballots_cast)
    and file.contests.size == ballot.size
    and ballot.all(contest => {
      file.contests.get(contest.name) is some(counts)
        and counts.votes.keys().sorted() == contest.choices.sorted()
        and counts.ballots() == contest.ballots_in(file)
    })
}

fn Election.totals(self, contest: Contest, counted: [ResultFile]) -> Totals {
  rows = counted.filter_map(file => file.contests.get(contest.name))
  Totals {
    name: contest.name,
    votes: Map.of(contest.choices, choice => (choice, rows.sum(row => row.votes[choice]))),
    blank: rows.sum(row => row.blank),
    spoiled: rows.sum(row => row.spoiled),
    ballots_cast: rows.sum(row => row.ballots()),
    precincts_expected: @precincts.count(precinct => contest.is_held_in(precinct)),
    precincts_counted: rows.size,
  }
}

fn Contest.is_held_in(self, precinct: Str) -> Bool {
  entries = @precincts else return true
  entries.any(entry => entry == precinct or entry.starts_with("{precinct}/"))
}

fn Contest.ballots_in(self, file: ResultFile) -> Int {
  entries = @precincts else return file.ballots_cast
  if entries.has(file.precinct) { return file.ballots_cast }

  file.splits.entry_list().sum(part => {
    if entries.has("{file.precinct}/{part.key}") { part.value } else { 0 }
  })
}

fn Counts.ballots(self) -> Int { @votes.values().sum() + @blank + @spoiled }
