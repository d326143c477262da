// What the clerk expects: the county's precincts, and the contests on their ballots.
import json { Json }
import ./district { Area, District }

// An id goes into URLs and file names, so it only has characters that are safe in both.
pub type Id = Text where is_id(it), "must be 1 to 100 letters, digits, hyphens or underscores"

pub type Name = Text where not it.is_blank(), "can't be blank"

// With no district, the whole county votes in it.
pub data Contest { name: Name, choices: List<Name>, district: District? = none }
  where not choices.is_empty(), "needs a choice", are_distinct(choices), "lists a choice twice"

// Some tools write an empty list as null, which mustn't make a contest countywide.
pub Contest is Json {
  district as "precincts"
  null_is_none = false
}

pub fn Contest.is_voted_in(self, precinct: Text) -> Bool {
  claim result == precinct_votes(precinct, self)

  if @district is some(district) { district.touches(precinct) } else { true }
}

pub fn Contest.is_voted_in_part(self, precinct: Text, part: Text) -> Bool {
  claim result == part_votes(precinct, part, self)

  if @district is some(district) { district.covers(precinct, part) } else { true }
}

// Some disks ignore case in file names, so precincts have to differ by more than that.
pub data Election {
  id: Id,
  precincts: List<Id>,
  splits: Map<Text, List<Text>> = Map(),  // the parts of each split precinct
  contests: List<Contest>,
}
  where not precincts.is_empty(), "needs a precinct",
    not contests.is_empty(), "needs a contest",
    are_distinct(precincts.map(precinct => precinct.lower_ascii())), "lists a precinct twice",
    are_distinct(contests.map(contest => contest.name)), "lists a contest twice"

pub Election is Json

// Finds the first mistake in who votes in what. These rules aren't in the type's `where`, since
// their messages have to name the entry at fault.
pub fn Election.find_mistake(self) -> LogLine? {
  var known = Set.of(@precincts.map(precinct => Area { precinct }))
  for precinct, parts in @splits {
    if not known.has(Area { precinct }) {
      return "there's a split for {precinct}, an unknown precinct"
    }

    if mistake_in_split(precinct, parts) is some(mistake) { return mistake }
    for part in parts { known.add(Area { precinct, part }) }
  }

  var listed = Set<Area>()
  for contest in @contests {
    district = contest.district else continue
    if district.find_mistake(known) is some(mistake) {
      return "the contest {contest.name} {mistake}"
    }

    listed.extend(district.entries)
  }

  if @contests.any(contest => contest.district is none) { return none }

  for area in known {
    // A split precinct is checked part by part.
    if area.part is none and @splits.has(area.precinct) { continue }
    if not listed.has(area) and not listed.has(Area { precinct: area.precinct }) {
      return "the precinct or part {area.name()} votes in no contest"
    }
  }

  none
}

fn mistake_in_split(precinct: Str, parts: [Text]) -> LogLine? {
  var seen = Set<Text>()
  for part in parts {
    name = Area { precinct, part }.name()
    if not is_id(part) {
      return "the part {name} must be named by 1 to 100 letters, digits, hyphens or underscores"
    }

    if not seen.add(part.lower_ascii()) { return "the part {name} is listed twice" }
  }

  if parts.size < 2 { "the split for {precinct} has fewer than two parts" } else { none }
}

fn is_id(text: Str) -> Bool {
  1 <= text.size <= 100
    and text.bytes.all(byte => byte.is_letter() or byte.is_digit() or byte is '-' | '_')
}

fn are_distinct(names: [Text]) -> Bool { Set.of(names).size == names.size }

// ## Terms for the claims

// The precinct votes in the contest, wholly or partly.
pub spec fn precinct_votes(precinct: Text, contest: Contest) -> Bool {
  district = contest.district else return true
  district.entries.any(entry => entry.precinct == precinct)
}

pub spec fn part_votes(precinct: Text, part: Text, contest: Contest) -> Bool {
  district = contest.district else return true
  district.entries.has(Area { precinct }) or district.entries.has(Area { precinct, part })
}
