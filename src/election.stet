// What the clerk expects: the county's precincts, and the contests on its ballot.
import json { Json }

// An id goes into URLs and file names, so it only has characters that are safe in both.
pub type Id = Text where is_id(it), "must be 1 to 100 letters, digits, hyphens or underscores"

pub type Name = Text where not it.is_blank(), "can't be blank"

pub data Contest { name: Name, choices: List<Name> }
  where not choices.is_empty(), "needs a choice", are_distinct(choices), "lists a choice twice"

// Some disks ignore case in file names, so precincts have to differ by more than that.
pub data Election { id: Id, precincts: List<Id>, contests: List<Contest> }
  where not precincts.is_empty(), "needs a precinct",
    not contests.is_empty(), "needs a contest",
    are_distinct(precincts.map(precinct => precinct.lower_ascii())), "lists a precinct twice",
    are_distinct(contests.map(contest => contest.name)), "lists a contest twice"

pub Election is Json

fn is_id(text: Str) -> Bool {
  1 <= text.size <= 100
    and text.bytes.all(byte => byte.is_letter() or byte.is_digit() or byte is '-' | '_')
}

fn are_distinct(names: [Text]) -> Bool { Set.of(names).size == names.size }
