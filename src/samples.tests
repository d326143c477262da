// A small election and its result files, which the other tests share.
import json
import ./election { Election }

pub const election_file = """
  \{
    "id": "e1",
    "precincts": ["p1", "p2", "p3"],
    "contests": [
      \{"name": "Mayor", "choices": ["Ada", "Ben"]},
      \{"name": "Levy", "choices": ["Yes", "No"]}
    ]
  }
  """

pub fn sample_election() -> Election {
  json.decode_strict<Election>(election_file) catch e { panic("the sample is valid") }
}

// Each contest accounts for `ada + 6` ballots.
pub fn result_file(precinct: Str, revision: Int, ada: Int, cast: Int) -> Text {
  """
    \{
      "precinct": "{precinct}", "revision": {revision}, "ballots_cast": {cast},
      "contests": \{
        "Mayor": \{"votes": \{"Ada": {ada}, "Ben": 3}, "blank": 2, "spoiled": 1},
        "Levy": \{"votes": \{"No": {ada}, "Yes": 2}, "blank": 4, "spoiled": 0}
      }
    }
    """
}

pub fn sound_file(precinct: Str, revision: Int, ada: Int) -> Text {
  result_file(precinct, revision, ada, cast: ada + 6)
}

// One ballot isn't accounted for.
pub fn unsound_file(precinct: Str, revision: Int, ada: Int) -> Text {
  result_file(precinct, revision, ada, cast: ada + 7)
}

// Each contest accounts for one ballot more than was cast.
fn overcounted_file(precinct: Str, revision: Int, ada: Int) -> Text {
  result_file(precinct, revision, ada, cast: ada + 5)
}

pub type Place = p1 | p2 | p3
pub type Small = Int where 1 <= it <= 5

// A drawn file. With so few places and revisions, two often share one.
pub data Arrival { place: Place, revision: Small, ada: u8, is_sound: Bool }

pub fn Arrival.file(self) -> Text {
  if @is_sound {
    sound_file(@place.name, @revision, @ada)
  } else {
    overcounted_file(@place.name, @revision, @ada)
  }
}

// ## A county with wards

pub const wards_file = """
  \{
    "id": "e1",
    "precincts": ["north", "south", "harbor"],
    "splits": \{"south": ["a", "b"]},
    "contests": [
      \{"name": "Mayor", "choices": ["Ada", "Ben"]},
      \{"name": "Ward 1", "choices": ["Cy", "Di"], "precincts": ["north", "south/a"]},
      \{"name": "Ward 2", "choices": ["Ed", "Flo"], "precincts": ["south/b", "harbor"]}
    ]
  }
  """

pub fn wards_election() -> Election {
  json.decode_strict<Election>(wards_file) catch e { panic("the sample is valid") }
}

// A contest's first choice, second choice, blank and spoiled ballots.
pub type Row = [Int; 4]

pub fn mayor(row: Row) -> Text { contest_member("Mayor", "Ada", "Ben", row) }
pub fn ward_1(row: Row) -> Text { contest_member("Ward 1", "Cy", "Di", row) }
pub fn ward_2(row: Row) -> Text { contest_member("Ward 2", "Ed", "Flo", row) }

fn contest_member(name: Str, first: Str, second: Str, row: Row) -> Text {
  votes = json.object().put(first, row[0]).put(second, row[1]).finish()
  """
    "{name}": \{"votes": {votes}, "blank": {row[2]}, "spoiled": {row[3]}}
    """
}

pub fn ward_file(
  precinct: Str,
  revision: Int,
  cast: Int,
  contests: [Text],
  splits: Str = "",
) -> Text {
  parts = if splits.is_empty() { "" } else { `"splits": ` + splits + "," }
  """
    \{
      "precinct": "{precinct}", "revision": {revision}, "ballots_cast": {cast}, {parts}
      "contests": \{{contests.join(", ")}}
    }
    """
}
