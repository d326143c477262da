// A small election and its result files, which the other tests share.
import json
import ./election { Election }

pub const election_file = """
  \{
    "id": "e1",
    "precincts": ["p1", "p2", "p3"],
    "contests": [
      \{"name": "Mayor", "choices": ["Ada", "Ben"]},
      \{"name": "Levy", "choices": ["Yes", "No"]}
    ]
  }
  """

pub fn sample_election() -> Election {
  json.decode_strict<Election>(election_file) catch e { panic("the sample is valid") }
}

// Each contest accounts for `ada + 6` ballots.
pub fn result_file(precinct: Str, revision: Int, ada: Int, cast: Int) -> Text {
  """
    \{
      "precinct": "{precinct}", "revision": {revision}, "ballots_cast": {cast},
      "contests": \{
        "Mayor": \{"votes": \{"Ada": {ada}, "Ben": 3}, "blank": 2, "spoiled": 1},
        "Levy": \{"votes": \{"No": {ada}, "Yes": 2}, "blank": 4, "spoiled": 0}
      }
    }
    """
}

pub fn sound_file(precinct: Str, revision: Int, ada: Int) -> Text {
  result_file(precinct, revision, ada, cast: ada + 6)
}

// One ballot isn't accounted for.
pub fn unsound_file(precinct: Str, revision: Int, ada: Int) -> Text {
  result_file(precinct, revision, ada, cast: ada + 7)
}
