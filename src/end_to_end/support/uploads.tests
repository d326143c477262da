// The files that the precincts send in, as the fake collection service holds them.
import codec
import json
import sha256
import server/scenarios { FakeResponse }
import /src/samples { mayor, sound_file, unsound_file, ward_1, ward_2, ward_file }

pub data Upload {
  precinct: Text,
  revision: Int,
  file: Text,
  delay_ms: Int = 0,                 // how long its download takes
  mishaps: List<FakeResponse> = [],  // what its next downloads get in place of the file
}

pub fn Upload.hash(self) -> Text { codec.hex(sha256.sha256(@file)) }

pub fn Upload.saved_as(self) -> Text { "state/e1/{@precinct}.{@revision}.{@hash()}.json" }

pub fn sound(precinct: Str, revision: Int, ada: Int) -> Upload {
  Upload { precinct, revision, file: sound_file(precinct, revision, ada) }
}

pub fn unsound(precinct: Str, revision: Int, ada: Int) -> Upload {
  Upload { precinct, revision, file: unsound_file(precinct, revision, ada) }
}

// What damage might make of `sound("p1", 1, 10)`. Swapping two choices' votes leaves a file that
// still adds up.
pub fn damaged_copies() -> List<Text> {
  swapped = sound_file("p1", 1, 10).replace(`"Ada": 10, "Ben": 3`, `"Ada": 3, "Ben": 10`)
  [swapped, unsound_file("p1", 1, 10), "junk"]
}

// ## The county with wards

pub fn north() -> Upload {
  file = ward_file("north", 1, 200, [mayor([110, 86, 3, 1]), ward_1([100, 90, 10, 0])])
  Upload { precinct: "north", revision: 1, file }
}

// It's sound with 90 ballots in part a, and 60 in part b.
pub fn south(revision: Int, a: Int, b: Int) -> Upload {
  contests = [mayor([70, 78, 2, 0]), ward_1([40, 45, 4, 1]), ward_2([35, 20, 5, 0])]
  splits = json.object().put("a", a).put("b", b).finish()
  Upload { precinct: "south", revision, file: ward_file("south", revision, 150, contests, splits) }
}

// It has Ward 1, though the election file puts harbor in Ward 2.
pub fn harbor() -> Upload {
  file = ward_file("harbor", 1, 80, [mayor([30, 50, 0, 0]), ward_1([44, 36, 0, 0])])
  Upload { precinct: "harbor", revision: 1, file }
}
