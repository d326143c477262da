// The files that the precincts send in, as the fake collection service holds them.
import codec
import sha256
import server/scenarios { FakeResponse }
import /src/samples { sound_file, unsound_file }

pub data Upload {
  precinct: Text,
  revision: Int,
  file: Text,
  delay_ms: Int = 0,                 // how long its download takes
  mishaps: List<FakeResponse> = [],  // what its next downloads get in place of the file
}

pub fn Upload.hash(self) -> Text { codec.hex(sha256.sha256(@file)) }

pub fn Upload.saved_as(self) -> Text { "state/e1/{@precinct}.{@revision}.{@hash()}.json" }

pub fn sound(precinct: Str, revision: Int, ada: Int) -> Upload {
  Upload { precinct, revision, file: sound_file(precinct, revision, ada) }
}

pub fn unsound(precinct: Str, revision: Int, ada: Int) -> Upload {
  Upload { precinct, revision, file: unsound_file(precinct, revision, ada) }
}
