// The files that have been downloaded, kept as they came in FOLDER/ELECTION/PRECINCT.REVISION.json.
// They're all that a later run needs. Each revision has a file of its own, so the order of saves
// doesn't matter, and nor does a second worker in the same folder.
import io
import ./election { Election }
import ./results { FileId, Revision }
import ./tally { Tally }

pub type Archive { folder: Path }

pub fn Archive.open(parent: Path, expected: Election) -> Archive {
  folder: Path = "{parent}/{expected.id}"
  io.make_folders(folder)
  Archive { folder }
}

pub fn Archive.save(self, id: FileId, file: [u8]) { io.save(@path(id.precinct, id.revision), file) }

// Judges each precinct's newest file again, since the clerk may have mended the election file.
pub fn Archive.restore(self, expected: Election) -> Tally {
  var newest = Map<Text, Revision>()
  for name in io.list_names(@folder) {
    (precinct, revision) = parse_name(name) else continue
    newest[precinct] = max(revision, newest.get(precinct) else revision)
  }

  var restored = Tally(expected)
  for precinct in expected.precincts {
    revision = newest.get(precinct) else continue
    _ = restored.receive(precinct, revision, io.read(@path(precinct, revision)))
  }

  restored
}

fn Archive.path(self, precinct: Str, revision: Revision) -> Path {
  "{@folder}/{precinct}.{revision}.json"
}

// Returns none for a name that `save` doesn't write, such as a crash's temporary file.
fn parse_name(name: Str) -> (Str, Revision)? {
  (precinct, digits) = (try name.strip_suffix(".json")).cut('.')
  revision = try Revision.of(try (try digits).to_int())
  if name == "{precinct}.{revision}.json" { (precinct, revision) } else { none }
}
