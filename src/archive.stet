// The files that have been downloaded, kept as they came in
// FOLDER/ELECTION/PRECINCT.REVISION.SHA256.json. They're all that a later run needs. Each revision
// has a file of its own, so the order of their saves doesn't matter. If one has several, the first
// stands. The hash is in the name so that it's saved in the same step as the file.
import codec
import file_details
import io
import system { FileTime }
import ./election { Election }
import ./results { FileId, Revision, RevisionId }
import ./tally { Tally }

pub type Archive { folder: Path }

// FOLDER/ELECTION seems to have been given in place of FOLDER.
pub data GivenOwnFolder {}

fn Archive.under(parent: Path, expected: Election) -> Archive {
  Archive { folder: "{parent}/{expected.id}" }
}

pub fn Archive.open(parent: Path, expected: Election) -> Archive {
  saved = Archive.under(parent, expected)
  io.make_folders(saved.folder)
  saved
}

// A file that's there already keeps its time, since that says whether it came first.
pub fn Archive.save(self, id: FileId, file: [u8]) {
  // Once this has returned, a power cut can't lose the file.
  claim if succeeds {
    (any io.save(path, saved, durable) returned _ {
      saved == file and durable and (path == @path(id) or is_renamed(path, @path(id)))
    }) or (Archive.read(_, id) returned file and Archive.sync(_, id) returned _)
  }

  stat = io.stat(@path(id)) else {
    io.save(@path(id), file)
    return
  }

  is_intact = (@read(id) == file) catch _ { false }
  if is_intact { return @sync(id) }

  draft: Path = "{@folder}/.{file_name(id)}.new"
  io.save(draft, file)
  file_details.set_times(draft, stat.modified, stat.modified)
  io.rename(draft, @path(id))
}

spec fn is_renamed(draft: Path, path: Path) -> Bool {
  any io.rename(from, to, durable) returned _ { from == draft and to == path and durable }
}

// Reads a file that this run didn't save, such as another worker's, so that it can be counted.
pub fn Archive.read_and_sync(self, id: FileId) -> List<u8> {
  claim if succeeds { id.names(result) and Archive.sync(_, id) returned _ }

  file = @read_intact(id) else fail io.error(@path(id), :changed)
  @sync(id)
  file
}

pub fn Archive.list(self) -> Contents { Contents.of(io.list_names(@folder)) }

// Waits for any other worker to finish saving. Returns none on a disk that has no locks.
pub fn Archive.lock(self) -> io.Lock? {
  // Without the slash, locking a folder that has been removed would put an empty file in its place.
  io.lock("{@folder}/") catch io.Error { reason: :unsupported, .. } { none }
}

// Which of the files under one revision came first, and so stands: the earliest modified, and then
// the lowest hash. One that can't be looked up comes last.
pub fn Archive.first_of(self, files: [FileId]) -> FileId? {
  if files.size < 2 { return files.first() }

  files.min_by(id => {
    stat = io.stat(@path(id)) catch _ { none }
    (stat is none, stat?.modified else FileTime.from_seconds(0), id.sha256[..])
  })
}

// Whoever put the file there may not have synced it.
fn Archive.sync(self, id: FileId) {
  claim if succeeds {
    (any io.sync(path) returned _ { path == @path(id) })
      and (any io.sync(path) returned _ { path == @folder })
  }

  io.sync(@path(id))
  io.sync(@folder)
}

// The tally that a worker starts with.
pub fn Archive.restore_tally(self, expected: Election) -> Tally {
  // A power cut can't lose a file that was found, even if the run that saved it didn't sync its
  // name.
  claim if succeeds {
    after io.list_names(_) returned _ {
      any io.sync(path) returned _ { path == @folder }
    }
  }

  // Only a fault in the folder as a whole stops a run, and never one in a single file.
  claim if fails { io.list_names failed _ or io.sync failed _ }

  // It's `tally_of` all that's in the folder.
  claim if succeeds {
    any io.list_names(path) returned listed {
      path == @folder and Archive.tally_of(self, listed, expected, _) returned result
    }
  }

  names = io.list_names(@folder)
  io.sync(@folder)
  @tally_of(names, expected, if_damaged: "will be fetched again")
}

// The tally that a worker would start with, found without making or syncing any folder.
pub fn Archive.peek_tally(parent: Path, expected: Election) -> Tally {
  // As in `restore_tally`, it's `tally_of` all that's in the folder. It's only empty otherwise if
  // the parent is there, and the election's folder isn't.
  claim if succeeds {
    any io.list_names(path) returned listed {
      own = Archive.under(parent, expected)
      (path == own.folder and Archive.tally_of(own, listed, expected, _) returned result)
        or (path == parent and not listed.has(expected.id) and identical(result, Tally(expected)))
    }
  }

  // It never gives a count while it passes over results in a folder that it has listed.
  claim if succeeds {
    every io.list_names(path) returned listed {
      path == Archive.under(parent, expected).folder
        or listed.has(expected.id)
        or not listed.any(name => is_result_of(expected, name))
    }
  }

  saved = Archive.under(parent, expected)
  var names = list_if_there(saved.folder)
  if names is none {
    in_parent = io.list_names(parent)  // This fails if the parent is missing too.
    if looks_like_own_folder(expected, in_parent) { fail GivenOwnFolder {} }

    // If it's listed there, a worker has just made it, or else it's a broken link.
    if in_parent.has(expected.id) { names = io.list_names(saved.folder) }
  }

  found = names else return Tally(expected)
  saved.tally_of(found, expected, if_damaged: "isn't counted")
}

fn list_if_there(folder: Path) -> List<Text>? {
  io.list_names(folder) catch io.Error { reason: :missing, .. } { none }
}

// A folder with these names has the election's results in place of a folder for them.
fn looks_like_own_folder(expected: Election, names: [Text]) -> Bool {
  not names.has(expected.id) and names.any(name => is_result_of(expected, name))
}

// Judges each precinct's newest file again, since the clerk may have mended the election file.
// `if_damaged` ends the line that's logged for a damaged file.
fn Archive.tally_of(self, names: [Text], expected: Election, if_damaged: LogLine) -> Tally {
  // A file that has changed on disk is never counted, and never quarantines its precinct.
  claim before Tally.receive(_, precinct, revision, contents) {
    last Archive.read(_, id) returned file
      and file == contents
      and id.precinct == precinct
      and id.revision == revision
      and id.names(contents)
  }

  found = Contents.of(names)
  var restored = Tally(expected)
  for precinct in expected.precincts {
    files = found.newest_of(precinct)
    first = @first_of(files) else continue
    for other in files {
      if other != first {
        Log.line("{file_name(other)} is ignored, since {file_name(first)} came first")
      }
    }

    intact = @read_intact(first) catch e {
      Log.line("a saved file can't be read, and {if_damaged}: {e}")
      restored.note_damaged(first)
      continue
    }

    if intact is some(file) {
      _ = restored.receive(first.precinct, first.revision, file)
    } else {
      Log.line("the saved file {file_name(first)} has changed, and {if_damaged}")
      restored.note_damaged(first)
    }
  }

  restored
}

// Returns none if the file no longer has the hash in its name.
fn Archive.read_intact(self, id: FileId) -> List<u8>? {
  file = @read(id)
  if id.names(file) { file } else { none }
}

fn Archive.read(self, id: FileId) -> List<u8> { io.read(@path(id)) }

fn Archive.path(self, id: FileId) -> Path { "{@folder}/{file_name(id)}" }

// The files that one listing of the folder found, by precinct.
pub type Contents { files: Map<Text, List<FileId>>, pub readonly size: Size }

fn Contents.of(names: [Text]) -> Contents {
  var files = Map<Text, List<FileId>>()
  for name in names {
    id = parse_name(name) else continue
    files.get_or_insert(id.precinct, []).push(id)
  }

  Contents { files, size: names.size }
}

pub fn Contents.under(self, wanted: RevisionId) -> List<FileId> {
  files = @files.get(wanted.precinct) else return []
  files.filter(id => id.revision == wanted.revision)
}

fn Contents.newest_of(self, precinct: Str) -> List<FileId> {
  newest = @files.get(precinct)?.max_by(id => id.revision) else return []
  @under(newest.revision_id())
}

fn file_name(id: FileId) -> Text { "{id.precinct}.{id.revision}.{id.sha256}.json" }

// Returns none for a name that `save` doesn't write, such as a crash's temporary file.
fn parse_name(name: Str) -> FileId? {
  [precinct, digits, sha256, _] = name.split('.').list() else return none
  id = FileId { precinct, revision: try Revision.of(try digits.to_int()), sha256 }
  if name == file_name(id) and codec.from_hex(sha256)?.size == 32 { id } else { none }
}

fn is_result_of(expected: Election, name: Str) -> Bool {
  parse_name(name) is some(id) and expected.precincts.any(precinct => precinct == id.precinct)
}
