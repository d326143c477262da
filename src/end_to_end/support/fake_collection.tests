// The collection service, which lists and serves the precincts' uploads.
import json
import server/scenarios { FakeResponse }
import ./uploads { Upload }

pub data FakeCollection {
  uploads: List<Upload> = [],
  withdrawn: List<Upload> = [],  // files that were replaced under the same revision
  lists_newest_first: Bool = false,
}

pub fn FakeCollection.listing(self) -> FakeResponse {
  var entries = @uploads.map(upload => {
    json.object()
      .put("precinct", upload.precinct)
      .put("revision", upload.revision)
      .put("sha256", upload.hash())
      .finish()
  })

  if @lists_newest_first { entries.reverse() }
  FakeResponse { body: json.object().raw_list("results", entries).finish() }
}

pub fn FakeCollection.download(edit self, precinct: Str, revision: Str) -> FakeResponse {
  edit upload = @uploads.first_where(
    one => one.precinct == precinct and "{one.revision}" == revision
  ) else return FakeResponse { status: 404 }
  upload.mishaps.pop() else FakeResponse { body: upload.file, delay_ms: upload.delay_ms }
}

// Every file that it has had. Of those under one revision, the earliest comes first.
pub fn FakeCollection.history(self) -> List<Upload> { @withdrawn + @uploads }

pub fn FakeCollection.add(edit self, take upload: Upload) { @uploads.push(upload) }

pub fn FakeCollection.add_all(edit self, uploads: [Upload]) { @uploads.extend(uploads) }

// Breaks the service's promise that a file never changes.
pub fn FakeCollection.reissue(edit self, take upload: Upload) {
  @withdrawn.extend(@uploads.filter(one => one.precinct == upload.precinct))
  @uploads.retain(one => one.precinct != upload.precinct)
  @uploads.push(upload)
}

// Makes this the file that snapshots are checked against, when workers have raced to save one.
pub fn FakeCollection.settle_on(edit self, take upload: Upload) { @withdrawn.insert(0, upload) }
