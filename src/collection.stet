// The collection service, which has the files that the precincts have sent in.
import error
import json { Json }
import web
import ./election { Election, Id }
import ./pacing
import ./results { FileId, Revision }

// This is room for two million entries. With no limit, a wrong Content-Length could end the worker.
const max_listing_bytes = 256 << 20

pub type Collection { api: web.Client, election: Id }

pub data Listing {
  latest: Set<FileId>,  // the files that no later revision replaces
  skipped: List<Text>,  // what was wrong with each entry that was left out
}

// Each entry is read by itself, so that a bad one doesn't hold up the whole county.
data ListingBody is Json { results: List<json.RawJson> }

pub fn Collection.from_env(election: Id, timeout: Duration) -> Collection {
  api = web.from_env(url: "COLLECTION_URL", bearer: "COLLECTION_TOKEN")
  Collection { api: pacing.with_timeout(api, timeout), election }
}

// Finds the highest revision that the service has for each expected precinct. If that's listed with
// several hashes, it keeps them all, since only a download can show which file the service has.
pub fn Collection.list(self, expected: Election) -> Listing {
  // A reply needn't give its length, since JSON that's cut short can't be read.
  call = web.Request { max_body: max_listing_bytes, allow_close_delimited: true }
  body = @api.request("/elections/{@election}/results", call).parse_json<ListingBody>()

  precincts = Set.of(expected.precincts)
  var files = List<FileId>(), highest = Map<Text, Revision>(), skipped = List<Text>()
  for entry in body.results {
    id = entry.decode<FileId>() catch e {
      skipped.push("{entry.text()} can't be read: {e}")
      continue
    }

    if precincts.has(id.precinct) {
      highest[id.precinct] = max(id.revision, highest.get(id.precinct) else id.revision)
      files.push(id)
    } else {
      skipped.push("{id.precinct} isn't an expected precinct")
    }
  }

  Listing { latest: Set.of(files.filter(id => id.revision == highest[id.precinct])), skipped }
}

// The hash tells a damaged download, which is worth trying again, from a file that's really wrong,
// which quarantines its precinct.
pub fn Collection.download(self, id: FileId) -> List<u8> {
  claim if succeeds { id.names(result) }

  path: Url = "/elections/{@election}/results/{id.precinct}/{id.revision}"
  response = @api.request(path, web.Request { allow_close_delimited: true })
  if not id.names(response.body) {
    fail error.other("the download doesn't have the listed SHA-256")
  }

  response.body
}
