import ./samples { sample_election }

const hash_of_abc = "ba7816bf8f01cfea414140de5dae2223b00361a396177a9cb410ff61f20015ad"

fn service() -> Collection {
  Collection { api: web.Client { site: web.site("https://collection.example") }, election: "e1" }
}

fn entry(precinct: Str, revision: Int) -> Text {
  """
    \{"precinct":"{precinct}","revision":{revision},"sha256":"{hash_of_abc}"}
    """
}

fn listing_of(entries: [Text]) -> Listing {
  body = json.object().raw_list("results", entries).finish()
  with Http = web.FakeHttp { replies: [web.reply(200, body)] } { service().list(sample_election()) }
}

test "the highest revision wins, wherever it's listed" {
  listing = listing_of([entry("p1", 2), entry("p1", 10), entry("p2", 1), entry("p1", 9)])
  expect listing.latest.keys() == [FileId.of("p1", 10, "abc"), FileId.of("p2", 1, "abc")]
  expect listing.skipped.is_empty()
}

type Place = p1 | p2 | p9  // p9 isn't expected.
type Small = Int where 1 <= it <= 3
data Entry { place: Place, revision: Small, contents: Small }

test "it keeps each file that no later revision replaces, in any order" (entries: List<Entry>) {
  files = entries.map(one => FileId.of(one.place.name, one.revision, "{one.contents}"))
  current = files.filter(file => {
    file.precinct != "p9"
      and not files.any(other => other.precinct == file.precinct and other.revision > file.revision)
  })

  listing = listing_of(files.map(file => json.encode(file)))
  expect listing.latest == Set.of(current)
}

test "a bad entry is skipped, and the rest are kept" {
  listing = listing_of([entry("../p9", 1), entry("p1", 0), "null", entry("p2", 1)])
  expect listing.latest.keys() == [FileId.of("p2", 1, "abc")]
  expect listing.skipped.size == 3 and listing.skipped[0] == "../p9 isn't an expected precinct"
}

test "a download has to match its hash" {
  id = FileId { precinct: "p1", revision: 2, sha256: hash_of_abc }
  with Http = web.FakeHttp { replies: [web.reply(200, "ab"), web.reply(200, "abc")] } {
    expect service().download(id) fails error.Error { .. }
    expect service().download(id) == "abc".bytes
  }
}

test "an entry that's odd JSON doesn't spoil the listing" {
  odd = each(
    `{"precinct":"p1","precinct":"p3","revision":1,"sha256":""}`,
    `{"precinct":"\ud800","revision":1,"sha256":""}`,
    `{"precinct":"p1","revision":99999999999999999999,"sha256":""}`,
    `{"precinct":"p1","revision":1e999,"sha256":""}`,
  )
  expect listing_of([odd, entry("p2", 1)]).latest.has(FileId.of("p2", 1, "abc"))
}
