import ./samples { sample_election }
import ./tally { Tally }

test "a snapshot that's too large to read back isn't sent" {
  api = web.Client { site: web.site("https://publishing.example") }
  service = Publishing { api, election: "e1" }
  totals = Tally(sample_election()).snapshot()
  size = json.encode(totals).size

  // There's only one reply, so the second try would fail if the first had used it.
  with Http = web.FakeHttp { replies: [web.reply(201, "")] } {
    expect service.put(1, totals, max_bytes: size - 1) fails error.Error { cause: :other, .. }
    service.put(1, totals, max_bytes: size)
  }
}
