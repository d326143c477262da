// These tests run the real main against fake services, on a simulated disk, network and clock.
import codec
import json
import sha256
import server/scenarios {
  FakeResponse, HostProcess, PeerRequest, Peers, becomes_true, checkpoint, peer_address, read_file,
  run_command, set_peer, start_command, wait, write_file,
}
import ./samples { election_file, sound_file, unsound_file }

with scenarios

// ## The fake services

data Upload {
  precinct: Text,
  revision: Int,
  file: Text,
  delay_ms: Int = 0,                 // how long its download takes
  mishaps: List<FakeResponse> = [],  // what its next downloads get in place of the file
}

shared type Services { uploads: List<Upload> = [] }

Services is Peers {
  fn respond(edit self, request: PeerRequest) -> FakeResponse {
    expect request.header("authorization") == "Bearer {request.peer}-token"
    match request.route {
      ["GET", "elections", "e1", "results"] => @listing()
      ["GET", "elections", "e1", "results", precinct, revision] => @download(precinct, revision)
      else => panic("no service has this route")
    }
  }
}

fn Services.listing(self) -> FakeResponse {
  entries = @uploads.map(upload => {
    hash = codec.hex(sha256.sha256(upload.file))
    json.object()
      .put("precinct", upload.precinct)
      .put("revision", upload.revision)
      .put("sha256", hash)
      .finish()
  })

  FakeResponse { body: json.object().raw_list("results", entries).finish() }
}

fn Services.download(edit self, precinct: Str, revision: Str) -> FakeResponse {
  edit upload = @uploads.first_where(
    one => one.precinct == precinct and "{one.revision}" == revision
  ) else return FakeResponse { status: 404 }
  upload.mishaps.pop() else FakeResponse { body: upload.file, delay_ms: upload.delay_ms }
}

fn Services.add(edit self, take upload: Upload) { @uploads.push(upload) }

with Peers = Services {}

fn sound(precinct: Str, revision: Int, ada: Int) -> Upload {
  Upload { precinct, revision, file: sound_file(precinct, revision, ada) }
}

fn unsound(precinct: Str, revision: Int, ada: Int) -> Upload {
  Upload { precinct, revision, file: unsound_file(precinct, revision, ada) }
}

// ## Running the worker

fn with_services(scene: fn()) {
  settings: [Str] = [
    "COLLECTION_URL={peer_address("collection")}",
    "COLLECTION_TOKEN=collection-token",
  ]
  scenarios.run(
    main,
    autostart: false,
    settings: settings,
    files: [("election.json", election_file)],
    scene,
  )
}

fn start_worker(options: Str = "") -> HostProcess { start_command("election.json state {options}") }

fn logs(worker: HostProcess, limit: Duration, text: Str) -> Bool {
  becomes_true(limit, () => worker.stderr().contains(text))
}

// ## Importing

test "it downloads each file once, saves it and says what became of it" {
  with_services(() => {
    for upload in [sound("p1", 1, 10), unsound("p2", 1, 5), sound("p9", 1, 1)] { Peers.add(upload) }
    since = checkpoint()
    worker = start_worker("--downloads 1")
    wait(30s)
    expect worker.stderr().lines() == [
      "starting with results from 0 of 3 precincts",
      `skipped a listed file: "p9 isn't an expected precinct"`,
      "precinct p1 revision 1 is counted",
      "precinct p2 revision 1 is quarantined: "
        + `"Mayor: 8 votes + 2 blank + 1 spoiled = 11, but 12 ballots were cast"`,
    ]
    expect since.outgoing_calls("GET /elections/e1/results/").size == 2
    expect read_file("state/e1/p1.1.json") == sound_file("p1", 1, 10)
  })
}

test "it downloads several files at once, up to the limit" {
  with_services(() => {
    for name in ["p1", "p2", "p3"] { Peers.add(Upload { ..sound(name, 1, 10), delay_ms: 4000 }) }
    worker = start_worker("--downloads 2")
    wait(6s)
    expect worker.stderr().count("is counted") == 2
    wait(4s)
    expect worker.stderr().count("is counted") == 3
  })
}

test "a download that stalls, fails or is damaged is tried again, and isn't quarantined" {
  mishap = each(
    FakeResponse { delay_ms: 3_600_000 },
    FakeResponse { status: 0 },
    FakeResponse { status: 404 },
    FakeResponse { status: 500 },
    FakeResponse { body: "<html>Sign in to the guest network</html>" },
  )
  with_services(() => {
    Peers.add(Upload { ..sound("p1", 1, 10), mishaps: [mishap, mishap, mishap] })
    worker = start_worker("--timeout 2s")
    expect logs(worker, 20s, "p1 revision 1 is counted")
    expect worker.stderr().contains("can't import p1 revision 1, and will try again")
    expect not worker.stderr().contains("quarantined")
  })
}

test "it outlasts a collection service that's down or stalled" {
  with_services(() => {
    Peers.add(sound("p1", 1, 10))
    set_peer("collection", each(:down, :stall, :status(401)))
    worker = start_worker()
    wait(1m)
    expect worker.stderr().contains("can't list the results")

    set_peer("collection", :ok)
    expect logs(worker, 20s, "p1 revision 1 is counted")
  })
}

test "it waits as long as a busy service asks, up to five minutes" {
  (asked, waited) = each((60, 1m), (80_000, 5m))
  with_services(() => {
    busy = FakeResponse { status: 429, headers: [("retry-after", "{asked}")] }
    Peers.add(Upload { ..sound("p1", 1, 10), mishaps: [busy] })
    worker = start_worker("--downloads 1")
    expect not logs(worker, waited - 1s, "is counted")
    expect logs(worker, 5s, "is counted")
  })
}

test "it doesn't start with a mistake in its options or its election" {
  with_services(() => {
    for option in ["--downloads 0", "--interval 0s", "--timeout 0s"] {
      expect run_command("election.json state {option}").exit_code == 2
    }

    write_file("election.json", election_file.replace("p2", "p1"))
    run = run_command("election.json state")
    expect run.exit_code == 2 and run.stderr.contains("lists a precinct twice")
  })
}
