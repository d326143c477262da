// Both fake services, which a test reaches as `Peers.collection` and `Peers.publishing`. Every
// snapshot that's sent, in every test, is checked against the model.
import server/scenarios { FakeResponse, PeerRequest, Peers }
import /src/samples { election_file }
import ./fake_collection { FakeCollection }
import ./fake_publishing { FakePublishing }
import ./model

pub shared type Services {
  pub collection: FakeCollection = FakeCollection {},
  pub publishing: FakePublishing = FakePublishing {},
  pub election: Text = election_file,  // the election file that the model is given
}

pub Services is Peers {
  fn respond(edit self, request: PeerRequest) -> FakeResponse {
    expect request.header("authorization") == "Bearer {request.peer}-token"
    match request.route {
      ["GET", "elections", "e1", "results"] => @collection.listing()
      ["GET", "elections", "e1", "results", precinct, revision] =>
        @collection.download(precinct, revision)
      ["GET", "elections", "e1", "snapshots", "latest"] => @publishing.latest()
      ["PUT", "elections", "e1", "snapshots", sequence] => {
        model.check_snapshot(request.body, @election, @collection.history()) catch e {
          panic("{e}")
        }

        @publishing.accept(sequence, request.body)
      }
      else => panic("no service has this route")
    }
  }
}
