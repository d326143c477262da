// Sets up the real main on a simulated disk, network and clock. The tests that run it are in
// end_to_end/, by subject, and their fake services and helpers are in end_to_end/support/.
import server/scenarios { Peers, peer_address, run_command, write_file }
import ./end_to_end/support/commands { use_election }
import ./end_to_end/support/services { Services }
import ./end_to_end/support/uploads { Upload }
import ./samples { election_file, wards_file }

with scenarios
with Peers = Services {}

// Runs a scene with the sample election, and the settings for both fake services.
pub fn with_services(scene: fn()) {
  settings: [Str] = [
    "COLLECTION_URL={peer_address("collection")}",
    "COLLECTION_TOKEN=collection-token",
    "PUBLISHING_URL={peer_address("publishing")}",
    "PUBLISHING_TOKEN=publishing-token",
  ]
  scenarios.run(
    main,
    autostart: false,
    settings: settings,
    files: [("election.json", election_file)],
    scene,
  )
}

pub fn with_wards(scene: fn()) {
  with_services(() => {
    use_election(wards_file)
    scene()
  })
}

// Runs a scene with these files in the folder, and none of the services' settings.
pub fn with_saved(election: Str, uploads: [Upload], scene: fn()) {
  scenarios.run(main, autostart: false, files: [("election.json", election)], () => {
    for upload in uploads { write_file(upload.saved_as(), upload.file) }
    scene()
  })
}

// ## The command line

test "it doesn't start with a mistake in its options or its election" {
  with_services(() => {
    for option in ["--downloads 0", "--interval 0s", "--timeout 0s"] {
      expect run_command("election.json state {option}").exit_code == 2
    }

    use_election(election_file.replace("p2", "p1"))
    run = run_command("election.json state")
    expect run.exit_code == 2 and run.stderr.contains("lists a precinct twice")
  })
}
