// A county with districts and a split precinct.
import server/scenarios { Peers, checkpoint, run_command, wait }
import /src/main { with_wards }
import /src/samples { wards_file }
import ./support/commands { logs, start_worker, stop, use_election }
import ./support/public { expect_totals, north_and_south }
import ./support/services { Services }
import ./support/uploads { harbor, north, south }

with scenarios
with Peers = Services {}

const north_only: [Str] = [
  "200 ballots",
  "Mayor [110, 86, 3, 1], 200 ballots, 1 of 3",
  "Ward 1 [100, 90, 10, 0], 200 ballots, 1 of 2",
  "Ward 2 [0, 0, 0, 0], 0 ballots, 0 of 2",
]

test "a night with wards: a split precinct, its corrections, and a district that's mended" {
  with_wards(() => {
    first = start_worker()
    Peers.collection.add_all([north(), south(1, 90, 60)])
    expect_totals(south(1, 90, 60), none, north_and_south)

    Peers.collection.add(south(2, 60, 90))
    swapped = "Ward 1: 85 votes + 4 blank + 1 spoiled = 90, but 60 ballots were cast; "
      + "Ward 2: 55 votes + 5 blank + 0 spoiled = 60, but 90 ballots were cast"
    expect_totals(south(2, 60, 90), swapped, north_only)

    Peers.collection.add(south(3, 90, 61))
    too_many = "the split's parts add up to 151, but 150 ballots were cast"
    expect_totals(south(3, 90, 61), too_many, north_only)

    Peers.collection.add(south(4, 90, 60))
    expect_totals(south(4, 90, 60), none, north_and_south)

    Peers.collection.add(harbor())
    misplaced = "Ward 1: the precinct doesn't vote in this contest; Ward 2: the contest is left out"
    expect_totals(harbor(), misplaced, north_and_south)
    stop(first)

    mended = wards_file
      .replace(`"south/a"`, `"south/a", "harbor"`)
      .replace(`"south/b", "harbor"`, `"south/b"`)
    use_election(mended)
    restarted = checkpoint()
    second = start_worker()
    expect_totals(harbor(), none, [
      "430 ballots",
      "Mayor [210, 214, 5, 1], 430 ballots, 3 of 3",
      "Ward 1 [184, 171, 14, 1], 370 ballots, 3 of 3",
      "Ward 2 [35, 20, 5, 0], 60 ballots, 1 of 1",
    ])
    wait(15s)
    stop(second)
    expect restarted.outgoing_calls("GET /elections/e1/results/").is_empty()

    moved =
      mended.replace(`"north", "south/a"`, `"south/a"`).replace(`"south/b"`, `"south/b", "north"`)
    use_election(moved)
    since = checkpoint()
    third = start_worker()
    wait(1m)
    expect since.outgoing_calls("PUT").is_empty()
    expect third.stderr().contains("north is counted in public, but doesn't fit this election file")
  })
}

// Each is a valid election file that south's sound file doesn't fit.
fn wrong_splits() -> List<Text> {
  [
    wards_file.replace(`["a", "b"]`, `["a", "b", "c"]`),
    wards_file.replace("south/a", "south"),
    wards_file.replace(`"splits": {"south": ["a", "b"]},`, "").replace("/a", "").replace("/b", ""),
  ]
}

test "mending a split lifts the quarantine that it caused, with no new download" {
  slip = each(wrong_splits())
  with_wards(() => {
    Peers.collection.add_all([north(), south(1, 90, 60)])
    use_election(slip)
    first = start_worker()
    expect logs(first, 5s, "south revision 1 is quarantined")
    stop(first)

    use_election(wards_file)
    since = checkpoint()
    _ = start_worker()
    expect_totals(south(1, 90, 60), none, north_and_south)
    wait(15s)
    expect since.outgoing_calls("GET /elections/e1/results/").is_empty()
  })
}

test "a restart with a mistake in a split takes no counted precinct from the public" {
  slip = each(wrong_splits())
  with_wards(() => {
    Peers.collection.add_all([north(), south(1, 90, 60)])
    first = start_worker()
    expect_totals(south(1, 90, 60), none, north_and_south)
    stop(first)

    use_election(slip)
    since = checkpoint()
    second = start_worker()
    wait(1m)
    expect since.outgoing_calls("PUT").is_empty()
    expect second.stderr().contains("south is counted in public, but doesn't fit")
  })
}

test "it makes no call if a district or a split has a mistake, and names it" {
  library = wards_file.replace("Ward 1", "Library")
  local = wards_file.replace(`{"name": "Mayor", "choices": ["Ada", "Ben"]},`, "")
  (file, message) = each(
    (
      wards_file.replace(`"south/b", "harbor"`, `"south/b", "harbor", "south/c"`),
      `the contest "Ward 2" lists south/c, which isn't a known precinct or part`,
    ),
    (
      library.replace(`"south/a"`, `"south/a", "south"`),
      "the contest Library lists both south and its part south/a",
    ),
    (
      wards_file.replace(`["a", "b"]`, `["a", "b"], "harbor": ["a"]`),
      "the split for harbor has fewer than two parts",
    ),
    (local.replace(`"south/b", `, ""), "the precinct or part south/b votes in no contest"),
  )
  with_wards(() => {
    use_election(file)
    since = checkpoint()
    run = run_command("election.json state")
    expect run.exit_code == 2 and run.stdout == ""
    expect run.stderr == "precincts: in the election file, {message}\n"
    expect since.outgoing_calls("GET").is_empty() and since.outgoing_calls("PUT").is_empty()
  })
}
