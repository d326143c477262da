import json
import ./samples { Arrival, sample_election }
import ./tally { Tally }

// Were this false, the checks on publishing could hold up the county on an ordinary night.
test "a worker's snapshot can always replace its earlier ones" (arrivals: List<Arrival>) {
  var latest = Tally(sample_election()), earlier = List<Snapshot>()
  for arrival in arrivals {
    earlier.push(json.decode<Snapshot>(json.encode(Snapshot.of(latest))))
    _ = latest.receive(arrival.place.name, arrival.revision, arrival.file())

    current = Snapshot.of(latest)
    for shown in earlier { expect find_setback(current, shown) is none }
  }
}
