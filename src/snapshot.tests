import ./results { FileId }
import ./samples {
  Arrival, Place, mayor, sample_election, sound_file, unsound_file, ward_1, ward_file,
  wards_election,
}

test "a snapshot is written as JSON" {
  var latest = Tally(sample_election())
  _ = latest.receive("p1", 2, sound_file("p1", 2, ada: 10))
  _ = latest.receive("p2", 1, unsound_file("p2", 1, ada: 5))
  expect json.encode(Snapshot.of(latest))
    == `{"ballots_cast":16,"contests":[`
      + `{"name":"Mayor","votes":{"Ada":10,"Ben":3},"blank":2,"spoiled":1,`
      + `"ballots_cast":16,"precincts_expected":3,"precincts_counted":1},`
      + `{"name":"Levy","votes":{"Yes":2,"No":10},"blank":4,"spoiled":0,`
      + `"ballots_cast":16,"precincts_expected":3,"precincts_counted":1}],`
      + `"counted":{"p1":2},"missing":{"p2":{"revision":1,`
      + `"reason":"Mayor: 8 votes + 2 blank + 1 spoiled = 11, but 12 ballots were cast; `
      + `Levy: 7 votes + 4 blank + 0 spoiled = 11, but 12 ballots were cast"},`
      + `"p3":{"reason":"no results have arrived"}},"sha256":`
      + json.object()
        .put("p1", FileId.of("p1", 2, sound_file("p1", 2, ada: 10)).sha256)
        .put("p2", FileId.of("p2", 1, unsound_file("p2", 1, ada: 5)).sha256)
        .finish()
      + `}`
}

test "totals can be larger than any precinct's number" {
  var latest = Tally(sample_election())
  for name in ["p1", "p2"] {
    _ = latest.receive(name, 1, sound_file(name, 1, ada: 4_294_967_289))
  }

  expect Snapshot.of(latest).ballots_cast == 8_589_934_590
}

test "every contest is listed, with the votes of the precincts that vote in it" {
  var latest = Tally(wards_election())
  file = ward_file("north", 1, 200, [mayor([110, 86, 3, 1]), ward_1([100, 90, 10, 0])])
  _ = latest.receive("north", 1, file)
  expect json.parse(json.encode(Snapshot.of(latest))).at("contests").json()
    == `[{"name":"Mayor","votes":{"Ada":110,"Ben":86},"blank":3,"spoiled":1,`
      + `"ballots_cast":200,"precincts_expected":3,"precincts_counted":1},`
      + `{"name":"Ward 1","votes":{"Cy":100,"Di":90},"blank":10,"spoiled":0,`
      + `"ballots_cast":200,"precincts_expected":2,"precincts_counted":1},`
      + `{"name":"Ward 2","votes":{"Ed":0,"Flo":0},"blank":0,"spoiled":0,`
      + `"ballots_cast":0,"precincts_expected":2,"precincts_counted":0}]`
}

// The model looks through everything that has arrived for each precinct's highest revision, and
// takes the first file that had it.
test "each snapshot matches a plain model" (arrivals: List<Arrival>) {
  var latest = Tally(sample_election())
  for at, arrival in arrivals {
    _ = latest.receive(arrival.place.name, arrival.revision, arrival.file())
    actual = Snapshot.of(latest)

    var ada = 0, count = 0
    for place in Place.all {
      newest =
        arrivals[..=at].filter(one => one.place == place).sorted_by(one => -one.revision).first()
      if newest is some(one) and one.is_sound {
        expect actual.counted.get(place.name) == one.revision
        ada += one.ada
        count += 1
      } else {
        expect actual.missing[place.name].revision == newest?.revision
      }
    }

    expect actual.counted.size == count and actual.missing.size == 3 - count
    expect actual.ballots_cast == ada + 6 * count
    expect actual.contests == [
      ContestTotals {
        name: "Mayor",
        votes: Map.of_pairs([("Ada", ada), ("Ben", 3 * count)]),
        blank: 2 * count,
        spoiled: count,
        ballots_cast: ada + 6 * count,
        precincts_expected: 3,
        precincts_counted: count,
      },
      ContestTotals {
        name: "Levy",
        votes: Map.of_pairs([("Yes", 2 * count), ("No", ada)]),
        blank: 4 * count,
        spoiled: 0,
        ballots_cast: ada + 6 * count,
        precincts_expected: 3,
        precincts_counted: count,
      },
    ]
  }
}

// ## Districts and splits

// The smallest places in the county with wards, each with its precinct.
table Unit | precinct: Str | entry: Str {
  north    | "north"       | "north"
  south_a  | "south"       | "south/a"
  south_b  | "south"       | "south/b"
  harbor   | "harbor"      | "harbor"
}

// A file from this place's precinct, with these ballots in each place.
data WardArrival { from: Unit, cast: [u8; 4], slip: Slip? }
type Slip = extra_vote | extra_ballot | wrong_contests

fn WardArrival.cast_among(self, units: [Unit]) -> Int {
  units.sum(unit => if unit.precinct == @from.precinct { Int(@cast[Int(unit)]) } else { 0 })
}

// In Ward 1, Cy gets a third of the ballots, Di gets a quarter and the rest are blank.
fn WardArrival.ward_row(self, district: [Unit]) -> samples.Row {
  cast = @cast_among(district)
  [cast / 3, cast / 4, cast - cast / 3 - cast / 4, 0]
}

fn WardArrival.file(self, revision: Int, district: [Unit]) -> Text {
  cast = @cast_among(Unit.all) + if @slip == :extra_ballot { 1 } else { 0 }
  votes = @cast_among(Unit.all) + if @slip == :extra_vote { 1 } else { 0 }
  var contests: List<Text> = [mayor([votes, 0, 0, 0])]
  if district.any(unit => unit.precinct == @from.precinct) != (@slip == :wrong_contests) {
    contests.push(ward_1(@ward_row(district)))
  }

  parts = json.object().put("a", @cast[1]).put("b", @cast[2]).finish()
  ward_file(
    @from.precinct,
    revision,
    cast,
    contests,
    if @from.precinct == "south" { parts } else { "" },
  )
}

// The model keeps each precinct's last file, and works from the places that are in the district.
test "any district's totals match a plain model" (
  drawn: [Bool; 4],
  is_south_whole: Bool,
  arrivals: List<WardArrival>,
) {
  district = Unit.all.filter(unit => drawn[Int(unit)])
  if district.is_empty() { return }

  var list = district.map(unit => json.quote(unit.entry)).join(", ")
  if is_south_whole { list = list.replace(`"south/a", "south/b"`, `"south"`) }
  var county = json.decode<Election>(samples.wards_file.replace(`"north", "south/a"`, list))
  county.contests.truncate(2)
  expect county.find_mistake() is none

  var latest = Tally(county), last = Map<Text, WardArrival>()
  voting = Set.of(district.map(unit => unit.precinct))
  for at, arrival in arrivals {
    _ = latest.receive(arrival.from.precinct, at + 1, arrival.file(at + 1, district))
    last[arrival.from.precinct] = arrival

    sound = last.values().filter(one => one.slip is none)
    actual = Snapshot.of(latest)
    expect Set.of(actual.counted.keys()) == Set.of(sound.map(one => copy one.from.precinct))
    expect actual.ballots_cast == sound.sum(one => one.cast_among(Unit.all))
    expect actual.contests[0].ballots_cast == actual.ballots_cast
    expect actual.contests[1] == ContestTotals {
      name: "Ward 1",
      votes: Map.of_pairs([
        ("Cy", sound.sum(one => one.ward_row(district)[0])),
        ("Di", sound.sum(one => one.ward_row(district)[1])),
      ]),
      blank: sound.sum(one => one.ward_row(district)[2]),
      spoiled: 0,
      ballots_cast: sound.sum(one => one.cast_among(district)),
      precincts_expected: voting.size,
      precincts_counted: sound.count(one => voting.has(one.from.precinct)),
    }
  }
}
