import ./samples {
  mayor, result_file, sample_election, sound_file, ward_1, ward_2, ward_file, wards_election,
}

fn verdict(file: [u8]) -> Text {
  match judge(sample_election(), "p1", 1, file) {
    :sound(_) => "sound"
    :unsound(reason) => reason
  }
}

// The verdict on a sound file of 16 ballots, once `part` has been replaced.
fn verdict_with(part: Str, replacement: Str) -> Text {
  verdict(sound_file("p1", 1, ada: 10).replace(part, replacement))
}

test "a file is sound just when its ballots add up" (ada: u8, cast: u8) {
  expect verdict(sound_file("p1", 1, ada)) == "sound"
  expect (verdict(result_file("p1", 1, ada, cast)) == "sound") == (cast == Int(ada) + 6)
}

test "the reason gives the contest and its arithmetic" {
  expect verdict_with(`"Ben": 3`, `"Ben": 4`)
    == "Mayor: 14 votes + 2 blank + 1 spoiled = 17, but 16 ballots were cast"
  expect verdict_with(`"blank": 4`, `"blank": 3`)
    == "Levy: 12 votes + 3 blank + 0 spoiled = 15, but 16 ballots were cast"
}

test "the reason gives every contest that's at fault, in the election file's order" {
  file = `{"precinct": "p1", "revision": 1, "ballots_cast": 3, "contests": {`
    + `"Levy": {"votes": {"Yes": 1, "No": 1}, "blank": 0, "spoiled": 0},`
    + `"Mayor": {"votes": {"Ada": 3}, "blank": 0, "spoiled": 0}}}`
  expect verdict(file)
    == "Mayor: Ben is left out; Levy: 2 votes + 0 blank + 0 spoiled = 2, but 3 ballots were cast"
}

test "a file has to match the ballot" {
  expect verdict_with("Levy", "Bond") == "Levy: the contest is left out"
  expect verdict_with("Ben", "Cy") == "Mayor: Ben is left out"
  expect verdict_with(`"Ben": 3`, `"Ben": 3, "Cy": 0`)
    == "Mayor: the file has a choice that isn't on the ballot"
  expect verdict_with(`"Levy"`, `"Bond": {"votes": {}, "blank": 16, "spoiled": 0}, "Levy"`)
    == "the file has a contest that isn't on the ballot"
}

test "a misfiled result isn't counted" {
  expect verdict(each(sound_file("p2", 1, 10), sound_file("p1", 2, 10)))
    == "the file is marked as another precinct or revision"
}

const count_rule = "must be a whole number from 0 to 4294967295"

test "odd numbers can't make a contest add up" {
  (replacement, choice) = each(
    (`"Ada": 14, "Ben": -1`, "Ben"),
    (`"Ada": 9.5, "Ben": 3.5`, "Ada"),
    (`"Ada": 4294967306, "Ben": 3`, "Ada"),
  )
  expect verdict_with(`"Ada": 10, "Ben": 3`, replacement) == "Mayor: {choice} {count_rule}"
}

test "a bad count is named with its contest, and doesn't hide another contest's fault" {
  file = ward_file("p1", 1, 100, [
    `"Mayor": {"votes": {"Ada": -1, "Ben": 101}, "blank": 0, "spoiled": 0}`,
    `"Levy": {"votes": {"Yes": 50, "No": 45}, "blank": 0, "spoiled": 0}`,
  ])
  expect verdict(file)
    == "Mayor: Ada must be a whole number from 0 to 4294967295; "
      + "Levy: 95 votes + 0 blank + 0 spoiled = 95, but 100 ballots were cast"
}

test "a contest that's misshapen is named" {
  expect verdict_with(`"blank": 2, `, "") == "Mayor: blank is left out"
  expect verdict_with(`"spoiled": 1`, `"spoiled": null`) == "Mayor: spoiled {count_rule}"
  expect verdict_with(`"blank": 2`, `"blank": 2, "late": 0`)
    == "Mayor: the contest has a field other than votes, blank and spoiled"
  expect verdict_with(`{"Ada": 10, "Ben": 3}`, each("[10, 3]", "null", `{"\ud800": 13}`))
    == "Mayor: the contest must be an object, with an object of votes by choice"
}

test "broken JSON, a repeated name or a fault outside the contests is given alone" {
  (part, slip, reason) = each(
    (`"Ben": 3`, `"Ben": 3,`, "the file can't be read: must be JSON"),
    (`"Ben": 3`, `"Ben": 3, "Ben": 3`, "the file can't be read: "),
    (`"Yes": 2`, `"Yes": 2, "Yes": 2`, "the file can't be read: "),
    (`"Levy"`, `"Mayor"`, `the file can't be read: "contests.*, line 6": appears twice`),
    (`"ballots_cast": 16`, `"ballots_cast": -1`, `the file can't be read: "ballots_cast": must be`),
    (`"revision": 1`, `"revision": 1, "sent": 1`, "the file can't be read: line 2: the name"),
    (`"revision": 1`, `"revision": 2`, "the file is marked as another precinct or revision"),
    (`"revision": 1`, `"revision": 1, "splits": {"a": 16}`, "the file gives parts"),
  )
  file = sound_file("p1", 1, ada: 10).replace(`"Ada": 10`, each(`"Ada": 10`, `"Ada": -1`))
  found = verdict(file.replace(part, slip))
  expect found.starts_with(reason)
  expect not found.contains("Mayor") and not found.contains(`line 4": must be`)
}

expect verdict_with(`"Ada": 10`, `"Ada": 99, "Ada": 10`)
  == `the file can't be read: "contests.*.votes.*, line 4": appears twice`

test "a misshapen contest that isn't on the ballot is given only if no other is at fault" {
  file = sound_file("p1", 1, ada: 10).replace(`"Mayor"`, `"Bond": -1, "Mayor"`)
  expect verdict(file) == "the file has a contest that isn't on the ballot"
  expect verdict(file.replace("Yes", "Aye")) == "Levy: Yes is left out"
}

expect verdict_with(`"Ada": 10, "Ben": 3`, `"Ada": 4294967295, "Ben": 14`)
  == "Mayor: 4294967309 votes + 2 blank + 1 spoiled = 4294967312, but 16 ballots were cast"

test "a file that's cut short is unreadable" (position: u16) {
  file = sound_file("p1", 1, 10)
  expect verdict(file.bytes[..Int(position) % file.size]).starts_with("the file can't be read: ")
}

// ## Districts and splits

// The verdict on a file of 80 ballots from harbor, which is in Ward 2.
fn harbor_verdict(contests: [Text], splits: Str = "") -> Text {
  ward_verdict("harbor", ward_file("harbor", 1, 80, contests, splits))
}

// The verdict on a file of 150 ballots from south, which is split.
fn south_verdict(contests: [Text], splits: Str) -> Text {
  ward_verdict("south", ward_file("south", 1, 150, contests, splits))
}

fn ward_verdict(precinct: Str, file: Str) -> Text {
  match judge(wards_election(), precinct, 1, file) {
    :sound(_) => "sound"
    :unsound(reason) => reason
  }
}

test "a file has just the contests that its precinct votes in" {
  (county, ward) = (mayor([30, 50, 0, 0]), ward_2([44, 36, 0, 0]))
  expect harbor_verdict([ward, county]) == "sound"
  expect harbor_verdict([county]) == "Ward 2: the contest is left out"
  expect harbor_verdict([county, ward, ward_1(each([0, 0, 0, 0], [44, 36, 0, 0]))])
    == "Ward 1: the precinct doesn't vote in this contest"
  expect harbor_verdict([county, ward_1([44, 36, 0, 0])])
    == "Ward 1: the precinct doesn't vote in this contest; Ward 2: the contest is left out"

  // This has as many contests as the election does.
  expect harbor_verdict([county, ward, ward.replace("Ward 2", "Ward 9")])
    == "the file has a contest that isn't on the ballot"
}

test "a split precinct's file has every part and no other, and they add up" {
  contests = [mayor([70, 78, 2, 0]), ward_1([40, 45, 4, 1]), ward_2([35, 20, 5, 0])]
  expect south_verdict(contests, `{"b": 60, "a": 90}`) == "sound"

  (splits, reason) = each(
    ("", "the split's parts are incomplete: south/a is left out"),
    (`{"a": 150}`, "the split's parts are incomplete: south/b is left out"),
    (`{"a": 90, "B": 60}`, "the split's parts are incomplete: south/b is left out"),
    (`{"a": 90, "b": 60, "c": 0}`, "the file's parts include one that isn't in the split"),
    (`{"a": 90, "b": 61}`, "the split's parts add up to 151, but 150 ballots were cast"),
    (
      `{"a": 4294967295, "b": 151}`,
      "the split's parts add up to 4294967446, but 150 ballots were cast",
    ),
  )

  // The reason is the same if the contests are at fault too.
  expect south_verdict(contests[..each(3, 1)], splits) == reason
}

test "odd numbers can't make the parts add up" {
  splits = each(`{"a": 151, "b": -1}`, `{"a": 89.5, "b": 60.5}`, `{"a": 1, "a": 90, "b": 60}`)
  expect south_verdict([], splits).starts_with("the file can't be read: ")
}

test "an unsplit precinct's file gives no parts" {
  contests = [mayor([30, 50, 0, 0]), ward_2([44, 36, 0, 0])]
  expect harbor_verdict(contests, `{}`) == "sound"
  expect harbor_verdict(contests, each(`{"a": 80}`, `{"a": 50, "b": 30}`, `{"a": 0}`))
    == "the file gives parts, but the precinct isn't split"
}

test "a contest has to add up to the ballots cast in the parts that vote in it" {
  contests = [mayor([70, 78, 2, 0]), ward_1([40, 45, 4, 1]), ward_2([35, 20, 5, 0])]
  expect south_verdict(contests, `{"a": 60, "b": 90}`)
    == "Ward 1: 85 votes + 4 blank + 1 spoiled = 90, but 60 ballots were cast; "
      + "Ward 2: 55 votes + 5 blank + 0 spoiled = 60, but 90 ballots were cast"
}

test "a contest can't be left out because its parts cast no ballots" {
  contests = [mayor([70, 78, 2, 0]), ward_1([150, 0, 0, 0]), ward_2([0, 0, 0, 0])]
  expect south_verdict(contests, `{"a": 150, "b": 0}`) == "sound"
  expect south_verdict(contests[..2], `{"a": 150, "b": 0}`) == "Ward 2: the contest is left out"
}

// ## Any mix of faults

// What a file has in place of a count.
table Slip | written: Str? {
  absent   | none
  negative | "-1"
  fraction | "1.5"
  point    | "20.0"
  exponent | "2e1"
  quoted   | `"20"`
  null     | "null"
  flag     | "true"
  list     | "[20]"
  huge     | "4294967296"
}

// The first choice, the second choice, blank or spoiled.
type Place = Int where 0 <= it <= 3

type Fault = slip(Place, Slip) | extra_choice | extra_field | wrong_sum | not_object | left_out

fn slip_at(place: Int, faults: [Fault]) -> Slip? {
  for fault in faults {
    if fault is :slip(at, slip) and at == place { return slip }
  }

  none
}

// With no faults, it accounts for 80 ballots.
fn contest_with(faults: [Fault], name: Str, counts: [Str]) -> Text? {
  if faults.has(:left_out) { return none }
  if faults.has(:not_object) { return "\"{name}\": 80" }

  var votes = List<Text>(), fields = List<Text>()
  for place, count in counts {
    right = if place == 0 and faults.has(:wrong_sum) { "21" } else { "20" }
    written = if slip_at(place, faults) is some(slip) { slip.written else continue } else { right }
    edit members = if place < 2 { votes } else { fields }
    members.push("\"{count}\": {written}")
  }

  if faults.has(:extra_choice) { votes.push(`"Zed": 0`) }
  if faults.has(:extra_field) { fields.insert(0, `"late": 0`) }
  fields.push("\"votes\": \{{votes.join(", ")}}")
  "\"{name}\": \{{fields.join(", ")}}"
}

// The one fault that a contest gives, in the order of NOTES.md.
fn first_fault(faults: [Fault], counts: [Str]) -> Text? {
  if faults.has(:left_out) { return "the contest is left out" }
  if faults.has(:not_object) {
    return "the contest must be an object, with an object of votes by choice"
  }

  for place in 0..2 {
    if slip_at(place, faults) is some(:absent) { return "{counts[place]} is left out" }
  }

  if faults.has(:extra_choice) { return "the file has a choice that isn't on the ballot" }
  for place, count in counts {
    slip = slip_at(place, faults) else continue
    return if slip is :absent { "{count} is left out" } else { "{count} {count_rule}" }
  }

  if faults.has(:extra_field) {
    return "the contest has a field other than votes, blank and spoiled"
  }

  if not faults.has(:wrong_sum) { return none }

  "41 votes + 20 blank + 20 spoiled = 81, but 80 ballots were cast"
}

type Faults = List<Fault> where it.size <= 3

test "each contest gives its first fault, whatever is wrong with the others" (
  in_mayor: Faults,
  in_other_ward: Faults?,
  in_own_ward: Faults,
) {
  var members = List<Text>(), reasons = List<Text>()
  for (name, first, second, faults) in [
    ("Mayor", "Ada", "Ben", in_mayor),
    ("Ward 1", "Cy", "Di", in_other_ward else [:left_out]),
    ("Ward 2", "Ed", "Flo", in_own_ward),
  ] {
    counts = [first, second, "blank", "spoiled"]
    member = contest_with(faults, name, counts)
    if member is some(text) { members.insert(0, text) }

    if name != "Ward 1" {
      if first_fault(faults, counts) is some(fault) { reasons.push("{name}: {fault}") }
    } else if member is not none {
      reasons.push("{name}: the precinct doesn't vote in this contest")
    }
  }

  expect harbor_verdict(members) == if reasons.is_empty() { "sound" } else { reasons.join("; ") }
}
