import ./samples { wards_election, wards_file }

const sample =
  `{"id":"e1","precincts":["p1","p2"],"contests":[{"name":"Mayor","choices":["Ada","Ben"]}]}`

// Why the sample is refused once `part` has been replaced.
fn refusal(part: Str, replacement: Str) -> Text {
  _ = json.decode_strict<Election>(sample.replace(part, replacement)) catch e { return "{e}" }
  "accepted"
}

expect json.decode_strict<Election>(sample).precincts == ["p1", "p2"]

test "nothing may be listed twice, since it would be counted twice" {
  expect refusal("p2", each("p1", "P1")).contains("lists a precinct twice")
  expect refusal("Ben", "Ada").contains("lists a choice twice")
  expect refusal("}]", `},{"name":"Mayor","choices":["Cy"]}]`).contains("lists a contest twice")
}

test "an id can't lead to another folder or address" {
  expect refusal(each("e1", "p1"), each("", "..", "a/b", "a.1", "a?b")).contains("must be 1 to 100")
}

test "nothing may be empty" {
  expect refusal(`"p1","p2"`, "").contains("needs a precinct")
  expect refusal(`"Ada","Ben"`, "").contains("needs a choice")
  expect refusal(`{"name":"Mayor","choices":["Ada","Ben"]}`, "").contains("needs a contest")
  expect refusal("Ada", " ").contains("can't be blank")
}

// ## Districts and splits

// The mistake in the county with wards, once `part` has been replaced.
fn mistake(part: Str, replacement: Str) -> Text {
  changed = json.decode_strict<Election>(wards_file.replace(part, replacement)) catch e {
    return "{e}"
  }

  if changed.find_mistake() is some(found) { "{found}" } else { "accepted" }
}

expect wards_election().find_mistake() is none

test "a mistake in a split is named" {
  (split, problem) = each(
    (`"ridge": ["a", "b"]`, "there's a split for ridge, an unknown precinct"),
    (`"south": []`, "the split for south has fewer than two parts"),
    (`"south": ["a", "b"], "harbor": ["a"]`, "the split for harbor has fewer than two parts"),
    (`"south": ["a", "b", "a"]`, "the part south/a is listed twice"),
    (`"south": ["a", "b", "B"]`, "the part south/B is listed twice"),
  )
  expect mistake(`"south": ["a", "b"]`, split) == problem
}

test "a part is named as a precinct is" {
  name = each("", "..", "c/d", "c.1", "é", "c".repeat(101))
  refused = mistake(`"b"]`, `"b", "` + name + `"]`)
  expect refused.contains("south/{name}") and refused.contains("must be named by 1 to 100")
  expect mistake(`"b"]`, `"b", "` + each("C-1_", "north", "c".repeat(100)) + `"]`) == "accepted"
}

test "a mistake in a district is named, with its contest" {
  (list, problem) = each(
    (`[]`, "has an empty list of precincts"),
    (`["harbor", "south", "harbor"]`, "lists harbor twice"),
    (`["south/b", "harbor", "south/b"]`, "lists south/b twice"),
    (`["south/b", "south"]`, "lists both south and its part south/b"),
    (`["south", "harbor", "south/a"]`, "lists both south and its part south/a"),
  )
  expect mistake(`["south/b", "harbor"]`, list) == `the contest "Ward 2" ` + problem
}

test "a district lists only the election's precincts and parts" {
  entry = each("ridge", "Harbor", "ridge/a", "north/a", "south/c", "south/A", "south/", "south/a/b")
  expect mistake("south/b", entry)
    == "the contest \"Ward 2\" lists {entry}, which isn't a known precinct or part"
}

expect mistake(`"south/b"`, each(`"south"`, `"south/b", "south/a"`)) == "accepted"

test "a null list doesn't make a contest countywide" {
  expect mistake(`["south/b", "harbor"]`, "null").contains("contests[2].precincts")
}

test "each precinct and part has to vote in some contest" {
  expect mistake(`"harbor"],`, `"harbor", "ridge"],`) == "accepted"

  (list, idle) = each(
    (`["south/b", "harbor"]`, none),
    (`["south", "harbor"]`, none),
    (`["south/b"]`, some("the precinct or part harbor votes in no contest")),
    (`["south/a", "harbor"]`, some("the precinct or part south/b votes in no contest")),
  )
  local = wards_file.replace(`"Ben"]`, `"Ben"], "precincts": ["north"]`)
  changed = json.decode<Election>(local.replace(`["south/b", "harbor"]`, list))
  expect changed.find_mistake()?.unquoted() == idle
}

table Entry | written: Str {
  north     | "north"
  north_a   | "north/a"
  south     | "south"
  south_a   | "south/a"
  south_b   | "south/b"
  ridge     | "ridge"
}

type Entries = List<Entry> where it.size <= 3

// The model has README.md's rules on districts, for a county of north and south, where south is
// split.
test "districts are refused just when a plain model refuses them" (
  first: Entries,
  second: Entries?,
) {
  lists = [some(first), second].filter_map(list => list)
  is_valid = lists.all(list => {
    not list.is_empty()
      and list.all(entry => entry is not :north_a | :ridge and list.count(one => one == entry) == 1)
      and not (list.has(:south) and (list.has(:south_a) or list.has(:south_b)))
  })

  listed = lists.flat_map(list => list)
  all_vote = second is none
    or (listed.has(:north)
      and (listed.has(:south) or (listed.has(:south_a) and listed.has(:south_b))))

  file = `{"id":"e1","precincts":["north","south"],"splits":{"south":["a","b"]},"contests":[`
    + contest_with("First", first)
    + ","
    + contest_with("Second", second)
    + "]}"
  expect (json.decode_strict<Election>(file).find_mistake() is none) == (is_valid and all_vote)
}

fn contest_with(name: Str, entries: Entries?) -> Text {
  contest = json.object().put("name", name).raw_list("choices", [`"Yes"`])
  list = entries else return contest.finish()
  contest.raw_list("precincts", list.map(entry => json.quote(entry.written))).finish()
}
