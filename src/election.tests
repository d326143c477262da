const sample =
  `{"id":"e1","precincts":["p1","p2"],"contests":[{"name":"Mayor","choices":["Ada","Ben"]}]}`

// Why the sample is refused once `part` has been replaced.
fn refusal(part: Str, replacement: Str) -> Text {
  _ = json.decode_strict<Election>(sample.replace(part, replacement)) catch e { return "{e}" }
  "accepted"
}

expect json.decode_strict<Election>(sample).precincts == ["p1", "p2"]

test "nothing may be listed twice, since it would be counted twice" {
  expect refusal("p2", each("p1", "P1")).contains("lists a precinct twice")
  expect refusal("Ben", "Ada").contains("lists a choice twice")
  expect refusal("}]", `},{"name":"Mayor","choices":["Cy"]}]`).contains("lists a contest twice")
}

test "an id can't lead to another folder or address" {
  expect refusal(each("e1", "p1"), each("", "..", "a/b", "a.1", "a?b")).contains("must be 1 to 100")
}

test "nothing may be empty" {
  expect refusal(`"p1","p2"`, "").contains("needs a precinct")
  expect refusal(`"Ada","Ben"`, "").contains("needs a choice")
  expect refusal(`{"name":"Mayor","choices":["Ada","Ben"]}`, "").contains("needs a contest")
  expect refusal("Ada", " ").contains("can't be blank")
}
