fn line_for(counted: Int, expected: Int, ballots: Int, name: Str = "Mayor") -> Text {
  describe(ContestTotals {
    name,
    votes: Map(),
    blank: ballots,
    spoiled: 0,
    ballots_cast: ballots,
    precincts_expected: expected,
    precincts_counted: counted,
  })
}

test "a line has the contest's name, its percentage and its ballots, with no separators" {
  expect line_for(2, 3, ballots: 350) == "Mayor: 67% counted, 350 ballots"
  expect line_for(1, 2, ballots: 1, name: "Ward 1") == "Ward 1: 50% counted, 1 ballot"
  expect line_for(0, 3, ballots: 0) == "Mayor: 0% counted, 0 ballots"
  expect line_for(3, 3, ballots: 8_589_934_590) == "Mayor: 100% counted, 8589934590 ballots"
}

test "a percentage is the nearest whole number, and a half goes up" {
  expect percent_counted(1, 3) == 33
  expect percent_counted(1, 8) == 13
  expect percent_counted(3, 8) == 38
  expect percent_counted(1, 200) == 1
  expect percent_counted(1, 201) == 0
  expect percent_counted(197, 200) == 99
}

test "a contest doesn't read 100% until its last precinct is counted" {
  (counted, expected) = each((198, 199), (199, 200), (4975, 5000), (4999, 5000))
  expect percent_counted(counted, expected) == 99
  expect percent_counted(expected, expected) == 100
}

test "a name stays on its line" {
  expect line_for(1, 1, ballots: 2, name: "Levy\nTasa")
    == "Levy\u{FFFD}Tasa: 100% counted, 2 ballots"
  expect line_for(1, 1, ballots: 2, name: `Peña "A"`) == `Peña "A": 100% counted, 2 ballots`
}
