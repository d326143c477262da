// The places that vote in a contest which isn't countywide.

// The set is an index, since every snapshot asks about each precinct in each contest.
pub type District { pub readonly entries: List<Text>, precincts: Set<Text> }
  claim every precinct: Text { @precincts.has(precinct) == @entries.has(precinct) }

// The election file gives just the list.
pub District is StandIn {
  fn stand_in(self) -> List<Text> { @entries }

  fn from_stand_in(take entries: List<Text>) -> District? {
    District { precincts: Set.of(entries), entries }
  }
}

pub fn District.touches(self, precinct: Text) -> Bool {
  claim result == @entries.has(precinct)

  @precincts.has(precinct)
}

// The message goes after the contest's name.
pub fn District.find_mistake(self, known: Set<Text>) -> LogLine? {
  if @entries.is_empty() { return "has an empty list of precincts" }

  var seen = Set<Text>()
  for entry in @entries {
    if not known.has(entry) { return "lists {entry}, which isn't a known precinct" }
    if not seen.add(entry) { return "lists {entry} twice" }
  }

  none
}
