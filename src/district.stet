// The places that vote in a contest which isn't countywide.

// A whole precinct, written as "south", or one part of it, written as "south/a".
pub data Area { precinct: Text, part: Text? = none }

fn Area.parse(entry: Str) -> Area {
  (precinct, part) = entry.cut('/')
  Area { precinct, part }
}

pub fn Area.name(self) -> Text {
  if @part is some(part) { "{@precinct}/{part}" } else { @precinct }
}

// The sets are indexes, since every snapshot asks about each precinct in each contest.
pub type District { pub readonly entries: List<Area>, areas: Set<Area>, precincts: Set<Text> }
  claim every area: Area { @areas.has(area) == @entries.has(area) }
  claim every precinct: Text {
    @precincts.has(precinct) == @entries.any(entry => entry.precinct == precinct)
  }

// The election file gives just the list.
pub District is StandIn {
  fn stand_in(self) -> List<Text> { @entries.map(entry => entry.name()) }

  fn from_stand_in(take names: List<Text>) -> District? {
    entries = names.map(name => Area.parse(name))
    District {
      areas: Set.of(entries),
      precincts: Set.of(entries.map(entry => entry.precinct)),
      entries,
    }
  }
}

// Whether it has the precinct, or any part of it.
pub fn District.touches(self, precinct: Text) -> Bool {
  claim result == @entries.any(entry => entry.precinct == precinct)

  @precincts.has(precinct)
}

// Whether it has this part, by itself or with its whole precinct.
pub fn District.covers(self, precinct: Text, part: Text) -> Bool {
  claim result == (@entries.has(Area { precinct }) or @entries.has(Area { precinct, part }))

  @areas.has(Area { precinct }) or @areas.has(Area { precinct, part })
}

// The message goes after the contest's name.
pub fn District.find_mistake(self, known: Set<Area>) -> LogLine? {
  if @entries.is_empty() { return "has an empty list of precincts" }

  var seen = Set<Area>()
  for entry in @entries {
    if not known.has(entry) {
      return "lists {entry.name()}, which isn't a known precinct or part"
    }

    if not seen.add(entry) { return "lists {entry.name()} twice" }
    if entry.part is not none and @areas.has(Area { precinct: entry.precinct }) {
      return "lists both {entry.precinct} and its part {entry.name()}"
    }
  }

  none
}
