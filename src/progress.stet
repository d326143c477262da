// How far each contest's count has got, in words for the clerk.
import printf
import ./snapshot { ContestTotals }

pub fn describe(contest: ContestTotals) -> Text {
  name = printf.replace_control_chars(contest.name)  // A line break would make two lines of it.
  percent = percent_counted(contest.precincts_counted, contest.precincts_expected)
  noun = if contest.ballots_cast == 1 { "ballot" } else { "ballots" }
  "{name}: {percent}% counted, {contest.ballots_cast} {noun}"
}

fn percent_counted(counted: Int, expected: Int) -> Int {
  require 0 <= counted <= expected

  if counted == expected { return 100 }

  // Rounding up to 100% would show the contest as fully counted with a precinct still out.
  nearest = (200 * counted + expected) / (2 * expected)
  min(nearest, 99)
}
