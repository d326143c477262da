// How far each contest's count has got, in words for the clerk.
import printf
import ./snapshot { ContestTotals }

pub fn print(contests: [ContestTotals]) {
  for contest in contests { Console.print(describe(contest)) }
}

fn describe(contest: ContestTotals) -> Text {
  name = printf.replace_control_chars(contest.name)  // A line break would make two lines of it.
  percent = percent_counted(contest.precincts_counted, contest.precincts_expected)
  noun = if contest.ballots_cast == 1 { "ballot" } else { "ballots" }
  "{name}: {percent}% counted, {contest.ballots_cast} {noun}"
}

fn percent_counted(counted: Int, expected: Int) -> Int {
  require 0 <= counted <= expected

  // Nobody is told that a contest is fully counted unless it is.
  claim 0 <= result <= 100 and (result == 100) == (counted == expected)

  // Below 99.5% it's the nearest whole number, with a half going up, and from there on it's 99.
  claim if 200 * counted < 199 * expected {
    (2 * result - 1) * expected <= 200 * counted < (2 * result + 1) * expected
  } else {
    result >= 99
  }

  if counted == expected { return 100 }

  // Rounding up to 100% would show the contest as fully counted with a precinct still out.
  nearest = (200 * counted + expected) / (2 * expected)
  min(nearest, 99)
}
