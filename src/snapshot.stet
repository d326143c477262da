// The county's totals at one instant, as they're published.
import json { Json }
import ./election { Contest, Election, Id, precinct_votes }
import ./results { Figures, Revision, blank_in, cast_in, spoiled_in, votes_in }
import ./tally { Tally }

pub data ContestTotals {
  name: Text,
  votes: Map<Text, Int>,
  blank: Int,
  spoiled: Int,

  // Earlier versions didn't publish these three.
  ballots_cast: Int = 0,        // the ballots in counted precincts that had this contest
  precincts_expected: Int = 0,  // the precincts that vote in it, wholly or partly
  precincts_counted: Int = 0,   // how many of those are counted
}

// Only a quarantined precinct has a revision. So one whose saved file is damaged is behind any
// public snapshot that has its results, and can't take them away.
pub data Missing { revision: Revision?, reason: Text }

pub data Snapshot {
  ballots_cast: Int,
  contests: List<ContestTotals>,
  counted: Map<Text, Revision>,
  missing: Map<Text, Missing>,

  // The hash of each counted or quarantined precinct's file. Earlier versions didn't publish it.
  sha256: Map<Text, Text> = Map(),
}

pub Snapshot is Json

const not_reported = "no results have arrived"
const damaged = "its results have to be fetched again"

pub fn Snapshot.of(latest: Tally) -> Snapshot {
  claim is_snapshot_of(result, latest)

  var counted = Map<Text, Revision>(), missing = Map<Text, Missing>(), sound = List<read Figures>()
  var sha256 = Map<Text, Text>()
  for at, precinct in latest.expected.precincts {
    invariant every figures in sound { results.is_sound(figures, latest.expected) }
    invariant are_identical(sound, sound_among(latest.expected.precincts[..at], latest))
    invariant every done in latest.expected.precincts[..at] {
      lists(counted.get(done), missing.get(done), latest.reports.get(done))
        and names_file(sha256.get(done), latest.reports.get(done))
    }

    invariant every listed: Text {
      if counted.has(listed) or missing.has(listed) or sha256.has(listed) {
        latest.expected.precincts[..at].any(done => done == listed)
      }
    }

    report = latest.reports.get(precinct) else {
      missing[precinct] = Missing { revision: none, reason: not_reported }
      continue
    }

    if report.verdict is not none { sha256[precinct] = report.sha256 }
    match report.verdict {
      some(:sound(figures)) => {
        counted[precinct] = report.revision
        sound.push(figures)
      }
      some(:unsound(reason)) => missing[precinct] = Missing { revision: report.revision, reason }
      none => missing[precinct] = Missing { revision: none, reason: damaged }
    }
  }

  Snapshot {
    ballots_cast: sound.sum(figures => Int(figures.ballots_cast)),
    contests: latest.expected.contests.map(contest => totals_for(contest, latest, sound)),
    counted,
    missing,
    sha256,
  }
}

fn totals_for(contest: Contest, latest: Tally, sound: [read Figures]) -> ContestTotals {
  proved require every figures in sound { results.is_sound(figures, latest.expected) }
  proved require every figures in sound { results.is_sound_in(figures, contest) }
  proved require are_identical(sound, sound_figures(latest))
  claim are_totals(result, contest, voters_among(sound_figures(latest), contest))
  claim accounted_for(result, contest) == result.ballots_cast
  claim result.ballots_cast <= sound.sum(figures => figures.ballots_cast)
  claim is_progress(result, contest, latest)

  voters = sound.filter(figures => contest.is_voted_in(figures.precinct))
  prove are_identical(voters, voters_among(sound_figures(latest), contest))
  proof voters_are_counted(contest, latest.expected.precincts, latest)
  proof voters_cast_no_more(contest, sound, latest.expected)

  add_up(
    contest,
    voters,
    latest.expected.precincts.count(precinct => contest.is_voted_in(precinct)),
  )
}

fn add_up(contest: Contest, voters: [read Figures], precincts_expected: Int) -> ContestTotals {
  proved require every figures in voters {
    precinct_votes(figures.precinct, contest) and results.is_sound_in(figures, contest)
  }

  claim are_totals(result, contest, voters)
  claim accounted_for(result, contest) == result.ballots_cast
  claim result.precincts_expected == precincts_expected and result.precincts_counted == voters.size

  proof totals_add_up(contest, voters)

  var votes = Map<Text, Int>()
  for at, choice in contest.choices {
    invariant every done in contest.choices[..at] {
      votes.get(done) is some(total)
        and total == voters.sum(figures => votes_in(figures, contest.name, done))
    }

    votes[choice] = voters.sum(figures => Int(figures.contests[contest.name].votes[choice]))
  }

  ContestTotals {
    name: contest.name,
    votes,
    blank: voters.sum(figures => Int(figures.contests[contest.name].blank)),
    spoiled: voters.sum(figures => Int(figures.contests[contest.name].spoiled)),
    ballots_cast: voters.sum(figures => figures.ballots_with(contest)),
    precincts_expected,
    precincts_counted: voters.size,
  }
}

// ## Terms for the claims

pub spec fn is_snapshot_of(totals: Snapshot, latest: Tally) -> Bool {
  lists_each_precinct(totals, latest)
    and sums_sound_figures(totals, latest)
    and accounts_for_each_ballot(totals, latest.expected)
    and shows_progress(totals, latest)
}

// Each precinct is listed as its latest revision deserves, and nothing else is listed.
spec fn lists_each_precinct(totals: Snapshot, latest: Tally) -> Bool {
  (every precinct in latest.expected.precincts {
    lists(totals.counted.get(precinct), totals.missing.get(precinct), latest.reports.get(precinct))
      and names_file(totals.sha256.get(precinct), latest.reports.get(precinct))
  })
    and (every precinct: Text {
      if totals.counted.has(precinct)
          or totals.missing.has(precinct)
          or totals.sha256.has(precinct) {
        latest.expected.precincts.any(expected => expected == precinct)
      }
    })
}

// Each number is the sum over the precincts whose latest revision is sound, and a contest's is over
// just those that vote in it.
spec fn sums_sound_figures(totals: Snapshot, latest: Tally) -> Bool {
  totals.ballots_cast == sound_figures(latest).sum(figures => figures.ballots_cast)
    and totals.contests.size == latest.expected.contests.size
    and (every at in 0..totals.contests.size {
      contest = latest.expected.contests[at]
      are_totals(totals.contests[at], contest, voters_among(sound_figures(latest), contest))
    })
}

// Each contest's own ballots add up, and are no more than the county's, so the public never sees
// more votes than voters.
spec fn accounts_for_each_ballot(totals: Snapshot, expected: Election) -> Bool {
  totals.contests.size == expected.contests.size
    and (every at in 0..totals.contests.size {
      accounted_for(totals.contests[at], expected.contests[at]) == totals.contests[at].ballots_cast
        and totals.contests[at].ballots_cast <= totals.ballots_cast
    })
}

spec fn shows_progress(totals: Snapshot, latest: Tally) -> Bool {
  totals.contests.size == latest.expected.contests.size
    and (every at in 0..totals.contests.size {
      is_progress(totals.contests[at], latest.expected.contests[at], latest)
    })
}

// A contest shows as fully counted just when every precinct that votes in it is counted.
spec fn is_progress(totals: ContestTotals, contest: Contest, latest: Tally) -> Bool {
  precincts = latest.expected.precincts
  totals.precincts_expected == precincts.count(one => precinct_votes(one, contest))
    and totals.precincts_counted
      == precincts.count(one => precinct_votes(one, contest) and is_counted(one, latest))
    and (totals.precincts_counted == totals.precincts_expected)
      == (every one in precincts { not precinct_votes(one, contest) or is_counted(one, latest) })
}

spec fn is_counted(precinct: Text, latest: Tally) -> Bool {
  latest.reports.get(precinct)?.verdict is some(:sound(_))
}

spec fn lists(counted: Revision?, missing: Missing?, report: tally.Report?) -> Bool {
  latest = report
    else return counted is none and missing == Missing { revision: none, reason: not_reported }

  match latest.verdict {
    some(:sound(_)) => counted == latest.revision and missing is none
    some(:unsound(reason)) => counted is none
      and missing == Missing { revision: latest.revision, reason }
    none => counted is none and missing == Missing { revision: none, reason: damaged }
  }
}

spec fn names_file(sha256: Text?, report: tally.Report?) -> Bool {
  if report is some(latest) and latest.verdict is not none {
    sha256 == latest.sha256
  } else {
    sha256 is none
  }
}

spec fn sound_figures(latest: Tally) -> [Figures] { sound_among(latest.expected.precincts, latest) }

spec fn sound_among(precincts: [Id], latest: Tally) -> [Figures] {
  precincts.filter_map(precinct => {
    if latest.reports.get(precinct)?.verdict is some(:sound(figures)) { figures } else { none }
  })
}

spec fn voters_among(sound: [Figures], contest: Contest) -> [Figures] {
  sound.filter(figures => precinct_votes(figures.precinct, contest))
}

// It goes item by item, since `stet test --coverage` doesn't take a list of borrows as identical
// to a list of the same values.
spec fn are_identical(found: [Figures], wanted: [Figures]) -> Bool {
  found.size == wanted.size and every at in 0..wanted.size { identical(found[at], wanted[at]) }
}

spec fn are_totals(totals: ContestTotals, contest: Contest, sound: [Figures]) -> Bool {
  totals.name == contest.name
    and (every choice in contest.choices {
      totals.votes.get(choice) is some(votes)
        and votes == sound.sum(figures => votes_in(figures, contest.name, choice))
    })
    and (every choice, _ in totals.votes { contest.choices.any(listed => listed == choice) })
    and totals.blank == sound.sum(figures => blank_in(figures, contest.name))
    and totals.spoiled == sound.sum(figures => spoiled_in(figures, contest.name))
    and totals.ballots_cast == sound.sum(figures => cast_in(figures, contest))
}

spec fn accounted_for(totals: ContestTotals, contest: Contest) -> Int {
  contest.choices.sum(choice => totals.votes.get(choice) else 0) + totals.blank + totals.spoiled
}

// If each precinct's ballots add up, so do the county's.
proof fn totals_add_up(contest: Contest, sound: [Figures]) {
  require every figures in sound {
    results.ballots_in(figures, contest) == cast_in(figures, contest)
  }

  claim contest.choices.sum(choice => sound.sum(figures => votes_in(figures, contest.name, choice)))
      + sound.sum(figures => blank_in(figures, contest.name))
      + sound.sum(figures => spoiled_in(figures, contest.name))
    == sound.sum(figures => cast_in(figures, contest))

  if sound.size > 0 { totals_add_up(contest, sound[..sound.size - 1]) }
}

// Each counted precinct that votes in the contest gives it one file.
proof fn voters_are_counted(contest: Contest, precincts: [Id], latest: Tally) {
  claim voters_among(sound_among(precincts, latest), contest).size
    == precincts.count(one => precinct_votes(one, contest) and is_counted(one, latest))

  if precincts.size > 0 {
    voters_are_counted(contest, precincts[..precincts.size - 1], latest)
  }
}

// A contest is on no more ballots than were cast.
proof fn voters_cast_no_more(contest: Contest, sound: [Figures], expected: Election) {
  require every figures in sound { results.is_sound(figures, expected) }
  claim voters_among(sound, contest).sum(figures => cast_in(figures, contest))
    <= sound.sum(figures => figures.ballots_cast)

  if sound.size > 0 {
    voters_cast_no_more(contest, sound[..sound.size - 1], expected)
    prove cast_in(sound[sound.size - 1], contest) <= sound[sound.size - 1].ballots_cast
  }
}
