// Decides whether a snapshot may replace the one that the public is shown.
import ./results { Revision }
import ./snapshot { Snapshot }

// What the public would lose of a precinct's results, if one snapshot replaced another.
pub type Setback =
  | dropped     // it's no longer listed
  | older       // it goes back to an older revision, or to none
  | other_file  // it comes from another file, with no correction
  | uncounted   // its votes leave the totals, with no correction

// Finds a precinct that keeps `new` from replacing `shown`.
pub fn find_setback(new: Snapshot, shown: Snapshot) -> (Text, Setback)? {
  claim (result is none) == may_replace(new, shown)

  for precinct, revision in shown.counted {
    if setback_of(new, shown, precinct, revision) is some(setback) { return (precinct, setback) }
  }

  for precinct, absent in shown.missing {
    revision = absent.revision else continue
    if setback_of(new, shown, precinct, revision) is some(setback) { return (precinct, setback) }
  }

  none
}

fn setback_of(
  new: Snapshot,
  shown: Snapshot,
  precinct: Text,
  public_revision: Revision,
) -> Setback? {
  revision = revision_in(new, precinct)
  if revision > public_revision { return none }
  if not new.counted.has(precinct) and not new.missing.has(precinct) { return :dropped }
  if revision < public_revision { return :older }
  if shown.sha256.get(precinct) is some(public) and new.sha256.get(precinct) != public {
    return :other_file
  }

  if shown.counted.get(precinct) == revision and not new.counted.has(precinct) { return :uncounted }

  none
}

// It's 0 for a precinct that hasn't reported, or isn't listed.
fn revision_in(new: Snapshot, precinct: Str) -> Int {
  max(new.counted.get(precinct) else 0, new.missing.get(precinct)?.revision else 0)
}

// ## Terms for the claims

pub spec fn may_replace(new: Snapshot, shown: Snapshot) -> Bool {
  is_as_new(new, shown) and keeps_counting(new, shown) and keeps_files(new, shown)
}

// Each precinct that `shown` counts or quarantines is still in `new`, at that revision or a later
// one.
spec fn is_as_new(new: Snapshot, shown: Snapshot) -> Bool {
  (every precinct, revision in shown.counted { has_reached(new, precinct, revision) })
    and (every precinct, absent in shown.missing {
      if absent.revision is some(revision) { has_reached(new, precinct, revision) }
    })
}

// Only a correction takes a precinct's votes out of the public totals.
spec fn keeps_counting(new: Snapshot, shown: Snapshot) -> Bool {
  every precinct, revision in shown.counted {
    new.counted.has(precinct) or has_reached(new, precinct, revision + 1)
  }
}

// Only a correction changes which file a precinct's public results come from.
spec fn keeps_files(new: Snapshot, shown: Snapshot) -> Bool {
  (every precinct, revision in shown.counted { keeps_file(new, shown, precinct, revision) })
    and (every precinct, absent in shown.missing {
      if absent.revision is some(revision) { keeps_file(new, shown, precinct, revision) }
    })
}

spec fn keeps_file(new: Snapshot, shown: Snapshot, precinct: Text, revision: Int) -> Bool {
  if shown.sha256.get(precinct) is some(public) {
    new.sha256.get(precinct) == public or has_reached(new, precinct, revision + 1)
  } else {
    true
  }
}

spec fn has_reached(new: Snapshot, precinct: Text, revision: Int) -> Bool {
  (new.counted.get(precinct) is some(counted) and counted >= revision)
    or (new.missing.get(precinct)?.revision is some(quarantined) and quarantined >= revision)
}
