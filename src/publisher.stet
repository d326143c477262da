// Keeps the published snapshot up to date with the county's tally.
import error
import tasks
import ./county { County }
import ./pacing
import ./publishing { Publishing }
import ./replacement { Setback }

// Runs until it's canceled.
pub fn keep_publishing(service: Publishing, interval: Duration) {
  loop {
    var pause = interval
    publish(service) catch e {
      if tasks.is_canceled() { return }
      Log.line("can't publish, and will try again: {e}")
      pause = pacing.after_failure(e, interval)
    }

    if tasks.sleep(pause) is not :woke { return }
  }
}

// Each try begins by asking what's published, which also settles whether an earlier try that got no
// reply went through.
pub fn publish(service: Publishing) {
  // What's sent is a snapshot of the tally, and takes no precinct back from the one it replaces.
  claim before Publishing.put(_, _, sent, _) {
    last County.snapshot returned taken and identical(taken, sent)
  }

  claim before Publishing.put(_, sequence, sent, _) {
    last Publishing.latest returned shown
      and if shown is some(public) {
        sequence == public.sequence + 1 and replacement.may_replace(sent, public.snapshot)
      } else {
        sequence == 1
      }
  }

  // It only succeeds once the service has the snapshot, which is what exit code 0 promises.
  claim if succeeds {
    Publishing.put returned _
      or (last Publishing.latest returned some(public)
        and last County.snapshot returned taken
        and taken == public.snapshot)
  }

  // It holds nothing back, unless the service fails or the public would lose something.
  claim if fails {
    Publishing.latest failed _
      or Publishing.put failed _
      or (last Publishing.latest returned some(public)
        and last County.snapshot returned taken
        and not replacement.may_replace(taken, public.snapshot))
  }

  shown = service.latest()
  current = County.snapshot()
  if shown is some(public) {
    if current == public.snapshot { return }
    if replacement.find_setback(current, public.snapshot) is some((precinct, setback)) {
      fail refusal(precinct, setback)
    }
  }

  sequence = (shown?.sequence else 0) + 1
  service.put(sequence, current)
  Log.line(
    "published snapshot {sequence}: {current.counted.size} counted, {current.missing.size} missing"
  )
}

fn refusal(precinct: Str, setback: Setback) -> error.Error {
  error.other(match setback {
    :dropped => "precinct {precinct} has public results, but isn't in the election file"
    :older => "a newer revision of {precinct} is public, and hasn't been imported here yet"
    :other_file =>
      "precinct {precinct} is public with another file under the same revision, and needs a new one"
    :uncounted => "precinct {precinct} is counted in public, but doesn't fit this election file"
  })
}
