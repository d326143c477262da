// Watches the collection service, and brings each new revision into the county's tally.
import error
import tasks
import ./archive { Archive }
import ./collection { Collection }
import ./county { County }
import ./election { Election }
import ./pacing
import ./results { FileId }
import ./schedule { Schedule }

pub data Importer { expected: Election, source: Collection, saved: Archive }

shared port Downloads = Schedule { plan, start, finish, retry_later }

const planned = tasks.Notify.new()

// Runs until it's canceled.
pub fn Importer.run(self, downloads: Size, interval: Duration) {
  with Downloads = Schedule() {
    _ = tasks.all(
      () => @keep_listing(interval),
      () => tasks.each_index(downloads, _ => @keep_downloading()),
    )
  }
}

fn Importer.keep_listing(self, interval: Duration) {
  var warned = Set<Text>()
  loop {
    var pause = interval
    @plan_downloads(edit warned) catch e {
      if tasks.is_canceled() { return }
      Log.line("can't list the results, and will try again: {e}")
      pause = pacing.after_failure(e, interval)
    }

    if tasks.sleep(pause) is not :woke { return }
  }
}

fn Importer.plan_downloads(self, edit warned: Set<Text>) {
  listing = @source.list(@expected)
  var needed = List<FileId>(), skipped = listing.skipped
  for id in listing.latest {
    match County.standing(id) {
      :needed => needed.push(id)
      :held => {}
      // The service may just be lagging, but the folder may also hold a rehearsal's files.
      :outdated =>
        skipped.push("{id.precinct} revision {id.revision} is older than the one that's saved")
      :conflicting => skipped.push(
        "{id.precinct} revision {id.revision} isn't the file that first had that number"
          + ", and has to be sent as a new revision"
      )
    }
  }

  for problem in skipped {
    if warned.add(problem) { Log.line("skipped a listed file: {problem}") }
  }

  Downloads.plan(needed, Clock.monotonic())
  planned.wake_all()
}

fn Importer.keep_downloading(self) {
  while not tasks.is_canceled() {
    id = Downloads.start(Clock.monotonic()) else {
      _ = planned.wait(schedule.first_retry_delay)  // A retry may be due by then.
      continue
    }

    @import_file(id) catch e {
      if tasks.is_canceled() { return }
      Log.line("can't import {id.precinct} revision {id.revision}, and will try again: {e}")
      Downloads.retry_later(id, Clock.monotonic(), pacing.requested_wait(e))

      // Without a pause, a service that's down would be asked for every precinct in a burst. It
      // has to be short whatever the reply says, since the other precincts need this slot.
      _ = tasks.sleep(schedule.first_retry_delay)
      continue
    }

    Downloads.finish(id)
  }
}

fn Importer.import_file(self, id: FileId) fails error.Error {
  // Only what's safely on disk is counted, so a later run is never behind this one.
  claim before County.receive(precinct, revision, contents) {
    precinct == id.precinct and revision == id.revision and Archive.save(_, id, contents) returned _
  }

  // Only the listed file is saved or counted, and never one that was damaged on its way.
  claim before Archive.save(_, name, contents) { name == id and id.names(contents) }

  // Another file may have taken this revision since it was listed. Were both saved, a later run
  // might count the wrong one.
  if County.standing(id) is not :needed { return }

  file = @source.download(id)
  @saved.save(id, file) catch e { fail error.other("it can't be saved: {e}") }

  name: LogLine = "precinct {id.precinct} revision {id.revision}"
  match County.receive(id.precinct, id.revision, file)?.verdict {
    some(:sound(_)) => Log.line("{name} is counted")
    some(:unsound(reason)) => Log.line("{name} is quarantined: {reason}")
    none => Log.line("{name} came after a newer one, and is ignored")
  }
}
