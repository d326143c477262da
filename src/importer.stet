// Watches the collection service, and brings each new revision into the county's tally.
//
// If several files come under one revision, the first to be saved stands. A listed file is checked
// against that rule three times, since another worker may save its own at any moment:
// 1. `plan_downloads` skips it if the tally has another file under its revision.
// 2. `settle_from_folder` looks in the folder before it's fetched.
// 3. `save_if_first` looks there again before it's saved, under the lock that lease.stet holds.
// `Archive.first_of` says which of the folder's files came first, and `give_way` takes that one.
import error
import tasks
import ./archive { Archive }
import ./collection { Collection }
import ./county { County }
import ./election { Election }
import ./lease { Lease, Saving }
import ./pacing
import ./results { FileId }
import ./schedule { Schedule }

pub data Importer { expected: Election, source: Collection, saved: Archive }

shared port Downloads = Schedule { plan, start, finish, retry_later }

shared port Warnings = Warned { add }

type Warned { problems: Set<Text> = Set() }

fn Warned.add(edit self, problem: Text) -> Bool { @problems.add(problem) }

const planned = tasks.Notify.new()

// Runs until it's canceled.
pub fn Importer.run(self, downloads: Size, interval: Duration) {
  with Downloads = Schedule(), Saving = Lease(), Warnings = Warned {} {
    _ = tasks.all(
      () => @keep_listing(interval),
      () => tasks.each_index(downloads, _ => @keep_downloading()),
      () => lease.keep_lending(@saved),
    )
  }
}

fn Importer.keep_listing(self, interval: Duration) {
  loop {
    var pause = interval
    @plan_downloads() catch e {
      if tasks.is_canceled() { return }
      Log.line("can't list the results, and will try again: {e}")
      pause = pacing.after_failure(e, interval)
    }

    if tasks.sleep(pause) is not :woke { return }
  }
}

fn Importer.plan_downloads(self) {
  listing = @source.list(@expected)
  for problem in listing.skipped { log_skipped(problem) }

  var unseen = List<FileId>()
  for id in listing.latest {
    match County.standing(id) {
      :needed => unseen.push(id)
      :held => {}
      // The service may just be lagging, but the folder may also hold a rehearsal's files.
      :outdated =>
        log_skipped("{id.precinct} revision {id.revision} is older than the one that's saved")
      :conflicting => log_second_file(id)
    }
  }

  needed = @settle_from_folder(unseen)
  Downloads.plan(needed, Clock.monotonic())
  planned.wake_all()
}

// Gives way to any other file that the folder has under one of these revisions, and returns the
// rest.
fn Importer.settle_from_folder(self, files: [FileId]) -> List<FileId> {
  if files.is_empty() { return [] }

  found = @saved.list() catch _ { return copy files }  // Each save will then say what's wrong.
  var rest = List<FileId>()
  for id in files {
    first = @saved.first_of(found.under(id.revision_id())) else id
    if first == id { rest.push(id) } else { @give_way(id, first) }
  }

  rest
}

// Takes the folder's file in place of the listed one. If that fails, the next listing tries again.
fn Importer.give_way(self, listed: FileId, first: FileId) {
  // As with a download, only what has the right hash and is safely on disk is counted.
  claim before County.receive(precinct, revision, contents) {
    precinct == first.precinct
      and revision == first.revision
      and first.names(contents)
      and Archive.sync(_, first) returned _
  }

  log_second_file(listed)
  if County.standing(first) is not :needed { return }

  file = @saved.read_and_sync(first) catch e {
    if not tasks.is_canceled() {
      log_skipped("the file that came first can't be used: {e.unquoted()}")
    }

    return
  }

  judge_and_log(first, file)
}

fn Importer.keep_downloading(self) {
  while not tasks.is_canceled() {
    id = Downloads.start(Clock.monotonic()) else {
      _ = planned.wait(schedule.first_retry_delay)  // A retry may be due by then.
      continue
    }

    @import_file(id) catch e {
      if tasks.is_canceled() { return }
      Log.line("can't import {id.precinct} revision {id.revision}, and will try again: {e}")
      Downloads.retry_later(id, Clock.monotonic(), pacing.requested_wait(e))

      // Without a pause, a service that's down would be asked for every precinct in a burst. It
      // has to be short whatever the reply says, since the other precincts need this slot.
      _ = tasks.sleep(schedule.first_retry_delay)
      continue
    }

    Downloads.finish(id)
  }
}

fn Importer.import_file(self, id: FileId) fails error.Error {
  // Only what's safely on disk is counted, so a later run is never behind this one.
  claim before County.receive(precinct, revision, contents) {
    (precinct == id.precinct
        and revision == id.revision
        and Archive.save(_, id, contents) returned _)
      or any Archive.read_and_sync(_, first) returned file {
        precinct == first.precinct and revision == first.revision and file == contents
      }
  }

  // Only the listed file is saved or counted, and never one that was damaged on its way.
  claim before Archive.save(_, name, contents) { name == id and id.names(contents) }

  // Another file may have taken this revision since it was listed.
  if County.standing(id) is not :needed { return }

  file = @source.download(id)
  first = @save_if_first(id, file) catch e { fail error.other("it can't be saved: {e}") }
  if first == id { judge_and_log(id, file) } else { @give_way(id, first) }
}

// Saves the download unless the folder has another file that came first. Returns the one that
// stands.
fn Importer.save_if_first(self, id: FileId, file: [u8]) -> FileId {
  // Nothing is saved beside a file that came first.
  claim before Archive.save(_, name, _) {
    any lease.wait_to_save(wanted) returned permit {
      wanted == name
        and any Archive.first_of(_, files) returned first {
          files == permit.found and (first is none or first == name)
        }
    }
  }

  permit = lease.wait_to_save(id)
  first = @saved.first_of(permit.found) else id
  if first == id { @saved.save(id, file) }
  first
}

// Gives a saved file to the tally, which counts it or quarantines its precinct.
fn judge_and_log(id: FileId, file: [u8]) {
  name: LogLine = "precinct {id.precinct} revision {id.revision}"
  match County.receive(id.precinct, id.revision, file)?.verdict {
    some(:sound(_)) => Log.line("{name} is counted")
    some(:unsound(reason)) => Log.line("{name} is quarantined: {reason}")
    none => if County.standing(id) is :outdated {
      Log.line("{name} came after a newer one, and is ignored")
    }
  }
}

fn log_second_file(id: FileId) {
  log_skipped(
    "{id.precinct} revision {id.revision} isn't the file that first had that number"
      + ", and has to be sent as a new revision"
  )
}

// Every listing repeats its problems, so each is logged only once.
fn log_skipped(problem: Text) {
  if Warnings.add(problem) { Log.line("skipped a listed file: {problem}") }
}
