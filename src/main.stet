// precincts ELECTION FOLDER [--progress]
//
// COLLECTION_URL and COLLECTION_TOKEN say how to reach the collection service, and PUBLISHING_URL
// and PUBLISHING_TOKEN the publishing service. `--progress` needs none of them.
import cli
import client
import io
import settings
import sockets
import tasks
import ./archive { Archive, GivenOwnFolder }
import ./collection { Collection }
import ./county { County }
import ./election { Election }
import ./importer { Importer }
import ./progress
import ./publisher
import ./publishing { Publishing }
import ./snapshot
import ./tally { Tally }

// Imports precinct results, and publishes the county's totals.
data Options {
  election: cli.File,        // a JSON file of the expected precincts and contests
  folder: cli.File,          // where to keep the result files, for this run and later ones
  downloads: Downloads = 8,  // fetch up to N files at once
  interval: Period = 5s,     // look for new results, and publish any change, this often
  timeout: Period = 10s,     // give up on a call after this long, and try it again later
  progress: Bool,            // just print how far each contest's count has got, from the folder
}

Options is cli.Cli { election as "ELECTION", folder as "FOLDER" }

// Each download holds a connection, and many systems allow a program only about a thousand.
type Downloads = Int where 1 <= it <= 500
type Period = Duration where it > 0s, "must be more than 0s"

const last_publish_limit = 5s

// A file is counted only as it's saved or read back from disk, and one function does all
// publishing.
claim never uses County.receive except [Importer.import_file, Importer.give_way, Archive.tally_of]
claim never uses files except [files.read, io.sync, Archive.open, Archive.lock, Archive.save]
claim never uses Publishing.put except [publisher.publish]

// No download is saved without the check for another file under its revision.
claim never uses Archive.save except [Importer.save_if_first]

claim never uses network except [
  Collection.list,
  Collection.download,
  Publishing.latest,
  Publishing.put,
]

// Whatever is published has the right totals and lists for the county's tally at one instant.
claim before Publishing.put(_, _, sent, _) {
  any Tally.snapshot(latest) returned taken {
    identical(taken, sent) and snapshot.is_snapshot_of(sent, latest)
  }
}

fn run(options: Options) -> u8 {
  // With --progress, it makes no call and only reads files.
  claim if options.progress { run_worker never called }
  claim never uses network except [run_worker]
  claim never uses files except [files.read, run_worker]
  claim never uses programs

  expected = settings.json_file<Election>(options.election.path())
  if expected.find_mistake() is some(mistake) {
    return io.report(2, "precincts: in the election file, {mistake}")
  }

  if not options.progress { return run_worker(options, expected) }

  print_progress(options.folder.path(), expected) catch GivenOwnFolder(_) {
    (given, parent) = (options.folder.text(), options.folder.setting().parent_folder())
    return io.report(
      2,
      "precincts: {given} looks like the election's own folder, so try its parent, {parent}",
    )
  }

  0
}

fn print_progress(folder: Path, expected: Election) {
  // What's printed is a snapshot of the folder's tally, as a worker would publish it.
  claim if succeeds {
    any Archive.peek_tally(parent, wanted) returned found {
      parent == folder
        and identical(wanted, expected)
        and any Tally.snapshot(latest) returned totals {
          identical(latest, found)
            and snapshot.is_snapshot_of(totals, found)
            and progress.print(totals.contests) returned _
        }
    }
  }

  progress.print(Archive.peek_tally(folder, expected).snapshot().contests)
}

fn run_worker(options: Options, expected: Election) -> u8 {
  source = Collection.from_env(expected.id, options.timeout)
  outlet = Publishing.from_env(expected.id, options.timeout)
  saved = Archive.open(options.folder.path(), expected)
  restored = saved.restore_tally(expected)
  intact = restored.reports.count((_, report) => report.verdict is not none)
  Log.line("starting with results from {intact} of {expected.precincts.size} precincts")

  // The pool is quiet because each failure is logged with what it was for.
  with County = restored, Http = client.new_pool(quiet: true) {
    (exit_code, _) = sockets.until_signal([:int, :term], 2 * last_publish_limit, () => {
      _ = tasks.all(
        () => Importer { expected, source, saved }.run(options.downloads, options.interval),
        () => publisher.keep_publishing(outlet, options.interval),
      )
      finish(outlet)
    })

    exit_code
  }
}

// Everything that was imported is already on disk, but the public may not have the last of it.
fn finish(outlet: Publishing) -> u8 {
  claim if result == 0 { publisher.publish returned _ }

  tasks.uncanceled(last_publish_limit, () => publisher.publish(outlet)) catch e {
    return io.report(1, "stopped, and the published totals may be behind until the next run: {e}")
  }

  Log.line("stopped, with everything that was imported published")
  0
}

fn main() -> u8 {
  options = cli.read<Options>("precincts") catch e { return cli.report(e) }
  run(options) catch e { io.report(2, "precincts: {e}") }
}
