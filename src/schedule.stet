// Decides which file to download next, and when to try a failed one again.
import backoff
import ./results { FileId, RevisionId }

pub const first_retry_delay = 1s
const longest_retry_delay = 30s

data Turn { due: MonotonicTime, failures: Size = 0 }

// A file can be running and no longer wanted, if a correction was listed during its download.
// `running` leaves out the hash, so that two files with one revision number can't race.
pub type Schedule { wanted: Map<FileId, Turn> = Map(), running: Set<RevisionId> = Set() }

pub fn Schedule.new() -> Schedule { Schedule {} }

// Makes these the only files that are wanted. One that has been failing keeps its delay.
pub fn Schedule.plan(edit self, files: [FileId], now: MonotonicTime) {
  claim every file in files {
    @wanted.get(file) == ((old @wanted).get(file) else Turn { due: now })
  }

  claim every file, _ in @wanted { files.has(file) }
  claim identical(@running, old @running)

  @wanted = Map.of(files, file => (file, @wanted.get(file) else Turn { due: now }))
}

// Hands out a file that's due: a new one, or else the one that's longest overdue. So a few files
// that always stall can't keep the rest waiting.
pub fn Schedule.start(edit self, now: MonotonicTime) -> FileId? {
  // A slot never stands idle while some file is ready.
  claim if result is none {
    every file, _ in old @wanted { not is_ready(old self, file, now) }
  }

  claim if result is some(chosen) {
    is_ready(old self, chosen, now) and every file, turn in @wanted {
      not (is_ready(old self, file, now) and goes_before(turn, @wanted[chosen]))
    }
  }

  // Only the revision that's handed out is marked as being fetched.
  claim every key: RevisionId {
    @running.has(key)
      == ((old @running).has(key) or (result is some(chosen) and key == chosen.revision_id()))
  }

  claim identical(@wanted, old @wanted)

  var best: (FileId, Turn)? = none
  for file, turn in @wanted {
    invariant every seen, its_turn in @wanted {
      if not _rest.has(seen) and is_ready(self, seen, now) {
        its_turn.failures > 0 and best is some((_, first)) and first.due <= its_turn.due
      }
    }

    invariant if best is some((chosen, first)) {
      is_ready(self, chosen, now) and @wanted[chosen] == first
    }

    if turn.due > now { continue }
    if turn.failures > 0 and best is some((_, other)) and other.due <= turn.due { continue }
    if @running.has(file.revision_id()) { continue }  // This test costs the most, so it comes last.
    best = (file, turn)
    if turn.failures == 0 { break }
  }

  (file, _) = try best
  @running.add(file.revision_id())
  file
}

pub fn Schedule.finish(edit self, file: FileId) {
  claim not @wanted.has(file) and delays_no_other(old self, self, file)
  claim frees_only(old self, self, file)

  @running.swap_remove(file.revision_id())
  _ = @wanted.swap_remove(file)
}

// `requested` is how long the service asked to be left alone. Only this file waits for that.
pub fn Schedule.retry_later(edit self, file: FileId, now: MonotonicTime, requested: Duration) {
  // A failure delays no other file, and this one gets another turn.
  claim delays_no_other(old self, self, file) and frees_only(old self, self, file)

  claim if (old @wanted).has(file) { is_ready(self, file, now + max(30s, requested)) }

  @running.swap_remove(file.revision_id())
  edit turn = @wanted.get(file) else return
  turn.failures += 1
  usual = backoff.delay_after(turn.failures, first_retry_delay, longest_retry_delay)
  turn.due = now + max(usual, requested)
}

// ## Terms for the claims

spec fn is_ready(schedule: Schedule, file: FileId, now: MonotonicTime) -> Bool {
  schedule.wanted.get(file) is some(turn)
    and turn.due <= now
    and not schedule.running.has(file.revision_id())
}

spec fn delays_no_other(was: Schedule, now: Schedule, file: FileId) -> Bool {
  every other: FileId {
    other == file or now.wanted.get(other) == was.wanted.get(other)
  }
}

// The file's revision is no longer marked as being fetched, and the others are as they were.
spec fn frees_only(was: Schedule, now: Schedule, file: FileId) -> Bool {
  every key: RevisionId {
    now.running.has(key) == (was.running.has(key) and key != file.revision_id())
  }
}

spec fn goes_before(turn: Turn, other: Turn) -> Bool {
  other.failures > 0 and (turn.failures == 0 or turn.due < other.due)
}
