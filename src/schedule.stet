// Decides which file to download next, and when to try a failed one again.
import backoff
import ./results { FileId }

pub const first_retry_delay = 1s
const longest_retry_delay = 30s

data Turn { due: MonotonicTime, failures: Size = 0 }

// A file can be running and no longer wanted, if a correction was listed during its download.
pub type Schedule { wanted: Map<FileId, Turn> = Map(), running: Set<FileId> = Set() }

pub fn Schedule.new() -> Schedule { Schedule {} }

// Makes these the only files that are wanted. One that has been failing keeps its delay.
pub fn Schedule.plan(edit self, files: [FileId], now: MonotonicTime) {
  @wanted = Map.of(files, file => (file, @wanted.get(file) else Turn { due: now }))
}

// Hands out a file that's due. Those that have failed least go first, so that a few which always
// stall can't keep the rest waiting.
pub fn Schedule.start(edit self, now: MonotonicTime) -> FileId? {
  var best: (FileId, Size)? = none
  for file, turn in @wanted {
    if turn.due > now or @running.has(file) { continue }
    if best is some((_, failures)) and failures <= turn.failures { continue }
    best = (file, turn.failures)
    if turn.failures == 0 { break }
  }

  (file, _) = try best
  @running.add(file)
  file
}

pub fn Schedule.finish(edit self, file: FileId) {
  @running.swap_remove(file)
  _ = @wanted.swap_remove(file)
}

// `requested` is how long the service asked to be left alone. Only this file waits for that.
pub fn Schedule.retry_later(edit self, file: FileId, now: MonotonicTime, requested: Duration) {
  @running.swap_remove(file)
  edit turn = @wanted.get(file) else return
  turn.failures += 1
  usual = backoff.delay_after(turn.failures, first_retry_delay, longest_retry_delay)
  turn.due = now + max(usual, requested)
}
