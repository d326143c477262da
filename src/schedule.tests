fn id_of(precinct: Str, revision: results.Revision) -> FileId { FileId.of(precinct, revision, "") }

fn planned(files: [FileId], now: MonotonicTime) -> Schedule {
  var downloads = Schedule()
  downloads.plan(files, now)
  downloads
}

test "a file is handed out once, even if it's listed again meanwhile" {
  now = Clock.monotonic()
  file = id_of("p1", 1)
  var downloads = planned([file], now)
  expect downloads.start(now) == file

  downloads.plan([file], now)
  expect downloads.start(now) is none

  downloads.finish(file)
  expect downloads.start(now) is none
}

test "each failure doubles the delay, up to 30 s, and a new listing doesn't reset it" {
  var now = Clock.monotonic()
  file = id_of("p1", 1)
  var downloads = planned([file], now)
  for delay in [1s, 2s, 4s, 8s, 16s, 30s, 30s] {
    expect downloads.start(now) == file
    downloads.retry_later(file, now, requested: 0s)
    downloads.plan([file], now)
    now += delay
    expect downloads.start(now - 1ms) is none
  }
}

test "a correction doesn't wait for the revision before it, which isn't tried again" {
  now = Clock.monotonic()
  var downloads = planned([id_of("p1", 1)], now)
  expect downloads.start(now) == id_of("p1", 1)

  downloads.plan([id_of("p1", 2)], now)
  expect downloads.start(now) == id_of("p1", 2)

  downloads.retry_later(id_of("p1", 1), now, requested: 0s)
  expect downloads.start(now + 1h) is none
}

test "a new file goes ahead of one that has failed" {
  now = Clock.monotonic()
  var downloads = planned([id_of("p1", 1), id_of("p2", 1)], now)
  expect downloads.start(now) == id_of("p1", 1)

  downloads.retry_later(id_of("p1", 1), now, requested: 0s)
  expect downloads.start(now + 1h) == id_of("p2", 1)
  expect downloads.start(now + 1h) == id_of("p1", 1)
}

test "a file that has failed all night still gets its turn among ones that keep stalling" {
  var now = Clock.monotonic()
  veteran = id_of("p0", 1)
  var downloads = planned([veteran], now)
  for _ in 0..100 {
    expect downloads.start(now) == veteran
    downloads.retry_later(veteran, now, requested: 0s)
    now += 30s
  }

  // With one slot, these five take longer than any delay, so one of them is always due.
  stalling = ["p1", "p2", "p3", "p4", "p5"].map(name => id_of(name, 1))
  downloads.plan(stalling + [veteran], now)
  for file in stalling {
    expect downloads.start(now) == file
    now += 10s
    downloads.retry_later(file, now, requested: 0s)
  }

  expect downloads.start(now) == veteran
}
