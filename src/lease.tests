import system { FakeDisk }
import ./samples { sample_election }

with Fs, Disk, FileInfo, FileControl = FakeDisk.new()

test "a listing isn't used for a revision that may have been saved since it was made" {
  saved = Archive.open("state", sample_election())
  (first, second) = (FileId.of("p1", 1, "first"), FileId.of("p1", 1, "second"))
  var lease = Lease()
  lease.open(:open(saved.list()))
  expect lease.enter(first) is some([])

  // The save may still be under way when the next listing is made.
  if each(false, true) {
    expect not lease.close()
    lease.open(:open(saved.list()))
  }

  saved.save(first, "first")
  lease.leave(first)
  expect lease.enter(second) is none and lease.is_wanted()

  expect lease.close()
  lease.open(:open(saved.list()))
  expect lease.enter(second) == [first]
}
