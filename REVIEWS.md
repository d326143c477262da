# Reviews
Bugs 1 to 3 below have since been fixed. So have two of the points for the owner: `--progress` on `data/ELECTION`, and the reason for a bad number.

## 2027-01-06, at 92c2655
Two bugs, both in rare situations. Everything below was seen in the built program, against stand-in services.

### Bug 1: a second file under one revision displaces the first after a restart
**Input.** The election has precincts `n`, `s` and `h`, and a contest `M` with choices `A` and `B`. Two workers share the election file and the folder, with the default options.
1. At 0 s, start one worker, with nothing listed.
2. At 2 s, list `n` revision 1 (A 60, B 40, 100 ballots), and start the other worker. It saves and counts that file.
3. At 3 s, list and serve another file as `n` revision 1 in its place (A 10, B 20, 30 ballots).
4. At 8 s, stop both workers. List the first file again, and `s` revision 1 (10 ballots). Start one worker.

**Right answer.** `n` has 100 ballots throughout, and the last run publishes 110. Rule 1 says that a revision that has arrived always stands for the same file. The owner settled that "the first is kept", and that only a worker that never had the first is held back. Here it's intact in the folder, and NOTES.md allows two workers.

**What it did.** Both workers log `precinct n revision 1 is counted`, each for its own file. `--progress` goes from `100 ballots` to `30 ballots`, with nothing on standard error. The last run counts the second file, and logs that the *first* "isn't the file that first had that number". Then:
- If the publishing service was down (503) until the last run, it **publishes the second file's votes,** 40 ballots in all, and exits with 0.
- If the first file was public, it **publishes nothing more,** so `s` is never shown. It keeps logging `precinct n is public with another file under the same revision, and needs a new one`. Removing the second file by hand, and restarting, publishes the 110.

One worker is enough for that hold-up. Publish the first file, move the folder away, and run the worker while the second is listed. Then copy the old folder's files back in, keeping their times, and restart.

### Bug 2: it sends a snapshot that it can't read back, and then can't publish again
**Input.** Use test/services.py as it is, with 5,000 precincts and 500 contests, named `Δημοτικό συμβούλιο 0` to `499`. Ten are countywide, and each of the rest has 200 precincts. Every precinct has sent a sound file. Start the worker with an election file that leaves out the contests' `precincts` lists, so that every precinct is quarantined. Once it has published, stop it, mend the election file and start it again.

**Right answer.** The second run publishes 5,000 counted precincts. NOTES.md says that mending the election file lifts a quarantine that it caused, and limits a snapshot's size so that a later one can always replace it.

**What it did.** The first run sends a snapshot of 149 MiB, well under the limit of 250. The service gives back the same JSON with its Greek letters as `\u` escapes, which is 302 MiB. From then on, every try in both runs logs `can't publish, and will try again: the response was too large`, and both exit with 1. The public stays at 0 precincts counted, while `--progress` says 100%.

### For the owner to decide
These follow README.md or NOTES.md, but could hurt.
- **A precinct whose correction can't be fetched still looks final.** With an unsound correction listed as `"revision": "2"`, or with its hash in upper case, the old votes stay counted and the contest reads 100%. Only the log shows it, and the worker exits with 0.
- **A rehearsal's votes get published.** With a rehearsal's folder, the same election id and emptied services, the first snapshot had the rehearsal's 900 ballots. Nothing warns that the collection service doesn't list that precinct.
- **Two workers with different election files make a contest flicker to fully counted.** If one file leaves out a precinct that hasn't reported, the public sees 2 of 2 and 2 of 3 by turns, at every interval. Neither worker warns of it.
- **`--progress` counts withdrawn votes if the newest file is deleted.** After a quarantined revision 2 is removed, it counts revision 1 with no warning. The worker rightly refuses to publish that.
- **`--progress` on `data/ELECTION` in place of `data` prints `0% counted, 0 ballots`,** and exits with 0. So that typing slip does look like an empty count.
- **199 precincts of 200 read 99%,** where the ticket's rounding gives 100%. This is the open question in NOTES.md.

### What else was tried, with nothing wrong
- **Result files:** empty, doubled, UTF-16, with a byte-order mark, repeated names, floats, nulls or a million brackets, and at and just over 16 MiB. Also slips in the election file, odd names for contests and precincts, and the largest revision.
- **Calls:** stalled, trickling, cut short, redirected, compressed and garbled replies, odd Retry-Afters, a good file behind 80 bad ones, a URL with a path, and a service that reorders the snapshot's JSON.
- **The folder:** moved, swapped, or removed and put back during a run, reached through a link, oddly named, and holding a pipe or stray files. A link that leads out of it is refused with a message.
- **Stopping:** signals during a stalled publish, and nine kills or stops during three revisions of 5,000 precincts and 500 contests, at `--downloads 500`. Every snapshot matched sums that were worked out separately, and no precinct went back.
- **`--progress`:** beside those busy workers, with broken service settings, with a piped election file, and under strace, which showed no call and no write. On that county it took 0.7 s, and matched the last snapshot.
- **A listing of two million entries,** whose newest file was published after 5 s, in about 560 MB.

## 2027-01-06, a second review, at b2bb097
One more bug, a minor one that the log shows. No wrong total or lost result was found. The code hasn't changed since the review above, so bugs 1 and 2 stand, and weren't tried again. Everything below was seen in the built program, against stand-in services.

### Bug 3: `--timeout` can't give a slow https service more than 10 s to connect
**Input.** Both services use https, and wait 12 s before each TLS handshake, as an overloaded server may. After that they answer at once. One sound file is listed. Run the worker with `--timeout 2m`.

**Right answer.** The file is fetched and published. README.md says that `--timeout` is "how long a whole call may take before it's given up", and these calls take 12 s. Python's client got the listing from that service in 12 s.

**What it did.** It gave up after 10 s, logging `it wasn't sent, because its timeout, or the time for connecting and the TLS handshake (Network.connect_timeout), ran out first`. In two minutes no call got through, and nothing was imported or published. The clerk has no option that changes this. An 8 s handshake works, and so does a download that takes 70 s to answer.

### For the owner to decide
These could fairly be meant, but could hurt.
- **A mistyped revision number shuts out a precinct's corrections.** With `n` revision 1 public, list its revision 2 as 22 by mistake. It's quarantined, rightly. Once the listing is mended, the sound revisions 2 and 3 are each skipped with one log line, and `n` stays out of the totals. If the clerk then deletes the bad file and restarts, the whole county is held up. The way out is to send revision 23, and nothing tells the clerk so.
- **The worker stops working while nobody reads its log.** With standard error on a pipe that isn't read, as with `2>&1 | less`, it stopped at 1,655 downloads of 3,000, and the public stayed at 1,438 precincts.
- **One Latin-1 byte in the listing holds up every precinct,** even in a field that the worker doesn't use, such as `"by": "José"`. So does one entry with `"revision": NaN`. The log says why, but for the byte it doesn't say where. Such a listing isn't valid JSON, so the rule that skips an unreadable entry doesn't reach it.
- **A bad number gets a reason that names no contest, and hides the other faults.** With −1 votes in one contest and a wrong sum in another, the whole reason is `the file can't be read: "contests.*.votes.*": must be 0 to 4294967295`. A missing `blank` doesn't name its contest either. The ticket on districts wanted each contest at fault named, so that one correction can mend them all.
- **Any extra field quarantines a sound file,** such as `"sent"` beside `"revision"`. The reason gives a line and column, but not the field's name. Neither README.md nor NOTES.md says that extra fields are refused.
- **The log cuts a reason at 1,000 bytes.** With 30 contests at fault it gave only the first ten, and the snapshot had all 30. NOTES.md says that reasons are never shortened, which holds only for snapshots.
- **Any 2xx reply to a snapshot is believed.** With a stand-in gateway that answered each PUT with 200 and an HTML page, the worker logged `published snapshot 1` each time and exited with 0, with nothing public. README.md's contract rules out such a service.
- **A Retry-After is forgotten if the file drops out of one listing.** With every second listing empty, as from a lagging replica, a file that answered `Retry-After: 300` was asked for four times in 35 s.

### What else was tried, with nothing wrong
- **https:** Ctrl-C and SIGTERM to the whole process group, the TLS helper killed during a run, a certificate for the wrong host that's then mended, and a collection service that stalls for 40 s at `--downloads 500`, while publishing went on.
- **The machine:** limits of 1,024 and 256 open files at `--downloads 500`, syncs that take 1 s or 6 s, a stop during those, a failing sync at the start, a log or an output on a full disk, and idle connections that die silently, which cost 20 s. Memory and open files stayed flat over 46,000 calls.
- **Result files and listings:** Latin-1, half a surrogate pair, a choice that's repeated through an escape, `-0`, exponents, sums past 32 bits, trailing NUL or Ctrl-Z, a forged log line in a name, and `../` in a hash.
- **Settings:** the longest intervals and timeouts, malformed URLs and tokens, whose secrets weren't echoed, and an empty folder name.
- **Publishing:** a redirected PUT, a 100 followed by a 503, a 204, 304, 403 or 410 for the latest snapshot, and a service that's emptied or put back to an old state during a run.
- **The folder:** names that aren't UTF-8 or that nearly match a saved file's, and two workers saving the same 9,000 files at once.
- **Size,** with the default options, and each contest's ballots checked against separate sums:

| County | All published after | Memory |
|-|-|-|
| 5,000 precincts of 20 parts each, and 500 contests, 30 to a precinct | 7 s | 0.7 GB |
| 5,000 precincts, and 500 countywide contests | 13 s | 1.1 GB |
| 5,000 precincts, and 30 contests of 135 choices | 19 s | 2.3 GB |
| 50,000 precincts, and 30 contests | 25 s | 0.6 GB |
