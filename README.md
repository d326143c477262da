# Precincts
Precincts is a worker that a county clerk leaves running on election night. It fetches the precincts' result files from a collection service, several at a time, and sends snapshots of the county's totals to a publishing service.

A precinct corrects its results by sending a new revision of its file, which replaces all of its figures at once. If its latest revision doesn't add up, the precinct is quarantined. Its votes leave the totals, and it's listed as missing, with the reason, until a sound correction arrives.

## Trying it
These commands build the program, and play a short night against stand-ins for both services. Run them from the project's top folder. The demo needs Python 3.10 or later.

    stet build
    example/demo.py tmp/main

The demo shows the worker's log, and then prints the last snapshot. It leaves the night's files in `tmp/demo`, so you can ask how far the count has got:

    $ tmp/main example/election.json tmp/demo --progress
    Mayor: 50% counted, 358 ballots
    School levy: 50% counted, 358 ballots
    Ward 1: 100% counted, 294 ballots

## Running it on election night
Write an election file that lists the expected precincts and contests, as [example/election.json](example/election.json) does. Then give the worker each service's URL and token, the election file and a folder to keep the results in:

    export COLLECTION_URL=https://collect.example COLLECTION_TOKEN=secret
    export PUBLISHING_URL=https://publish.example PUBLISHING_TOKEN=secret
    tmp/main example/election.json data

Put your own services' URLs and tokens in place of these. With the ones shown, the worker starts, and keeps logging that it can't reach them. A URL has to be https unless the service is on the same machine.

The worker logs to standard error, and keeps each download in the folder as `ELECTION/PRECINCT.REVISION.SHA256.json`. It runs until Ctrl-C or SIGTERM, since a correction can always come. Then it drops unfinished downloads, and takes up to 5 s to publish what it has. It exits with 0 if that worked, 1 if the published totals may be behind, and 2 if it couldn't start. Run the same command again to pick up the work, even after a crash.

| Option | Default | Meaning |
|-|-|-|
| `--downloads N` | 8 | The worker fetches this many files at once. The most is 500. |
| `--interval TIME` | 5s | It looks for new results, and publishes any change, this often. |
| `--timeout TIME` | 10s | It gives up a call that takes longer than this, and tries again later. An https handshake may take as long as this allows, up to 25 s. |
| `--progress` | | It prints how far each contest's count has got, and exits. |

### Limits to know before the night
- **A rehearsal's folder gets published if the election id is the same,** and its files shut out the real revision 1. So give a rehearsal its own election id. If it's too late for that, stop the worker, move the folder away, have the publishing service drop the rehearsal's snapshots, and start again. If the service can't drop them, each rehearsed precinct has to send a higher revision than it did in the rehearsal.
- **A revision that's mistyped as 22 shuts out corrections until 23 is sent,** because lower numbers count as older. Have the precinct send its next file as revision 23. Don't delete the saved file, since that holds up the whole county once revision 22 is public.
- **The worker stalls while nobody reads its log's pipe,** as can happen with `2>&1 | less`. It goes on once the pipe is read. To be safe, send the log to a file with `2>> worker.log`, and read that.
- **A correction that's listed but can't be fetched shows only in the log.** The newest revision that has arrived still stands, so its contest may read 100%. Before you call a count final, look in the log for `can't import` and `skipped a listed file`, and have the collection service mend those files or their entries.
- **The log cuts a reason at 1,000 bytes.** The snapshot has all of it, so read a long reason there.

If the log keeps saying `can't publish` and names a precinct, the worker is protecting results that are already public. [NOTES.md](NOTES.md#when-the-county-waits) gives each cause and its way out.

### Seeing how far the count has got
`--progress` reads the election file and the folder, prints a line for each contest in the election file's order, and exits with 0. It needs none of the services' settings, changes nothing, and may be run while a worker is using the folder. The other options have no effect on it.

The percentage is the contest's counted precincts out of those that vote in it. It's rounded to the nearest whole number, with a half going up, but **it stays at 99% until the last precinct is counted.** The ballots are the contest's own.

It counts what a worker starting on that folder would, so it leaves out a precinct that's quarantined, or whose newest file is damaged. It names a damaged file on standard error, and still exits with 0. If the folder has nothing for this election, every contest reads `0% counted, 0 ballots`.

If the folder doesn't exist, or the election file is faulty, it says so, prints no contests and exits with 2. It does the same, and suggests the parent, if it seems to have been given `data/ELECTION` in place of `data`. The sign of that is a folder that has no folder for this election, but itself holds a file that's named as an expected precinct's saved result. Only `--progress` makes this check.

## The files
### The election file
The election's id and the precincts' ids have up to 100 ASCII letters, digits, hyphens or underscores.

A contest is countywide unless it has a list such as `"precincts": ["north", "south/a"]`, and then only those places vote in it. An entry is a whole precinct, with all its parts, or one part. `"splits": {"south": ["a", "b"]}` gives the parts of each split precinct, which are named as precincts are. The worker doesn't start, and names the entry at fault, in these cases:
- A contest's list is empty, has an unknown precinct or part, has an entry twice, or has both a precinct and one of its parts.
- A split is for an unknown precinct, has fewer than two parts, or has a part twice.
- A precinct or part votes in no contest.

### A result file
A result file has just the contests that its precinct, or any part of it, votes in, each with all of its choices. A split precinct's file also gives the ballots cast in each part, which have to add up to `ballots_cast`. Each contest's votes plus blank and spoiled ballots have to equal the ballots cast in the parts that vote in it, or in the precinct if it's unsplit. Revisions count from 1, and counts are whole numbers from 0 to 4,294,967,295.

    {"precinct": "south", "revision": 2, "ballots_cast": 154, "splits": {"a": 90, "b": 64}, "contests": {
      "Mayor": {"votes": {"Ada Okafor": 70, "Ben Lund": 80}, "blank": 3, "spoiled": 1},
      "School levy": {"votes": {"Yes": 94, "No": 50}, "blank": 10, "spoiled": 0},
      "Ward 1": {"votes": {"Cy Park": 40, "Di Reyes": 46}, "blank": 4, "spoiled": 0}}}

Any fault quarantines the whole precinct, in every contest. That includes a file that can't be read, and one that names other contests or choices. **Extra fields are refused,** in the file or in a contest. Broken JSON, a repeated name, or a fault outside the contests, such as in the parts, is given alone as the reason. Otherwise the reason gives one fault for each of the election's contests that has any:

    Mayor: Ada Okafor must be a whole number from 0 to 4294967295; School levy: blank is left out

### A snapshot
A snapshot lists every contest, with the ballots that had it in counted precincts, how many precincts vote in it, wholly or partly, and how many of those are counted. It gives the revision of each precinct that's counted or quarantined, and the hash of its file. This is the demo's last snapshot, with the hashes shortened:

    {"ballots_cast": 358,
     "contests": [
       {"name": "Mayor", "votes": {"Ada Okafor": 180, "Ben Lund": 170}, "blank": 6, "spoiled": 2,
        "ballots_cast": 358, "precincts_expected": 4, "precincts_counted": 2},
       {"name": "School levy", "votes": {"Yes": 238, "No": 100}, "blank": 20, "spoiled": 0,
        "ballots_cast": 358, "precincts_expected": 4, "precincts_counted": 2},
       {"name": "Ward 1", "votes": {"Cy Park": 145, "Di Reyes": 141}, "blank": 8, "spoiled": 0,
        "ballots_cast": 294, "precincts_expected": 2, "precincts_counted": 2}],
     "counted": {"north": 2, "south": 2},
     "missing": {
       "harbor": {"revision": 2, "reason": "Mayor: 109 votes + 3 blank + 1 spoiled = 113, but 104 ballots were cast"},
       "ridge": {"reason": "no results have arrived"}},
     "sha256": {"north": "abd7…", "south": "a2da…", "harbor": "8593…"}}

## The services
Each call has its service's token in `Authorization: Bearer`, and each path begins with `/elections/ID`.

| Service | Call | Reply |
|-|-|-|
| Collection | `GET /results` | It lists the files as `{"results": [{"precinct": "north", "revision": 2, "sha256": "…"}]}`, with each hash in lower-case hex. It may list older revisions too. |
| Collection | `GET /results/PRECINCT/REVISION` | It gives that file, which must never change. |
| Publishing | `GET /snapshots/latest` | It gives `{"sequence": 6, "snapshot": {…}}`, or 404 if there's none. The worker takes a 410 to mean the same. |
| Publishing | `PUT /snapshots/SEQUENCE` | It answers with 2xx, and the body becomes the latest snapshot. **It has to refuse with 409 unless SEQUENCE is the next number,** counting from 1. |

## Rare cases
### Two files under one revision
**The file that was saved first stands.** If the collection service lists another file under a revision that's already in the folder, the worker keeps or takes the folder's file, even one that a second worker saved. It logs once that the listed file has to be sent as a new revision. If the folder itself has several files under a precinct's newest revision, as after a backup is copied back, the earliest modified stands, and on a tie the lowest hash. A starting worker and `--progress` name them all on standard error, and go on.

This rule has limits:
- It goes by the files' times, so copy a backup with a command that keeps them, such as `cp -p`. Editing or touching a file, or a wrong clock, can change which is first. A file whose time can't be looked up comes last.
- A running worker keeps the file that it has counted, and may miss one that's copied in just as it saves. So stop the workers before you copy files in.
- Workers take turns to save by locking the folder. On a disk with no locks, or a network disk that several machines share, two may each save a file at the same moment. A worker that's suspended while it's saving holds up the others' saves until it's resumed or ended.

### A very large snapshot
The worker reads the latest snapshot back before it replaces it, and reads a reply of up to 256 MiB. Since `\u` escapes can make text six times as long, it sends no snapshot of over 40 MiB. Only a great many long reasons make one that large, and they're never shortened to fit. The worker then logs why, and publishes nothing until the election file is mended or corrections arrive.

## What's proved
`stet prove` proves what follows for every input, except where it says that something is only tested. The rules are numbered as in [NOTES.md](NOTES.md). Each item says where its proof stops, and several share these gaps:
- Reading JSON is left to Stet's library.
- Reading a district's entry, such as `south/a`, as a precinct and a part is only tested.
- The JSON's field names and each call's URL, including a snapshot's number in it, are only tested.

**Only sound files are accepted** (rule 3, src/results.stet). A file is accepted if all of these hold, and never otherwise:
- It can be read, and is marked with the right precinct and revision.
- It has exactly its precinct's parts, contests and choices.
- Its parts add up to its ballots cast.
- Each contest's votes plus blank and spoiled ballots equal the ballots that had that contest.

Refusing an election file whose split has a part twice is only tested.

**A correction is applied whole** (rules 1, 2 and 13, src/tally.stet). A newer revision replaces all of its precinct's figures, and none of another's. Within one run, no precinct goes back to an older revision, and only a new revision changes its figures. Which saved file the next run starts from is only tested.

**The published totals are right** (rules 1, 3, 4, 7 and 8, src/main.stet, src/snapshot.stet and src/publishing.stet). Each snapshot that's sent shows the worker's count at one instant:
- A precinct is counted if its latest revision to arrive was accepted. Every other expected precinct is listed as missing, with the reason.
- Each total is the sum over the counted precincts, and a contest's is over just those that vote in it.
- Each contest adds up to its own ballots cast, which are no more than the county's.
- A contest's `precincts_expected` and `precincts_counted` are right, so they're equal just when every precinct that votes in it is counted.

**The public never sees a precinct go back** (rule 2, src/publisher.stet and src/replacement.stet). The worker fetches the public snapshot before it sends one, and gives the new one the next number. Two things hold for each precinct that's counted or quarantined in public:
- The new snapshot has the same revision, or a later one.
- If it's the same revision, a counted precinct is still counted, and its file has the same hash, if the public snapshot gave one.

A try at publishing fails only if it would break those rules, or the fetch or the sending fails. All this relies on the service refusing any number but the next, and giving back the whole snapshot that it was sent. That a failed fetch, such as a 500 or a 403, isn't taken for "nothing is public yet" is only tested.

**What's counted is on disk** (rule 5, src/importer.stet and src/archive.stet). A download, or the folder's file that's taken in its place, is counted only after it has been synced to disk. The function that restores the count for a later run syncs the folder too, and an unreadable file doesn't stop it. That a starting worker takes its count from that function, and that it finds the right files, are only tested.

**Every file gets its turn** (rule 6, src/schedule.stet). When the download queue is asked for work, it hands out a file whenever one is due and that revision isn't being fetched. It picks an untried one, or else the one that's longest overdue. When it's told of a failure, it puts off only that file, for at most 30 s, or a longer wait that it's given. How the worker uses the queue is only tested. That covers adding each needed file, reporting each download's end, passing on the wait that the service asked for, and how long a download keeps others waiting.

**`--progress` only reads, and its totals are right** (rules 8, 9 and 10, src/main.stet, src/archive.stet and src/progress.stet). It makes no call, and creates, changes or removes no file or folder. It counts the folder's files with the same code that restores a worker's count, and its totals are right for that count, as a snapshot's are. It gives no count for a folder that holds this election's results in place of a folder for them, though telling such a file by its name is only tested. A percentage is rounded as described above, and is 100 just when all of the contest's precincts are counted. Putting the right numbers and words on each line, and that it agrees with a worker started on the same folder, are only tested.

**Every save is checked for a second file** (rule 13, src/main.stet and src/importer.stet). A download is saved only after the check for another file under its revision, and only if that check named no other. The check itself is only tested: that it finds the other files, even those that other workers have just saved, and that it picks the earliest.

**A snapshot can be read back** (rule 11, src/publishing.stet). Six times the size of any snapshot that's sent, and 1 MiB more, is within the limit on the reply that gives it back. That one of up to 40 MiB does get sent is only tested.

## What's checked as it runs
- The election lists no precinct, contest or choice twice.
- Each download has its listed hash, and each saved file that's read back has the hash in its name. It's proved that no file is counted, or quarantines its precinct, without passing that check. Working out the hash is only tested.

## What's only tested
Everything else is only tested. That includes refusing an election file for its districts or splits, the wording of reasons and that they give every contest at fault (rule 12), reading the listing, timeouts, pauses, stopping, and that results get published in the end. `stet test --scripts` runs all of the tests.

Each module's own tests lie beside it in src/. Those in src/end_to_end/ run the whole worker against fake services, with lost and late calls, kills, power cuts, a full disk, damaged and reissued files and a second worker. They check every number in every snapshot that's sent against a plain model.

The scripts in test/ run the built program:
- large_county.py imports 5,000 precincts, which takes the worker a few seconds. It needs about 75 MB for 30 countywide contests, and about 160 MB for 500 contests with about 30 to a ballot. The script also checks `--progress` against what's published, which takes under a second and about 150 MB.
- two_workers.py races two workers in one folder.
- escaped_reply.py sends the largest snapshots, and huge_reply.py gives replies that claim to be enormous.
- https.py runs the worker over https.
- help_and_missing_file.sh tries the command line, and readme_examples.py runs the examples in "Trying it".
