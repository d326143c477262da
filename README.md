# Precincts
A worker for election night. It fetches precincts' result files from a collection service, several at a time, and sends snapshots of the county's totals to a publishing service. A correction replaces all of a precinct's figures at once. A precinct whose latest revision doesn't add up is quarantined: it's listed as missing, with the reason, until a sound correction arrives.

## Running it
Build it, and watch it play a short night against stand-ins for both services (this needs Python 3.10):

    stet build
    example/demo.py tmp/main

With real services, whose URLs have to be https unless they're on this machine:

    export COLLECTION_URL=https://collect.example COLLECTION_TOKEN=secret
    export PUBLISHING_URL=https://publish.example PUBLISHING_TOKEN=secret
    tmp/main example/election.json data

The first operand lists the expected precincts and contests, as [example/election.json](example/election.json) does. The election's and the precincts' ids have up to 100 ASCII letters, digits, hyphens or underscores. The second is a folder, where each download is kept as `ELECTION/PRECINCT.REVISION.SHA256.json`.

A contest is countywide unless it has a list such as `"precincts": ["north", "south/a"]`. An entry is a whole precinct, with all its parts, or one part. `"splits": {"south": ["a", "b"]}` gives the parts of each split precinct, which are named as precincts are. The worker doesn't start, and names the entry at fault, if:
- a contest's list is empty, has an unknown precinct or part, has an entry twice, or has both a precinct and one of its parts;
- a split is for an unknown precinct, has fewer than two parts, or has a part twice;
- a precinct or part votes in no contest.

| Option | Default | |
|-|-|-|
| `--downloads N` | 8 | How many files to fetch at once, up to 500 |
| `--interval TIME` | 5s | How often to look for new results, and to publish any change |
| `--timeout TIME` | 10s | How long a whole call may take before it's given up and tried again later. An https handshake may take as long as this allows, up to 25 s |
| `--progress` | | Print how far each contest's count has got, and exit (see below) |

It logs to standard error, and runs until Ctrl-C or SIGTERM, since a correction can always come. Then it drops unfinished downloads, and takes up to 5 s to publish what it has. It exits with 0 if that worked, 1 if the published totals may be behind, and 2 if it couldn't start. Run the same command again to pick up the work, even after a crash.

## Two files under one revision
**The file that was saved first stands.** If the folder already has another file under a listed revision, such as one that a second worker saved, the worker takes that file, and logs that the listed one has to be sent as a new revision. If the folder still has several under a precinct's newest revision, as after a backup is copied back, the earliest modified stands, and on a tie the lowest hash. A starting worker and `--progress` name them all on standard error, and go on.

This rule has limits:
- It goes by the files' times, so copy a backup with a command that keeps them, such as `cp -p`. Editing or touching a file, or a wrong clock, can change which is first. A file whose time can't be looked up comes last.
- A running worker keeps the file that it has counted, and may miss one that's copied in just as it saves. So stop the workers before you copy files in.
- Workers take turns to save by locking the folder. On a disk with no locks, or a network disk that several machines share, two may each save a file at the same moment. A worker that's suspended while it's saving holds up the others' saves until it's resumed or ended.
- If the first file is damaged, no other stands in for it.
- If the file that stands isn't the one that's public, the worker publishes nothing, and logs the precinct. Remove the wrong file and restart, or have the precinct send a new revision.

## How far the count has got
`--progress` reads the election file and the folder, prints a line for each contest in the election file's order, and exits with 0. It needs none of the services' settings, changes nothing, and may be run while a worker is using the folder. The other options have no effect on it.

    $ tmp/main example/election.json tmp/demo --progress
    Mayor: 50% counted, 358 ballots
    School levy: 50% counted, 358 ballots
    Ward 1: 100% counted, 294 ballots

The percentage is the contest's counted precincts out of those that vote in it. It's rounded to the nearest whole number, with a half going up, but **stays at 99% until the last precinct is counted.** The ballots are the contest's own.

It counts what a worker starting on that folder would, so it leaves out a precinct that's quarantined, or whose newest file is damaged. It names that file on standard error, and still exits with 0. If the folder has nothing for this election, every contest reads `0% counted, 0 ballots`. If the folder doesn't exist, or the election file is faulty, it says so, prints no contests and exits with 2. It does the same, and suggests the parent, if it seems to have been given `data/ELECTION` in place of `data`: a folder that has no folder for this election, but itself holds a file named as an expected precinct's saved result. The worker makes no such check.

## The services
Each call has its service's token in `Authorization: Bearer`, and each path begins with `/elections/ID`.

| Service | Call | Reply |
|-|-|-|
| Collection | `GET /results` | `{"results": [{"precinct": "north", "revision": 2, "sha256": "…"}]}`, with the file's hash in lower-case hex. Older revisions may be listed too |
| Collection | `GET /results/PRECINCT/REVISION` | That file, which never changes |
| Publishing | `GET /snapshots/latest` | `{"sequence": 6, "snapshot": {…}}`, or 404 if there's none |
| Publishing | `PUT /snapshots/SEQUENCE` | 2xx, and the body becomes the latest snapshot. **It has to be refused with 409 unless SEQUENCE is the next number,** counting from 1 |

The worker reads the latest snapshot back before it replaces it, and reads a reply of up to 256 MiB. Since `\u` escapes can make text six times as long, it sends no snapshot of over 40 MiB. Only a great many long reasons make one that large. It then logs why, and the county waits until the election file is mended or corrections arrive.

A result file has just the contests that its precinct, or any part of it, votes in, each with all of its choices. A split precinct's file also gives the ballots cast in each part, which have to add up to `ballots_cast`. Each contest's votes plus blank and spoiled ballots have to equal the ballots cast in the parts that vote in it, or in the precinct if it's unsplit. Revisions count from 1, and counts are whole numbers from 0 to 4,294,967,295.

    {"precinct": "south", "revision": 2, "ballots_cast": 154, "splits": {"a": 90, "b": 64}, "contests": {
      "Mayor": {"votes": {"Ada Okafor": 70, "Ben Lund": 80}, "blank": 3, "spoiled": 1},
      "School levy": {"votes": {"Yes": 94, "No": 50}, "blank": 10, "spoiled": 0},
      "Ward 1": {"votes": {"Cy Park": 40, "Di Reyes": 46}, "blank": 4, "spoiled": 0}}}

Any fault quarantines the whole precinct, and **extra fields are refused,** in the file or in a contest. Broken JSON, a repeated name, or a fault outside the contests, such as in the parts, is given alone as the reason. Otherwise the reason gives one fault for each of the election's contests that has any:

    Mayor: Ada Okafor must be a whole number from 0 to 4294967295; School levy: blank is left out

A snapshot lists every contest, with the ballots that had it in counted precincts, how many precincts vote in it, wholly or partly, and how many of those are counted. It gives the revision of each precinct that's counted or quarantined, and the hash of its file.

    {"ballots_cast": 154,
     "contests": [
       {"name": "Mayor", "votes": {"Ada Okafor": 70, "Ben Lund": 80}, "blank": 3, "spoiled": 1,
        "ballots_cast": 154, "precincts_expected": 4, "precincts_counted": 1},
       {"name": "School levy", "votes": {"Yes": 94, "No": 50}, "blank": 10, "spoiled": 0,
        "ballots_cast": 154, "precincts_expected": 4, "precincts_counted": 1},
       {"name": "Ward 1", "votes": {"Cy Park": 40, "Di Reyes": 46}, "blank": 4, "spoiled": 0,
        "ballots_cast": 90, "precincts_expected": 2, "precincts_counted": 1}],
     "counted": {"south": 2},
     "missing": {
       "north": {"reason": "no results have arrived"},
       "harbor": {"revision": 2, "reason": "Mayor: 109 votes + 3 blank + 1 spoiled = 113, but 104 ballots were cast"},
       "ridge": {"reason": "no results have arrived"}},
     "sha256": {"south": "…", "harbor": "…"}}

## What's proved
The rules are numbered as in [NOTES.md](NOTES.md). Each item says where its proof stops, and several share these gaps:
- Reading JSON is left to Stet's library.
- Reading a district's entry, such as `south/a`, as a precinct and a part is only tested.
- The JSON's field names and each call's URL, including a snapshot's number in it, are only tested.

**Judging a file** (rule 3, src/results.stet). A file is accepted if all of these hold, and never otherwise:
- It can be read, and is marked with the right precinct and revision.
- It has exactly its precinct's parts, contests and choices.
- Its parts add up to its ballots cast.
- Each contest's votes plus blank and spoiled ballots equal the ballots that had that contest.

Refusing an election file whose split has a part twice is only tested.

**Corrections** (rules 1 and 2, src/tally.stet). A newer revision replaces all of its precinct's figures, and none of another's. Within one run, no precinct goes back to an older revision, and only a new revision changes its figures. Which saved file the next run starts from is only tested.

**A second file** (rule 13, src/importer.stet). A download is saved only after a check has found no other file that stands under its revision. That the check sees what other workers have saved, and picks the earliest file, is only tested.

**What's published** (rules 1, 3, 4, 7 and 8, src/main.stet, src/snapshot.stet and src/publishing.stet). Each snapshot that's sent shows the worker's count at one instant:
- A precinct is counted if its latest revision to arrive was accepted. Every other expected precinct is listed as missing, with the reason.
- Each total is the sum over the counted precincts, and a contest's is over just those that vote in it.
- Each contest adds up to its own ballots cast, which are no more than the county's.
- A contest's `precincts_expected` and `precincts_counted` are right, so they're equal just when every precinct that votes in it is counted.

**No going back in public** (rule 2, src/publisher.stet). The worker fetches the public snapshot before it sends one, and gives the new one the next number. For each precinct that's counted or quarantined in public:
- The new snapshot has the same revision, or a later one.
- If it's the same revision, a counted precinct is still counted, and its file has the same hash, if the public snapshot gave one.

A try at publishing fails only if it would break those rules, or the fetch or the sending fails. All this relies on the service refusing any number but the next, and giving back the whole snapshot that it was sent. It isn't proved that only a 404 is taken for "nothing is public yet".

**Reading it back** (rule 11, src/publishing.stet). Six times the size of any snapshot that's sent, and 1 MiB more, is within the limit on the reply that gives it back. That one of up to 40 MiB does get sent is only tested.

**Saving** (rule 5, src/importer.stet and src/archive.stet). A download, or the folder's file that's taken in its place, is counted only after it has been synced to disk. The function that restores the count for a later run syncs the folder too, and an unreadable file doesn't stop it. That a starting worker takes its count from that function, and that it finds the right files, are only tested.

**Taking turns** (rule 6, src/schedule.stet). When the download queue is asked for work, it hands out a file whenever one is due and that revision isn't being fetched: an untried one, or else the one that's longest overdue. When it's told of a failure, it puts off only that file, for at most 30 s, or a longer wait that it's given. How the worker uses the queue is only tested: adding each needed file, reporting each download's end, passing on the wait that the service asked for, and how long a download keeps others waiting.

**`--progress`** (rules 8, 9 and 10, src/main.stet, src/archive.stet and src/progress.stet). It makes no call, and creates, changes or removes no file or folder. It counts the folder's files with the same code that restores a worker's count, and its totals are right for that count, as in "What's published". It gives no count for a folder that holds this election's results in place of a folder for them, though telling such a file by its name is only tested. A percentage is rounded as described above, and is 100 just when all of the contest's precincts are counted. Putting the right numbers and words on each line, and that it agrees with a worker started on the same folder, are only tested.

## What's checked as it runs
- The election lists no precinct, contest or choice twice.
- Each download has its listed hash, and each saved file that's read back has the hash in its name. It's proved that no file is counted, or quarantines its precinct, without passing that check. Working out the hash is only tested.

## What's only tested
Refusing an election file for its districts or splits, the wording of reasons and that they give every contest at fault (rule 12), reading the listing, timeouts, pauses, stopping, and that results get published in the end. src/main.tests runs the whole worker against fake services, with lost and late calls, kills, power cuts, a full disk, damaged and reissued files and a second worker, and checks every number in every snapshot that's sent. test/large_county.py runs the built program on 5,000 precincts, which takes it a few seconds. It needs about 75 MB for 30 countywide contests, and about 160 MB for 500 contests with about 30 to a ballot. It also checks `--progress` against what's published, which takes under a second and about 150 MB. test/escaped_reply.py runs it on the largest snapshots, test/two_workers.py races two in one folder, and test/https.py runs it over https.
