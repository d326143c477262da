# Notes

## Open questions
None.

## Rules that must always hold
1. A snapshot's totals are the sum of one whole revision from each precinct that it counts. No vote is counted twice, and no two revisions are mixed.
2. An older revision never displaces a newer one, in the worker or in what the public sees, however late a download or a snapshot arrives. Only a correction takes a precinct's votes out of the public totals.
3. Ballots that don't add up are never counted. If a precinct's latest revision is unsound, none of its votes are in the totals, not even an earlier revision's, until a sound correction arrives.
4. Every snapshot lists each expected precinct once: as counted, or as missing with the reason.
5. Stopping the worker loses nothing, even by a crash or a power cut. A later run picks up the work.
6. A stalled or failing call doesn't hold up the other precincts. Once the services work again, the latest results get published.
7. In every snapshot, a contest's votes, blank and spoiled ballots come only from counted precincts that vote in it, and add up to its own ballots cast.
8. A contest shows as fully counted just when every precinct that votes in it is counted.
9. `--progress` counts just the precincts and ballots that a worker starting on that folder would.
10. `--progress` makes no call, and creates, changes or removes no file or folder.
11. No snapshot is sent that escaping could make too large to read back.
12. A bad count in one contest never hides another contest's fault.
13. A revision that has arrived always stands for the same file. A second file under it never displaces the one that was saved first, in a worker, after a restart or in `--progress`.

## Other rules
These are the rules that neither SPEC.md nor README.md gives.

### The election file
- It's read at the start. Saved files are judged again then, so mending it and restarting lifts a quarantine that it caused.
- Precinct ids have to differ by more than case, and so do the parts of one precinct.
- A contest may list every part of a precinct in place of the precinct. Its `"precincts": null` is refused, and doesn't mean the whole county.
- The worker names only the first mistake in the splits and districts, and looks at the splits first.

### Result files and reasons
- An unsplit precinct's file may have `"splits": {}`, since that gives no parts.
- The one fault that a reason gives for a contest is the first of these: a contest that's left out or not voted in, a choice that's left out, an extra choice, a count that's refused or left out (the choices in the election file's order, then blank, then spoiled), an extra field and a wrong sum. A contest that isn't an object, or has no object of votes, is named as such in place of its choices.
- A contest that isn't in the election file at all is given as a reason only when none of the election's own is at fault. So a file with both kinds of fault can take two corrections.
- JSON that's nested too deeply to read counts as broken, even inside a contest.

### Listing and downloading
- Only a precinct's highest listed revision is fetched. If it's listed with several hashes, the first download that matches one is kept.
- A listed file is skipped, and logged once, if it's for an unexpected precinct, has an unreadable entry or is older than the saved one. Revisions can't be withdrawn, so if the listing drops one or goes back, the saved one stays.
- A listing counts as failed if it's over 256 MiB. A download counts as failed if it has the wrong hash, is over 16 MiB or can't be saved, and that doesn't quarantine its precinct.
- A free slot takes a file that hasn't been tried yet, or else the failed one that's longest overdue.

### Failed calls
- A failed call is logged, and retried for as long as the worker runs, even after a 401 or a 404. A listing or a snapshot is tried again after the interval, and a download after 1 s, doubling up to 30 s. A Retry-After lengthens the wait for the call that got it, up to 5 minutes: that one file, the next listing or the next snapshot.
- Rule 6 allows many failing files to delay a good one, since each try takes a slot for up to the timeout, and the slot then rests for 1 s. With the defaults, a file that's listed behind 80 new ones waits 10 s if they all fail at once, and 110 s if they all stall. A larger `--downloads` shortens that.

### The folder
- A saved file is damaged if it can't be read, or no longer has the hash in its name. No earlier revision, and no second file under its own, stands in for it. A starting worker logs it, and lists its precinct as missing until it has been fetched again, which keeps the file's modified time. A running worker that finds it while another file is listed under its revision logs that once, takes neither, keeps the revision that it had, and looks again at each listing.
- A file with no hash in its name is ignored.
- If the folder is removed while the worker runs, it isn't made again. Each save fails and is logged, until the folder is put back or the worker is restarted.

### Publishing
- The first snapshot is published at once, even if no precinct has reported. After that, one is sent only when it differs from the published one.
- Two workers may run at once, but need the same election file. Otherwise one is held back, or each keeps replacing the other's snapshot.

### When the county waits
Rule 6 gives way to rules 2 and 13. If a snapshot would take back or replace a precinct's public results with no correction, the worker publishes nothing for the whole county, and logs the precinct.

| The cause | The way out |
|-|-|
| The worker has an older revision than the public does, or none, as after its folder is lost or its copy is damaged. | It catches up once that file, or a correction, has been fetched. The collection service has to list it. If a damaged copy can't be overwritten, the clerk has to remove it. |
| The worker's file under that revision isn't the public one, as when it never had the first. | Remove the wrong file and restart, or have the precinct send a new revision. |
| The precinct was taken out of the election file. | Put it back, and restart. Only a precinct that has never reported can be taken out. |
| A change to the ballot, a district or a split would uncount the precinct, as a late write-in choice does. | Put the election file back and restart, or have each such precinct send a new revision. |

### `--progress`
- It shows what's saved, which may differ from what's public. It reads only each precinct's newest file, so it doesn't name an older one that's damaged.
- It treats a folder that can't be listed as it does a missing one, and names it.
- It still refuses another option whose value is invalid, such as `--downloads 0`.
- It prints a control character in a contest's name, such as a line break, as U+FFFD, so that each contest has one line.
