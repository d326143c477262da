# Notes

## Open questions
None.

## Rules that must always hold
1. A snapshot's totals are the sum of one whole revision from each precinct that it counts. No vote is counted twice, and no two revisions are mixed. A revision that has arrived always stands for the same file.
2. An older revision never displaces a newer one, in the worker or in what the public sees, however late a download or a snapshot arrives. Only a correction takes a precinct's votes out of the public totals.
3. Ballots that don't add up are never counted. If a precinct's latest revision is unsound, none of its votes are in the totals, not even an earlier revision's, until a sound correction arrives.
4. Every snapshot lists each expected precinct once: as counted, or as missing with the reason.
5. Stopping the worker loses nothing, even by a crash or a power cut. A later run picks up the work.
6. A stalled or failing call doesn't hold up the other precincts. Once the services work again, the latest results get published.
7. In every snapshot, a contest's votes, blank and spoiled ballots come only from counted precincts that vote in it, and add up to its own ballots cast.
8. A contest shows as fully counted just when every precinct that votes in it is counted.
9. `--progress` counts just the precincts and ballots that a worker starting on that folder would.
10. `--progress` makes no call, and creates, changes or removes no file or folder.
11. No snapshot is sent that escaping could make too large to read back.
12. A bad count in one contest never hides another contest's fault.
13. A second file under a revision never displaces the one that was saved first, in a worker, after a restart or in `--progress`.

## Other rules
### Settled with the owner
- A precinct votes only in the contests that list it or one of its parts, and in those that have no list. Its file has just those, and any fault quarantines the whole precinct, in every contest.
- While a correction is listed but can't be downloaded yet, the newest revision that has arrived still stands.
- A latest revision that can't be checked at all, because it's unreadable or names other contests or choices, quarantines its precinct.
- If the collection service lists a second file under a revision that has already arrived, the first is kept, and the worker logs once that the second has to be sent as a new revision. A worker that never had the first, as after its folder is lost, publishes nothing, and logs the precinct, until a new revision arrives.
- Rule 6 gives way to rule 2. If a precinct's results are public, but the worker has lost them or its copy is damaged, the whole county waits until that file, or a correction, has been fetched. The collection service has to list it for that, and if the damaged copy can't be overwritten, the clerk has to remove it.
- If a precinct with public results is taken out of the election file, the worker publishes nothing, and logs the precinct, until it's put back. One that has never reported can be taken out.
- If a change to the ballot, a district or a split would uncount a precinct that's counted in public, the worker publishes nothing, and logs the precinct, until the election file is put back or each such precinct has sent a new revision. So a late write-in choice holds up the county until then.
- Rule 6 allows many failing files to delay a good one, since each try takes a slot for up to the timeout and 1 s more. With the defaults, a file that's listed behind 80 new ones waits 10 s if they all fail at once, and 110 s if they all stall. A larger `--downloads` shortens it.
- If the worker's folder is removed while it runs, it isn't made again. Each save fails and is logged, until the folder is put back or the worker is restarted.
- A contest that isn't in the election file at all is given as a reason only when none of the election's own is at fault. A file with both kinds of fault can take two corrections.
- Reasons are never shortened. A snapshot of over 40 MiB isn't sent, since it might not be read back and replaced, so the county waits, and the log says why, until the election file is mended or corrections arrive.
- In `--progress`, a contest reads 99% until its last precinct is counted, even with 199 precincts of 200. Every other percentage is rounded to the nearest, so 1 precinct of 201 reads 0%, beside its ballots.

### The rest
- The first snapshot is published at once, even if no precinct has reported. After that, one is sent only when it differs from the published one.
- A failed call is retried for as long as the worker runs, even after a 401 or a 404, and each failure is logged. A listing or a snapshot is tried again after the interval, and a download after 1 s, doubling up to 30 s.
- A free slot takes a file that hasn't been tried yet, or else the failed one that's longest overdue.
- After a failed download, its slot rests for 1 s. A Retry-After lengthens the wait for the call that got it, up to 5 minutes: that one file, the next listing or the next snapshot.
- A download that has the wrong hash, is over 16 MiB or can't be saved counts as failed, and doesn't quarantine its precinct.
- A listing counts as failed if it's over 256 MiB.
- Only a precinct's highest listed revision is fetched. If it's listed with several hashes, the first download that matches one is kept. Revisions can't be withdrawn: if the listing drops one or goes back, the saved one stays, so give a rehearsal its own election id or folder.
- A listed file that's for an unexpected precinct, is older than the saved one or has an unreadable entry is skipped, and logged once.
- A saved file that can't be read, or no longer has the hash in its name, is logged at the start, and fetched again. Until then its precinct is missing, and no earlier revision stands in for it. A file with no hash in its name is ignored.
- If a running worker finds that the folder's own file under a listed revision is damaged, it logs that once, takes neither file, and looks again at each listing. Meanwhile the revision that it had still stands.
- Fetching a saved file again doesn't change its modified time.
- The election file is read at the start. Saved files are judged again then, so mending it and restarting lifts a quarantine that it caused.
- A worker that has an older revision of some precinct than the public does, as after its folder is lost or a saved file is damaged, publishes nothing until it has caught up. It logs which precinct it's waiting for.
- Two workers may run at once, but need the same election file. Otherwise one is held back, or each keeps replacing the other's snapshot.
- Precinct ids have to differ by more than case, and so do the parts of one precinct.
- The worker names only the first mistake in an election file's splits and districts, and looks at the splits first. A contest's `"precincts": null` is refused, and doesn't mean the whole county.
- A contest may list every part of a precinct in place of the precinct.
- An unsplit precinct's file may have `"splits": {}`, since that gives no parts.
- A reason gives one fault for each contest: the first of a contest that's left out or not voted in, a choice that's left out, an extra choice, a count that's refused or left out (the choices in the election file's order, then blank, then spoiled), an extra field and a wrong sum. A contest that isn't an object, or has no object of votes, is named as such in place of its choices.
- JSON that's nested too deeply to read counts as broken, even inside a contest.
- `--progress` shows what's saved, which may differ from what's public. It reads only each precinct's newest file, so it doesn't name an older one that's damaged.
- `--progress` treats a folder that can't be listed as it does a missing one: it prints no contests, names the folder and exits with 2.
- `--progress` ignores the other options' values, but one that's invalid, such as `--downloads 0`, is still refused.
- `--progress` prints a control character in a contest's name, such as a line break, as U+FFFD, so that each contest has one line.
