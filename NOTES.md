# Notes

## Open questions
- **Does every precinct vote in every contest?** The spec compares each contest with "the ballots cast", so we assume one ballot for the whole county. A file that leaves out a contest is quarantined.
- **What counts while a correction is listed but can't be downloaded yet?** We keep the newest revision that has arrived, and its number is in each snapshot. The other choice is to list the precinct as missing, which would make the totals dip at every correction.
- **What if the latest revision can't be checked at all,** because it's unreadable or names other contests or choices? We quarantine the precinct, as if its ballots didn't add up.
- **What if the collection service lists a second file under a revision that has already arrived?** We keep the first, and log once that the second has to be sent as a new revision. A worker that never had the first, as after its folder is lost, can tell by the hash in the public snapshot. It publishes nothing, and logs the precinct, until a new revision arrives. The other choice is to let public figures change with no correction.
- **Which gives way when rules 2 and 6 clash?** If a precinct's results are public, but the worker has lost them or its copy is damaged, any snapshot would take them back. We keep rule 2, so the whole county waits until that one file, or a correction, has been fetched. The collection service has to list it for that, and if the damaged copy can't be overwritten, the clerk has to remove it.
- **May a precinct be taken out of the election file once it has public results?** We assume that it's a slip. The worker publishes nothing, and logs the precinct, until it's put back. One that has never reported can be taken out.
- **May the ballot change once a precinct is counted in public?** We assume that this is a slip too, since the other choice lets one misspelled name wipe the public totals. The worker publishes nothing, and logs the precinct, until the election file is put back or each such precinct has sent a new revision. So a real change, such as a late write-in choice, holds up the county until then.
- **How long may many failing files delay a good one?** Nobody can tell that a file will fail until it has been tried, and each try takes a slot for up to the timeout and 1 s more. So with the defaults, a file that's listed behind 80 new ones waits 10 s if they all fail at once, and 110 s if they all stall. We take rule 6 to allow that. A larger `--downloads` shortens it.
- **Should the worker make its folder again if that's removed while it runs?** We don't, since the disk may have gone. Each save fails and is logged, until the folder is put back or the worker is restarted.

## Rules that must always hold
1. A snapshot's totals are the sum of one whole revision from each precinct that it counts. No vote is counted twice, and no two revisions are mixed. A revision that has arrived always stands for the same file.
2. An older revision never displaces a newer one, in the worker or in what the public sees, however late a download or a snapshot arrives. Only a correction takes a precinct's votes out of the public totals.
3. Ballots that don't add up are never counted. If a precinct's latest revision is unsound, none of its votes are in the totals, not even an earlier revision's, until a sound correction arrives.
4. Every snapshot lists each expected precinct once: as counted, or as missing with the reason.
5. Stopping the worker loses nothing, even by a crash or a power cut. A later run picks up the work.
6. A stalled or failing call doesn't hold up the other precincts. Once the services work again, the latest results get published.

## Other rules
- The first snapshot is published at once, even if no precinct has reported. After that, one is sent only when it differs from the published one.
- A failed call is retried for as long as the worker runs, even after a 401 or a 404, and each failure is logged. A listing or a snapshot is tried again after the interval, and a download after 1 s, doubling up to 30 s.
- A free slot takes a file that hasn't been tried yet, or else the failed one that's longest overdue.
- After a failed download, its slot rests for 1 s. A Retry-After lengthens the wait for the call that got it, up to 5 minutes: that one file, the next listing or the next snapshot.
- A download that has the wrong hash, is over 16 MiB or can't be saved counts as failed, and doesn't quarantine its precinct.
- A listing, or a reply with the latest snapshot, counts as failed if it's over 256 MiB.
- Only a precinct's highest listed revision is fetched. If it's listed with several hashes, the first download that matches one is kept. Revisions can't be withdrawn: if the listing drops one or goes back, the saved one stays, so give a rehearsal its own election id or folder.
- A listed file that's for an unexpected precinct, is older than the saved one or has an unreadable entry is skipped, and logged once.
- A saved file that can't be read, or no longer has the hash in its name, is logged at the start, and fetched again. Until then its precinct is missing, and no earlier revision stands in for it. A file with no hash in its name is ignored.
- The election file is read at the start. Saved files are judged again then, so mending it and restarting lifts a quarantine that it caused.
- A worker that has an older revision of some precinct than the public does, as after its folder is lost or a saved file is damaged, publishes nothing until it has caught up. It logs which precinct it's waiting for.
- Two workers may run at once, but need the same election file. Otherwise one is held back, or each keeps replacing the other's snapshot.
- Precinct ids have to differ by more than case.
