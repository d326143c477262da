# Notes

## Open questions
- **Does every precinct vote in every contest?** The spec compares each contest with "the ballots cast", so we assume one ballot for the whole county. A file that leaves out a contest is quarantined.
- **What counts while a correction is listed but can't be downloaded yet?** We keep the newest revision that has arrived, and its number is in each snapshot. The other choice is to list the precinct as missing, which would make the totals dip at every correction.
- **What if the latest revision can't be checked at all,** because it's unreadable or names other contests or choices? We quarantine the precinct, as if its ballots didn't add up.

## Rules that must always hold
1. A snapshot's totals are the sum of one whole revision from each precinct that it counts. No vote is counted twice, and no two revisions are mixed.
2. An older revision never displaces a newer one, in the worker or in what the public sees, however late a download or a snapshot arrives.
3. Ballots that don't add up are never counted. If a precinct's latest revision is unsound, none of its votes are in the totals, not even an earlier revision's, until a sound correction arrives.
4. Every snapshot lists each expected precinct once: as counted, or as missing with the reason.
5. Stopping the worker loses nothing, even by a crash or a power cut. A later run picks up the work.
6. A stalled or failing call doesn't hold up the other precincts. Once the services work again, the latest results get published.
