# Reviews

## 2027-01-07, at 597f8c0

One bug, which needs both a race and a restore. Nothing was found wrong in scoring or tolerances.

### Bug: repeating the log after a restore can put a confirmed incident in the baseline

**Input.**
1. A job has threshold 5, window 5 and minimum history 3. On six days running it takes 59,000,
   60,000, 61,000, 84,000, 300,000 and 86,000 ms. Call the last three A, B and C. All are flagged.
2. Stop the server, copy its data as a backup, and start it again.
3. While a scheduler keeps reporting another job, one engineer confirms B just as another accepts A
   through C, each on a new connection. Both get 200. B is `confirmed`, and A and C are `accepted`.
4. Start on the backup, and repeat the settlements "in the log's order", as README.md says.

**Right answer.** The job is as it was: B is `confirmed`, and the baseline is A and C, with median
85,000 and MAD 1,000. NOTES.md says that the log has those ids so that they can be repeated after a
restore, and its rule 1 says that a confirmed run is never in a baseline.

**What it did.** The log had the acceptance first, though the confirmation was saved first:

    17:51:44.394Z flag A accepted through C by root
    17:51:44.394Z flag B confirmed by ann

Repeating the acceptance took B too, and the confirmation then got 409 `already_settled`. That can't be
undone, short of restoring again. The baseline had 3 runs, with median 86,000 and MAD 2,000.

On four cores, this happened to 34 of 500 such jobs with one busy scheduler, to 18 and 30 with four,
and to none on an idle server. The two requests were sent within a millisecond of each other. Until
the restore, the data and the feed were right.

### For the owner to decide

Each of these was reproduced. README.md or NOTES.md names all but the third. Jobs have threshold 5,
window 5 and minimum history 3, unless it says otherwise.

1. **A tolerance does nothing while the MAD is zero** (NOTES.md's open question). With a tolerance of
   3,000, after 600,000, 600,000 and 601,000, a run of 600,001 is flagged. A steady job that's timed in
   whole seconds keeps raising the flags that the tolerance was meant to stop.
2. **A tolerance lets a job drift unseen.** With a tolerance of 3,000, a ten-minute job that took 1 s
   longer each night reached 15 minutes with no flag. With 0, all 300 nights were flagged. A tolerance
   can also cause a later flag. After 599,900, 600,000, 600,100, 602,900, 603,000, 603,100, 603,200 and
   603,300, the only flag is for going back to 600,000.
3. **The log isn't enough to redo all that a restore loses.** A run that's reported again gets a new
   id, so the log's lines about it match nothing. An acceptance of a restored flag, through a run that
   came after the backup, gets 400 `bad_through`, and the log doesn't give that run's start. The log
   doesn't have a job's new settings either.
4. **Unscored runs can hide an incident.** With the default settings, a change from 60 s to 90 s was
   accepted. The next nine runs took 900 s and went unscored, and 900 s was then `normal`. Likewise,
   after a minimum history was raised from 3 to 6, three runs of 300 s went unscored. The fourth was
   `normal`, and the usual 60 s was flagged.
5. **A run that starts before `baseline_from` is never flagged,** however slow. Accepting a flag whose
   start is 23 hours ahead makes that so for runs that start now: one of 10,000 s went unscored.
6. **A full server refuses reports with 507,** and one key can fill it. With `STET_MEMORY=64M`, logins
   then get 503 too, even after a restart, so only those who are signed in can go on reading. At 128M
   and 256M, logins, reads and settling all worked.
7. **A removed admin's keys still work, as do the engineers that they added.** Unless README.md's last
   two steps for replacing an admin are followed, that person keeps a way in.

### What else was tried, on the built server

- 41,000 runs of 750 jobs, against a model written for this review, with late and repeated reports,
  changing settings and tolerances, all three ways to settle, and restarts. Verdicts, baselines, the
  lists' pages, the feed and each day's sheet all agreed.
- 16 callers at once with a live dashboard, through eight stops and kills. Nothing acknowledged was
  lost or counted twice, and the dashboard got each of 18,088 events once and in order.
- Odd times, numbers, cursors, names and reasons, including formulas. A window of 1,000 of the longest
  durations, and acceptances of 1,000 and 1,001 flags.
- Strangers and schedulers' keys on engineers' routes, and replacing an admin.
- A download during a logout and a shutdown, which breaks off with an error.
- Data that's cut in half, emptied, overwritten or missing a file, which is refused. A second server on
  the same data, data behind a link, and going to and from the build before tolerances.
