# Reviews

## 2027-01-07, at 597f8c0

One bug, which needs both a race and a restore. Nothing was found wrong in scoring or tolerances.

### Bug: repeating the log after a restore can put a confirmed incident in the baseline

**Input.**
1. A job has threshold 5, window 5 and minimum history 3. On six days running it takes 59,000,
   60,000, 61,000, 84,000, 300,000 and 86,000 ms. Call the last three A, B and C. All are flagged.
2. Stop the server, copy its data as a backup, and start it again.
3. While a scheduler keeps reporting another job, one engineer confirms B just as another accepts A
   through C, each on a new connection. Both get 200. B is `confirmed`, and A and C are `accepted`.
4. Start on the backup, and repeat the settlements "in the log's order", as README.md says.

**Right answer.** The job is as it was: B is `confirmed`, and the baseline is A and C, with median
85,000 and MAD 1,000. NOTES.md says that the log has those ids so that they can be repeated after a
restore, and its rule 1 says that a confirmed run is never in a baseline.

**What it did.** The log had the acceptance first, though the confirmation was saved first:

    17:51:44.394Z flag A accepted through C by root
    17:51:44.394Z flag B confirmed by ann

Repeating the acceptance took B too, and the confirmation then got 409 `already_settled`. That can't be
undone, short of restoring again. The baseline had 3 runs, with median 86,000 and MAD 2,000.

On four cores, this happened to 34 of 500 such jobs with one busy scheduler, to 18 and 30 with four,
and to none on an idle server. The two requests were sent within a millisecond of each other. Until
the restore, the data and the feed were right.

### For the owner to decide

Each of these was reproduced. README.md or NOTES.md names all but the third. Jobs have threshold 5,
window 5 and minimum history 3, unless it says otherwise.

1. **A tolerance does nothing while the MAD is zero** (NOTES.md's open question). With a tolerance of
   3,000, after 600,000, 600,000 and 601,000, a run of 600,001 is flagged. A steady job that's timed in
   whole seconds keeps raising the flags that the tolerance was meant to stop.
2. **A tolerance lets a job drift unseen.** With a tolerance of 3,000, a ten-minute job that took 1 s
   longer each night reached 15 minutes with no flag. With 0, all 300 nights were flagged. A tolerance
   can also cause a later flag. After 599,900, 600,000, 600,100, 602,900, 603,000, 603,100, 603,200 and
   603,300, the only flag is for going back to 600,000.
3. **The log isn't enough to redo all that a restore loses.** A run that's reported again gets a new
   id, so the log's lines about it match nothing. An acceptance of a restored flag, through a run that
   came after the backup, gets 400 `bad_through`, and the log doesn't give that run's start. The log
   doesn't have a job's new settings either.
4. **Unscored runs can hide an incident.** With the default settings, a change from 60 s to 90 s was
   accepted. The next nine runs took 900 s and went unscored, and 900 s was then `normal`. Likewise,
   after a minimum history was raised from 3 to 6, three runs of 300 s went unscored. The fourth was
   `normal`, and the usual 60 s was flagged.
5. **A run that starts before `baseline_from` is never flagged,** however slow. Accepting a flag whose
   start is 23 hours ahead makes that so for runs that start now: one of 10,000 s went unscored.
6. **A full server refuses reports with 507,** and one key can fill it. With `STET_MEMORY=64M`, logins
   then get 503 too, even after a restart, so only those who are signed in can go on reading. At 128M
   and 256M, logins, reads and settling all worked.
7. **A removed admin's keys still work, as do the engineers that they added.** Unless README.md's last
   two steps for replacing an admin are followed, that person keeps a way in.

### What else was tried, on the built server

- 41,000 runs of 750 jobs, against a model written for this review, with late and repeated reports,
  changing settings and tolerances, all three ways to settle, and restarts. Verdicts, baselines, the
  lists' pages, the feed and each day's sheet all agreed.
- 16 callers at once with a live dashboard, through eight stops and kills. Nothing acknowledged was
  lost or counted twice, and the dashboard got each of 18,088 events once and in order.
- Odd times, numbers, cursors, names and reasons, including formulas. A window of 1,000 of the longest
  durations, and acceptances of 1,000 and 1,001 flags.
- Strangers and schedulers' keys on engineers' routes, and replacing an admin.
- A download during a logout and a shutdown, which breaks off with an error.
- Data that's cut in half, emptied, overwritten or missing a file, which is refused. A second server on
  the same data, data behind a link, and going to and from the build before tolerances.

## 2027-01-07, at b1a488d

A second look at the same code, where the review above didn't go. One small bug, which loses no data
and changes no verdict. The bug above is still open.

### Bug: an ordinary restart warns that the admin wasn't added

**Input.** Start on empty data with README.md's command, `ADMIN_NAME=root ADMIN_PASSWORD='a long
password' tmp/main`. Stop it, and run the same command again.

**Right answer.** No warning about the admin, since root is a working admin. README.md's "Replacing an
admin" gives that warning as the sign that nobody was added. The build at dde9a8d gives none here.

**What it did.** Each later start logs this, though root still logs in and is an admin:

    app: WARNING: no working admin has the admin's name. A member has it or once had it, so it isn't added again. To add an admin, give a new name

A replacement admin gets it too, from their second start on. It's word for word what a removed admin's
name gets, so an operator can't tell a healthy start from a failed replacement, and is told to add an
admin that they don't need.

### For the owner to decide

Each of these was reproduced.

1. **A job can lock itself into false alarms if its flags aren't cleared.** This follows from SPEC.md:
   leaving flagged runs out shrinks the MAD, and once that's zero, only runs equal to the median get
   in. Each row is 100 ten-minute jobs that ran nightly for a year with bell-shaped noise and no
   incident. It gives the share of the last 60 nights that were flagged.

   | Standard deviation | Threshold, window, minimum history | None cleared | All cleared |
   |-|-|-|-|
   | 10 s | 5, 30, 10 (the defaults) | 1% | not tried |
   | 1 s, timed in whole seconds | 5, 30, 10 | 62% | 5% |
   | 10 s | 5, 5, 3 | 68% | 13% |
   | 10 s | 2, 30, 10 | 79% | 22% |

   In the second row, 99 of the uncleared jobs ended with a MAD of zero, and a tolerance of 3,000
   didn't help: 61% were still flagged. That bears on NOTES.md's open question. README.md doesn't warn
   against a small window or threshold.
2. **A restore lets people back in, and README.md only says to repeat the settlements.** After a copy
   of the stopped server's data was taken, root was removed, a key was revoked and an engineer changed
   their password. On that copy, root's password and old token worked, with admin rights. So did the
   key, and the engineer's old password and token. The log has a line for each of the three, and
   NOTES.md mentions repeating the first two.
3. **On a full server, an engineer can confirm a flag, but can't clear or accept one.** With
   `STET_MEMORY` at 128M or 256M, those two got 507 whenever reports did, 27 times of 27. An admin
   could do all three. So "settling worked" in the review above holds only for an admin.
4. **`GET /healthz` answers 200 while every report is refused,** whether memory is full, the data's
   file can't grow, or its folder has been deleted. A monitor that watches it won't learn that runs
   are no longer being scored.
5. **A clearance ignores its body.** `{"reason": "disk was full"}`, sent to `/clear` in mistake for
   `/confirm`, gets 200. The reason is dropped, and the incident is cleared for good. Even `{{{` gets
   200, though NOTES.md says that a bad body gets 400, and `/confirm` refuses an unknown field.
6. **Two real runs of a job that start at the same time count as one** (NOTES.md), as they could on two
   hosts that report whole seconds. After one of 60 s, one of 900 s got 409, and was never scored.

### What else was tried, on the built server

- The data's folder moved, deleted, replaced and overwritten while in use. Reports got 503 within a
  second. A limit on its file's size gave 507, and lifting it lost nothing. 13 copies that were made
  during heavy reporting all opened, with every run from before the copy.
- Idempotency keys: repeated, reused for another request, shared by two callers, and sent by a
  removed engineer.
- A sheet of 2,000,000 flags, which took 8 s, and a restart on that data, which took 6 s. A download
  that was read slowly for 75 s, and HTTP/1.0 downloads, which end in a reset if they're cut short.
- 60 abandoned downloads and 300 abandoned polls, which left no slot taken. 90 waiting polls during
  480,000 normal reports, and a poll whose password was changed as it waited.
- Paging through ties of 300 flags while clearing them, and cursors from another list.
- Admins' names in another case or with spaces, a bad `ADMIN_PASSWORD`, a busy dashboard's session
  through 25 more logins, and replacing an admin on a full server.
- 300 strangers guessing passwords at once. Reports, the feed, the sheet and logins from elsewhere
  weren't slowed, but a login from their address took 38 s.
- Starts in a leap second, which count as the next second, and with no time zone, which are refused.
