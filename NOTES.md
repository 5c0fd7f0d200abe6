# Notes

## Rules that must always hold

1. A new run is never scored against a run whose flag is open or confirmed, or one that started before
   its job's accepted change. Only clearing or accepting a flagged run lets it into a baseline.
2. The median is exact, in whole milliseconds. For an odd-length window it's one of the window's
   values.
3. When the MAD isn't zero, a scored run is flagged exactly when it's further from the median than
   both the job's threshold and its tolerance allow, so with a tolerance of 0 the threshold alone
   decides. When the MAD is zero, a run equal to the median is never flagged, and any other run is,
   whatever the tolerance.
4. A job with fewer runs than its minimum history is never flagged.
5. A run that was acknowledged is never lost, counted twice or rewritten.
6. Only a signed-in engineer can settle a flag, which is to clear, confirm or accept it, and only
   once. A scheduler's key can only report runs.
7. A request to settle a flag is saved whole or not at all, even across a crash. One with a bad body
   changes nothing.
8. No flag goes missing from the dashboard's feed.
9. A sheet has each flag of its period once, and no flag from outside it.
10. An admin can be removed only by an admin who was added later, so one is always left. A removed
    admin can do nothing more, even after a restart. A restore brings them back until README.md's
    steps have been followed.
11. A start warns about the admin's name only when no working admin has it.
12. Following README.md after a restore never turns a logged confirmation into an acceptance.

## Other rules

These are the ones that neither SPEC.md nor README.md gives.

### Reports and settings

- A repeated report gets 200 and the saved run as it is now, with any reason that it has.
- A report is refused if its start is more than a day in the future or before the year 0 in UTC, or
  its duration isn't 0 to 10^12 ms. A start is cut to whole microseconds.
- A job's name is 1 to 200 bytes of printable text, and is compared exactly. A job is created by its
  first report or its first settings.
- A threshold is 0.01 to 1,000,000, with two decimal places. A window and a minimum history are each
  1 to 1,000 runs, and neither limits the other. Settings with any bad value get 400, and change
  nothing.

### Scoring

- The MAD isn't scaled by 1.4826. It's a median, so a half is rounded up.
- A job's recent runs are those with the latest start times, whatever order they were reported,
  cleared or accepted in. So an old run may be outside the window as soon as it's cleared, and a
  scheduler whose clock was fast can hold the window still for up to a day.
- A late report is scored against the baseline as it is when the report arrives.
- `mads_from_median` is rounded up to two places, and is null or blank when the MAD is zero. It's over
  the threshold for a run that only its tolerance kept from being flagged.

### Settling

- A request to settle a flag is refused for the first of these: a bad body or reason (400), an unknown
  flag (404), a bad `through` (400), and a conflict (409). A clearance's body of just spaces is bad.
- The conflicts are a run that wasn't flagged, a flag that was settled in another way, and a range
  with more than 1,000 open flags.
- Settling a flag the same way again gets 200, even with another valid reason or `through`. That
  includes a flag that was accepted as part of another's range, so `baseline_from` doesn't move to it.
- `through` is the flag itself, or a later-starting run of the same job, with any status. A flag in
  that range that arrives after the acceptance stays open.

### The feed and the spreadsheet

- A flag's first event shows it as it was when flagged, even if it has been settled since.
- The feed answers 410 to a position that it doesn't know, as after a restore from a backup.
- An export of any size is sent as it's read, and may or may not show what's saved after it began. It
  breaks off if its engineer is signed out.
- An engineer may have 20 exports under way at once, and another gets 429.
- In the sheet, a ' comes before a run's id, and before a name or a reason that would be taken for a
  formula or a number.

### Accounts and keys

- An admin who tries to remove themselves or a later admin gets 403.
- Admins are added only by starting with a new `ADMIN_NAME`. Starting with a working admin's name
  doesn't make them later, and starting with an engineer's name counts it as used from then on.
- Admins who were saved before admins could be removed can't remove each other. Any admin added
  since can remove them all.
- A login's reply has a `role`, which is 0 for an engineer, 1 for the first admin, and higher for
  each later one.
- A request that's under way as its caller is removed is either saved first or refused with 401.
  `POST /keys` may then get 403 instead.
- A removed engineer's name stays on the flags that they settled.
- A key still works after its maker's password changes. At most 10,000 keys exist at once.
