# Notes

## Rules that must always hold

1. A flagged run is never in the baseline of a later run, unless an engineer has cleared or accepted
   it. A confirmed run never is.
2. The median is exact, in whole milliseconds. For an odd-length window it's one of the window's
   values.
3. When the MAD isn't zero, a scored run is flagged exactly when it's further from the median than
   both the job's threshold and its tolerance allow. When the MAD is zero, a run equal to the median
   is never flagged, and any other run is, whatever the tolerance.
4. A job with fewer runs than its minimum history is never flagged.
5. A run that was acknowledged is never lost, counted twice or rewritten.
6. Only a signed-in engineer can settle a flag, which is to clear, confirm or accept it, and only
   once. A scheduler's key can only report runs.
7. No flag goes missing from the dashboard's feed.
8. A sheet has each flag of its period once, and no flag from outside it.
9. An admin can be removed only by an admin who was added later, so one is always left.
10. A removed admin can do nothing more, even after a restart. A restore brings them back until
    README.md's steps have been followed.
11. Once a change is accepted, no new run of that job is scored against a run that started before the
    change.
12. An acceptance is saved whole or not at all, even across a crash.
13. A job whose tolerance is 0 is scored by its threshold alone.
14. A request to settle a flag that has a bad body changes nothing.
15. A start warns about the admin's name only when no working admin has it.
16. Following README.md after a restore never turns a logged confirmation into an acceptance.

## Other rules

- A run is known by its job and start time. The same report again gets 200 and the saved run, with
  any reason that it has. One with another duration gets 409.
- A report is refused if its start is more than a day in the future or before the year 0 in UTC, or
  its duration isn't 0 to 10^12 ms. A start is cut to whole microseconds.
- A job's name is 1 to 200 bytes of printable text, and is compared exactly. A job is created by its
  first report or its first settings.
- A threshold is 0.01 to 1,000,000, with two decimal places. A window and a minimum history are each
  1 to 1,000 runs, and neither limits the other.
- A tolerance is a whole number from 0 to 10^12 ms, and starts as 0. Settings that leave it out, or
  give null, keep the one that the job has. Any other value gets 400, and changes no setting.
- The threshold counts median absolute deviations (MADs), which aren't scaled by 1.4826. A run is
  past it when its distance from the median, in either direction, is more than threshold × MAD. The
  tolerance is compared with that same distance, and the two limits aren't added. A run exactly on a
  limit isn't past it.
- A run that only its tolerance kept from being flagged is `normal` like any other, and enters the
  baseline. Its `mads_from_median` is still over its threshold.
- A scored run keeps the `tolerance_ms` that it was judged by, even if its MAD was zero. That's null
  for an unscored run, and isn't in the sheet. Jobs and scored runs from before tolerances have 0.
- The median of an even-length window is the midpoint of the two middle values, with a half rounded
  up. The MAD is rounded the same way.
- A job's recent runs are those with the latest start times, whatever order they were reported in.
  A late report is scored against the baseline as it is when the report arrives. A start may be up
  to a day ahead, so a scheduler whose clock was fast can hold the window still for that long.
- Until a job has an accepted change, all of its earlier reports count toward its minimum history,
  flagged or not. With a minimum of 10, the 11th run is the first that can be flagged.
- After one, only the runs from its `baseline_from` on count, and not open or confirmed flags. The
  window doesn't limit that count. The job's `runs` is still all of its runs.
- A report that started before its job's `baseline_from` is unscored, and is never in a baseline.
- A verdict is final. New settings and settled flags only affect runs that are reported later.
- Unscored runs count as unflagged, so they enter the baseline however slow they are. That includes
  those that go unscored after an acceptance, or because the minimum history was raised.
- Runs never expire, and a key has no quota. A full server answers reports with 507, while reads go
  on.
- A cleared or accepted run takes its place in the history by its start time, so an old one may
  already be outside the window, or before `baseline_from`.
- Settling a flag can't be undone. Settling it the same way again gets 200 and changes nothing, even
  with another valid reason or `through`. Settling it another way gets 409, as does settling a run
  that wasn't flagged.
- A flag that was accepted as part of another's range counts as accepted, so accepting it again
  doesn't move `baseline_from` to it.
- A clearance takes no body, or an empty JSON object. Anything else is a bad body, even just spaces.
- A reason is 1 to 200 bytes of printable text. `through` is the flag itself, or a later-starting run
  of the same job, with any status.
- An acceptance settles the job's flags that are open when it's saved, from the flag's start to
  `through`'s, both included. More than 1,000 gets 409. A flag that arrives later stays open.
- An acceptance moves `baseline_from` to its flag's start, unless it's already later. New settings
  don't affect it.
- A request to settle a flag is refused for the first of these: a bad body or reason (400), an unknown
  flag (404), a bad `through` (400), and a conflict (409). So a repeat with a bad `through` gets 400.
- An accepted run has `cleared_by` and `cleared_at`, and a confirmed one has `confirmed_by` and
  `confirmed_at` instead. A cleared run has no `reason`.
- The feed has an event for each flag that's settled, oldest start first within an acceptance. A
  flag's first event shows it as it was when flagged.
- `mads_from_median` is rounded up to two places, and is null or blank when the MAD is zero.
- An export's days are in UTC, and both are included. It has settled flags too, oldest start first.
- An export of any size is sent as it's read. It has every flag that was saved before it began, and
  may or may not show what's saved later. It breaks off if its engineer is signed out.
- An engineer may have 20 exports under way at once, and another gets 429.
- In the sheet, a ' comes before a run's id, and before a name or a reason that would be taken for a
  formula or a number.
- The dashboard's page isn't part of this program, which serves what one needs: the list of flags, a
  live feed and routes that settle them.
- The feed answers 410 to a position that it doesn't know, as after a restore from a backup.
- All engineers share all jobs, and any key may report any job. An admin is also an engineer.
- An admin may remove any admin who was added before them. Removing themselves or a later admin gets
  403, and changes nothing.
- Admins are added only by starting with a new `ADMIN_NAME`. Starting with a name that was used
  before changes nothing: it doesn't make that admin later, or bring a removed one back.
- Admins who were saved before admins could be removed can't remove each other. Any admin added
  since can remove them all.
- A login's reply has a `role`, which is 0 for an engineer, 1 for the first admin, and higher for
  each later one.
- An `ADMIN_NAME` that an engineer has doesn't make them an admin, and counts as used from then on.
- A removed admin is treated as a removed engineer is, and the engineers that they added stay.
- A request that's under way as its caller is removed is either saved first or refused with 401.
  `POST /keys` may then get 403 instead.
- A key works until it's revoked, even if its maker is removed or their password changes. At most
  10,000 exist at once.
- The log has each line that README.md's steps for a restore look for. Its lines may be in another
  order than their changes were saved in. It never has a key, a token, a password or a reason.
- A removed engineer's name stays on the flags that they settled.
