# Notes

## Open questions about the spec

Each has the answer that the program gives today.

- **What does "the deviation passes the job's threshold" measure?** The threshold counts median
  absolute deviations (MADs). A run is flagged when its distance from the median, in either
  direction, is more than threshold × MAD. A run exactly on the limit isn't flagged. The MAD isn't
  scaled by 1.4826.
- **What is the median of an even-length window, in whole milliseconds?** The midpoint of the two
  middle values, with a half rounded up. The MAD is rounded the same way. Rounding down would turn
  a MAD of half a millisecond into zero, and flag a duration that half of the window has.
- **Which runs are "recent" when reports arrive out of order?** Those with the latest start times.
  A late report is scored against the job's baseline as it is when the report arrives. A start may
  be up to a day ahead, so a scheduler whose clock was fast can hold the window still for that long.
  The alternative is to go by the order of the reports.
- **Which runs count toward the minimum history?** All of the job's earlier reports, flagged or
  not. With a minimum of 10, the 11th run is the first that can be flagged.
- **Should raising the minimum history let a burst into the baseline?** It can. If the new minimum
  is above the job's count of runs, the next ones go unscored and enter the baseline however slow
  they are. The alternative is to hold them out, though the spec only does that for flagged runs.
- **What if a job becomes slower for good?** Every run is flagged until engineers have cleared
  enough of them to move the median. That follows from the spec, which has no way to reset a job.
- **Is the dashboard's page part of this program?** No. The spec asks for an HTTP service, so this
  serves what a dashboard needs: the list of flags, a live feed and a route that clears one.
- **How does an admin who leaves lose access?** Only by having their password changed, which takes
  the current one. Starting with a new `ADMIN_NAME` adds an admin, who can't remove the first. The
  alternative is to let admins remove each other, or to let the operator remove one at startup.
- **Should old runs expire, or a key have a quota?** Neither is so. Runs are kept for good, in
  memory, so one runaway scheduler can fill the server. Every report then gets 507 until it's given
  more memory, while reads go on.

## Rules that must always hold

1. A flagged run is never in the baseline of a later run, unless an engineer has cleared it.
2. The median is exact, in whole milliseconds. For an odd-length window it's one of the window's
   values.
3. A run is flagged exactly when it's further from the median than the job's threshold allows. When
   the MAD is zero, a run equal to the median is never flagged, and any other run is.
4. A job with fewer runs than its minimum history is never flagged.
5. A run that was acknowledged is never lost, counted twice or rewritten.
6. Only a signed-in engineer can clear a flag. A scheduler's key can only report runs.
7. No flag goes missing from the dashboard's feed, or from the spreadsheet for its period.

## Other rules

- A run is known by its job and start time. The same report again gets 200 and the saved run, and
  one with another duration gets 409.
- A report is refused if its start is more than a day in the future or before the year 0 in UTC, or
  its duration isn't 0 to 10^12 ms. A start is cut to whole microseconds.
- A job's name is 1 to 200 bytes of printable text, and is compared exactly. A job is created by its
  first report or its first settings.
- A threshold is 0.01 to 1,000,000, with two decimal places. A window and a minimum history are each
  1 to 1,000 runs, and neither limits the other.
- A verdict is final. New settings and clearances only affect runs that are reported later.
- Unscored runs count as unflagged, so they enter the baseline.
- A cleared run takes its place in the history by its start time, so an old one may already be
  outside the window.
- A clearance can't be undone. Clearing again changes nothing, and clearing a run that wasn't
  flagged gets 409.
- `mads_from_median` is rounded up to two places, and is null or blank when the MAD is zero.
- An export's days are in UTC, and both are included. It has cleared flags too, oldest start first.
- An export of any size is sent as it's read. It has every flag that was saved before it began, and
  may or may not show later flags and clearances. It breaks off if its engineer is signed out.
- An engineer may have 20 exports under way at once, and another gets 429.
- In the sheet, a ' comes before a run's id, and before a name that would be taken for a formula or
  a number.
- The feed answers 410 to a position that it doesn't know, as after a restore from a backup.
- All engineers share all jobs, and any key may report any job. An admin is also an engineer, and
  can't be removed by an admin.
- A key works until it's revoked, even if its maker's password changes. At most 10,000 exist at once.
- The log has the id of each key that's revoked, engineer who's removed and flag that's cleared, so
  that those can be repeated after a restore. It never has a key, a token or a password.
- A removed engineer's name stays on the flags that they cleared.
