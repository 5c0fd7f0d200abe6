# Notes

## Open questions about the spec

Each has the answer that the program gives today.

- **What does "the deviation passes the job's threshold" measure?** The threshold counts median
  absolute deviations (MADs). A run is flagged when its distance from the median, in either
  direction, is more than threshold × MAD. A run exactly on the limit isn't flagged. The MAD isn't
  scaled by 1.4826.
- **What is the median of an even-length window, in whole milliseconds?** The midpoint of the two
  middle values, with a half rounded up. The MAD is rounded the same way. Rounding down would turn
  a MAD of half a millisecond into zero, and flag a duration that half of the window has.
- **Which runs are "recent" when reports arrive out of order?** Those with the latest start times.
  A late report is scored against the job's baseline as it is when the report arrives.
- **Which runs count toward the minimum history?** All of the job's earlier reports, flagged or
  not. With a minimum of 10, the 11th run is the first that can be flagged.
- **What if a job becomes slower for good?** Every run is flagged until engineers have cleared
  enough of them to move the median. That follows from the spec, which has no way to reset a job.
- **Is the dashboard's page part of this program?** No. The spec asks for an HTTP service, so this
  serves what a dashboard needs: the list of flags, a live feed and a route that clears one.

## Rules that must always hold

1. A flagged run is never in the baseline of a later run, unless an engineer has cleared it.
2. The median is exact, in whole milliseconds. For an odd-length window it's one of the window's
   values.
3. A run is flagged exactly when it's further from the median than the job's threshold allows. When
   the MAD is zero, a run equal to the median is never flagged, and any other run is.
4. A job with fewer runs than its minimum history is never flagged.
5. A run that was acknowledged is never lost, counted twice or rewritten.
6. Only a signed-in engineer can clear a flag. A scheduler's key can only report runs.
7. No flag goes missing from the dashboard's feed, or from the spreadsheet for its period.
