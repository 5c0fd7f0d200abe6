// How a run is scored against its job's baseline. Nothing here knows about the store or HTTP.
import json { Json }

// A distance from the median, as a multiple of the median absolute deviation (MAD).
pub type Mads = Decimal(2)

// How far a run may be from the median without being flagged.
pub type Threshold = Mads where 0 < it <= 1_000_000

pub type RunCount = Int where 1 <= it <= 1_000

// Up to about 31 years.
pub type Millis = Int where 0 <= it <= 1_000_000_000_000

// A job's settings. `window` is the most runs that its baseline holds, and `tolerance_ms` is the
// largest difference from the median that's too small to matter.
pub data Policy {
  threshold: Threshold,
  window: RunCount,
  min_history: RunCount,
  tolerance_ms: Millis = 0,
}

pub Policy is Json

// For an even count, this is the midpoint of the two middle values, with a half rounded up. If it
// were rounded down, a MAD of half a millisecond would become zero.
pub fn median(values: [Millis]) -> Millis {
  require not values.is_empty()

  claim is_median(result, values)
  claim if values.size % 2 == 1 { values.has(result) }

  // At most half of the values are on either side of it, so a few extreme ones can't drag it.
  claim 2 * values.count(value => value < result) <= values.size
  claim 2 * values.count(value => value > result) <= values.size

  sorted = values.sorted()
  (lower, upper) = (sorted[(sorted.size - 1) / 2], sorted[sorted.size / 2])
  (lower + upper + 1) / 2
}

spec fn is_median(middle: Int, values: [Millis]) -> Bool {
  sorted = values.sorted()
  half = sorted.size / 2
  if sorted.size == 0 { return false }
  if sorted.size % 2 == 1 { return middle == sorted[half] }
  0 <= 2 * middle - (sorted[half - 1] + sorted[half]) <= 1
}

// What's usual for a job: the median and the MAD of this many runs.
pub data Baseline { runs: Size, median_ms: Millis, mad_ms: Millis }
pub Baseline is Json

// Returns none if the window is empty.
pub fn Baseline.of(window: [Millis]) -> Baseline? {
  claim (result is none) == window.is_empty()
  claim if result is some(baseline) { baseline.describes(window) }

  if window.is_empty() { return none }
  median_ms = median(window)
  mad_ms = median(window.map(duration => distance(duration, median_ms)))
  Baseline { runs: window.size, median_ms, mad_ms }
}

pub spec fn Baseline.describes(self, window: [Millis]) -> Bool {
  @runs == window.size
    and is_median(@median_ms, window)
    and is_median(@mad_ms, window.map(duration => distance(duration, @median_ms)))
}

fn distance(a: Millis, b: Millis) -> Millis {
  claim result == max(a, b) - min(a, b)

  (a - b).abs()
}

// What a run was compared with. It's saved with the run, so a flag can still be explained after the
// baseline or the settings have changed.
pub data Comparison { baseline: Baseline, threshold: Threshold, tolerance_ms: Millis = 0 }

pub type Verdict = unscored | normal(Comparison) | flagged(Comparison)

pub fn Verdict.comparison(self) -> Comparison? {
  match self {
    :unscored => none
    :normal(used) | :flagged(used) => used
  }
}

// Scores a run of a job that has had `earlier_runs` runs, and whose baseline is `window`.
pub fn score(duration: Millis, window: [Millis], earlier_runs: Size, policy: Policy) -> Verdict {
  claim (result is :unscored) == (earlier_runs < policy.min_history or window.is_empty())
  claim if result is :normal(used) | :flagged(used) {
    used.baseline.describes(window)
      and used.threshold == policy.threshold
      and used.tolerance_ms == policy.tolerance_ms
  }

  claim if result is :normal(used) | :flagged(used) and used.baseline.mad_ms != 0 {
    (result is :flagged(_))
      == (is_past_threshold(duration, used.baseline, policy.threshold)
        and (duration - used.baseline.median_ms).abs() > policy.tolerance_ms)
  }

  claim if result is :normal(used) | :flagged(used) and policy.tolerance_ms == 0 {
    (result is :flagged(_)) == is_past_threshold(duration, used.baseline, policy.threshold)
  }

  // The tolerance has no say when the MAD is zero (NOTES.md, rule 3).
  claim if result is :normal(used) | :flagged(used) and used.baseline.mad_ms == 0 {
    (result is :flagged(_)) == (duration != used.baseline.median_ms)
  }

  // A job that always takes the same time raises no false alarm, and can't hide a change.
  claim if window.all(usual => usual == duration) { result is not :flagged(_) }
  claim if window.all(usual => usual == window[0] and usual != duration) {
    result is not :normal(_)
  }

  if earlier_runs < policy.min_history { return :unscored }
  baseline = Baseline.of(window) else return :unscored
  used = Comparison { baseline, threshold: policy.threshold, tolerance_ms: policy.tolerance_ms }
  is_anomaly = match baseline.mads_from_median(duration) {
    some(mads) =>
      mads > policy.threshold and distance(duration, baseline.median_ms) > policy.tolerance_ms
    none => duration != baseline.median_ms
  }

  if is_anomaly { :flagged(used) } else { :normal(used) }
}

// A threshold's units are hundredths.
spec fn is_past_threshold(duration: Int, baseline: Baseline, threshold: Threshold) -> Bool {
  allowed = threshold.units * baseline.mad_ms
  100 * (duration - baseline.median_ms) > allowed or 100 * (baseline.median_ms - duration) > allowed
}

// Returns how many MADs the duration is from the median, or none if the MAD is zero. It's rounded
// up, so it's over a threshold exactly when the true ratio is.
pub fn Baseline.mads_from_median(self, duration: Millis) -> Mads? {
  claim (result is none) == (@mad_ms == 0)
  claim if result is some(mads) {
    (mads.units - 1) * @mad_ms < 100 * (duration - @median_ms).abs() <= mads.units * @mad_ms
  }

  if @mad_ms == 0 { return none }
  Mads.units((100 * distance(duration, @median_ms)).ceil_div(@mad_ms))
}

// A run can never escape a flag by being even slower, or even faster.
pub proof fn further_out_is_flagged_too(
  flagged: Millis,
  further: Millis,
  window: [Millis],
  earlier_runs: Size,
  policy: Policy,
) {
  claim if score(flagged, window, earlier_runs, policy) is :flagged(used)
      and (further >= flagged > used.baseline.median_ms
        or further <= flagged < used.baseline.median_ms) {
    score(further, window, earlier_runs, policy) is :flagged(_)
  }
}

// A tolerance can't raise a flag, stop a run from being scored or change what it's compared with.
// Nor can it hide a run that's slower, or faster, than the whole window by more than the tolerance.
pub proof fn tolerance_only_hides_small_differences(
  duration: Millis,
  window: [Millis],
  earlier_runs: Size,
  policy: Policy,
) {
  spec tolerant = score(duration, window, earlier_runs, policy)
  spec strict = score(duration, window, earlier_runs, Policy { ..policy, tolerance_ms: 0 })
  spec is_far_out = window.all(usual => duration - usual > policy.tolerance_ms)
    or window.all(usual => usual - duration > policy.tolerance_ms)

  claim tolerant.comparison()?.baseline == strict.comparison()?.baseline
  claim if tolerant is :flagged(_) { strict is :flagged(_) }
  claim if strict is :flagged(_) and is_far_out { tolerant is :flagged(_) }
}
