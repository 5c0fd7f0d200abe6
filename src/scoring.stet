// How a run is scored against its job's baseline. Nothing here knows about the store or HTTP.
import json { Json }

// How far a run may be from the median, as a multiple of the median absolute deviation (MAD).
pub type Threshold = Decimal(2) where 0 < it <= 1_000_000

pub type RunCount = Int where 1 <= it <= 1_000

// A job's settings. `window` is the most runs that its baseline holds.
pub data Policy { threshold: Threshold, window: RunCount, min_history: RunCount }
pub Policy is Json

// Up to about 31 years.
pub type Millis = Int where 0 <= it <= 1_000_000_000_000

// For an even count, this is the midpoint of the two middle values, with a half rounded up. If it
// were rounded down, a MAD of half a millisecond would become zero.
pub fn median(values: [Millis]) -> Millis {
  require not values.is_empty()

  claim is_median(result, values)
  claim if values.size % 2 == 1 { values.has(result) }

  // At most half of the values are on either side of it, so a few extreme ones can't drag it.
  claim 2 * values.count(value => value < result) <= values.size
  claim 2 * values.count(value => value > result) <= values.size

  sorted = values.sorted()
  (lower, upper) = (sorted[(sorted.size - 1) / 2], sorted[sorted.size / 2])
  (lower + upper + 1) / 2
}

spec fn is_median(middle: Int, values: [Millis]) -> Bool {
  sorted = values.sorted()
  half = sorted.size / 2
  if sorted.size == 0 { return false }
  if sorted.size % 2 == 1 { return middle == sorted[half] }
  0 <= 2 * middle - (sorted[half - 1] + sorted[half]) <= 1
}

// What's usual for a job: the median and the MAD of this many runs.
pub data Baseline { runs: Size, median_ms: Millis, mad_ms: Millis }
pub Baseline is Json

// Returns none if the window is empty.
pub fn Baseline.of(window: [Millis]) -> Baseline? {
  claim (result is none) == window.is_empty()
  claim if result is some(baseline) { baseline.describes(window) }

  if window.is_empty() { return none }
  median_ms = median(window)
  mad_ms = median(window.map(duration => distance(duration, median_ms)))
  Baseline { runs: window.size, median_ms, mad_ms }
}

pub spec fn Baseline.describes(self, window: [Millis]) -> Bool {
  @runs == window.size
    and is_median(@median_ms, window)
    and is_median(@mad_ms, window.map(duration => distance(duration, @median_ms)))
}

fn distance(a: Millis, b: Millis) -> Millis {
  claim result == max(a, b) - min(a, b)

  (a - b).abs()
}
