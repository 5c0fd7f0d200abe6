expect median([7]) == 7
expect median([900, 1, 5]) == 5
expect median([40, 10, 30, 20]) == 25
expect median([100, 101]) == 101
expect median([0, 1_000_000_000_000]) == 500_000_000_000

expect Baseline.of([]) is none
expect Baseline.of([1, 1, 2, 2, 4, 6, 9]) == Baseline { runs: 7, median_ms: 2, mad_ms: 1 }
expect Baseline.of([60, 60, 60, 9_000, 1]) == Baseline { runs: 5, median_ms: 60, mad_ms: 0 }

// A MAD of half a millisecond isn't zero.
expect Baseline.of([100, 101, 100, 101]) == Baseline { runs: 4, median_ms: 101, mad_ms: 1 }

test "the MAD is zero exactly when most of the window equals the median" (
  first: u8,
  rest: List<u8>,
) {
  window: List<Millis> = ([first] + rest).map(n => Millis(n % 4))
  baseline = Baseline.of(window) else panic("the window isn't empty")
  at_median = window.count(duration => duration == baseline.median_ms)
  expect (baseline.mad_ms == 0) == (2 * at_median > window.size)
}
