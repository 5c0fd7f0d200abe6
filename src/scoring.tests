expect median([7]) == 7
expect median([900, 1, 5]) == 5
expect median([40, 10, 30, 20]) == 25
expect median([100, 101]) == 101
expect median([0, 1_000_000_000_000]) == 500_000_000_000

expect Baseline.of([]) is none
expect Baseline.of([1, 1, 2, 2, 4, 6, 9]) == Baseline { runs: 7, median_ms: 2, mad_ms: 1 }
expect Baseline.of([60, 60, 60, 9_000, 1]) == Baseline { runs: 5, median_ms: 60, mad_ms: 0 }

// A MAD of half a millisecond isn't zero.
expect Baseline.of([100, 101, 100, 101]) == Baseline { runs: 4, median_ms: 101, mad_ms: 1 }

test "the MAD is zero exactly when most of the window equals the median" (
  first: u8,
  rest: List<u8>,
) {
  window: List<Millis> = ([first] + rest).map(n => Millis(n % 4))
  baseline = Baseline.of(window) else panic("the window isn't empty")
  at_median = window.count(duration => duration == baseline.median_ms)
  expect (baseline.mad_ms == 0) == (2 * at_median > window.size)
}

fn verdict_of(
  duration: Millis,
  window: [Millis],
  threshold: Threshold = 3,
  tolerance_ms: Millis = 0,
) -> Verdict {
  policy = Policy { threshold, window: 30, min_history: 3, tolerance_ms }
  score(duration, window, window.size, policy)
}

test "a run is flagged once it's past the threshold, on either side" {
  window: List<Millis> = [1_000, 990, 1_010, 980, 1_020]  // The median is 1,000 and the MAD is 10.
  expect verdict_of(each(970, 1_000, 1_030), window) is :normal(_)
  expect verdict_of(each(0, 969, 1_031), window) is :flagged(_)
  expect verdict_of(1_025, window, threshold: 2.5) is :normal(_)
  expect verdict_of(1_025, window, threshold: 2.49) is :flagged(_)
}

test "with a MAD of zero, only the median is normal, whatever the threshold" {
  expect verdict_of(60, [60, 60, 61], threshold: 0.01) is :normal(_)
  expect verdict_of(each(59, 61), [60, 60, 61], threshold: 1_000_000) is :flagged(_)
}

test "a run has to be past both the threshold and the tolerance, which aren't added" {
  window: List<Millis> = [990, 1_000, 1_010]  // The threshold allows 30 ms.
  expect verdict_of(each(950, 1_050), window, tolerance_ms: 50) is :normal(_)
  expect verdict_of(each(949, 1_051), window, tolerance_ms: 50) is :flagged(_)
  expect verdict_of(each(970, 1_030), window, tolerance_ms: each(20, 30)) is :normal(_)
  expect verdict_of(each(969, 1_031), window, tolerance_ms: each(20, 30)) is :flagged(_)
}

test "with a MAD of zero, only the median is normal, whatever the tolerance" {
  tolerance_ms = each(1, 1_000_000_000_000)
  expect verdict_of(60, [60, 60, 61], tolerance_ms: tolerance_ms) is :normal(_)
  expect verdict_of(each(59, 61), [60, 60, 61], tolerance_ms: tolerance_ms) is :flagged(_)
}

expect verdict_of(1_000_000_000_000, [0, 1], tolerance_ms: 1_000_000_000_000) is :unscored
expect verdict_of(1_000_000_000_000, [0, 1, 2], tolerance_ms: 999_999_999_999) is :normal(_)
expect verdict_of(1_000_000_000_000, [0, 1, 2], tolerance_ms: 999_999_999_998) is :flagged(_)

expect verdict_of(1_000_000, [60, 60]) is :unscored
expect verdict_of(1_000_000, [60, 60, 60]) is :flagged(_)

test "the smallest excess is flagged, even with the longest durations" {
  window: List<Millis> = [0, 200_000_000_000, 400_000_000_000]
  expect verdict_of(800_000_000_000, window) is :normal(_)
  expect verdict_of(800_000_000_001, window) is :flagged(_)
  expect verdict_of(1_000_000_000_000, window, threshold: 1_000_000) is :normal(_)
}

expect Baseline { runs: 3, median_ms: 100, mad_ms: 3 }.mads_from_median(90) == some(3.34)
