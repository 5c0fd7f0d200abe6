fn add(edit state: State, job: Str, minute: Int, duration_ms: Millis) -> Run {
  report = Report { job, started_at: Moment.epoch() + minute * 1m, duration_ms }
  record(edit state, "{job} {minute}", report)
}

fn with_policy(policy: Policy) -> State {
  var state = State {}
  state.jobs.put("backup", policy)
  state
}

const strict = Policy { threshold: 3, window: 3, min_history: 3 }

test "a burst of slow runs never makes itself look normal" {
  var state = with_policy(strict)
  for minute in 0..3 { _ = add(edit state, "backup", minute, 990 + minute * 10) }
  for minute in 3..500 {
    expect add(edit state, "backup", minute, 9_000).was_flagged()
  }

  expect window(state, "backup", strict) == [1_010, 1_000, 990]
  expect add(edit state, "backup", 500, 1_000).verdict is :normal(_)
}

test "the window holds the latest starts, in whatever order they're reported" {
  var state = with_policy(Policy { ..strict, min_history: 100 })
  for minute in [5, 1, 4, -9, 3] { _ = add(edit state, "backup", minute, 100 + minute) }
  expect window(state, "backup", strict) == [105, 104, 103]
}

test "a new job gets the defaults, and doesn't share the history of one with a similar name" {
  var state = State {}
  for minute in 0..10 {
    expect add(edit state, "backup2", minute, 5).verdict is :unscored
  }

  expect add(edit state, "backup2", 10, 6).was_flagged()
  expect add(edit state, "backup", 11, 6).verdict is :unscored
  expect state.jobs.get("backup") == Policy { threshold: 5, window: 30, min_history: 10 }
}

test "flagged runs count toward the minimum history, so raising it doesn't let a burst in" {
  var state = with_policy(strict)
  for minute in 0..6 {
    _ = add(edit state, "backup", minute, if minute < 3 { 100 } else { 900 })
  }

  state.jobs.put("backup", Policy { ..strict, min_history: 6 })
  expect add(edit state, "backup", 6, 900).was_flagged()
}
