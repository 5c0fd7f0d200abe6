// Records runs in a bare State, and checks their verdicts and their jobs' baselines.
import ./model { Model }
import ./scoring { Millis }
import ./settling { clear_or_confirm }
import ./state { Outcome, Settlement }

fn add(edit state: State, job: Str, minute: Int, duration_ms: Millis) -> Run {
  report = Report { job, started_at: Moment.epoch() + minute * 1m, duration_ms }
  record(edit state, "{job} {minute}", report)
}

fn with_policy(policy: Policy) -> State {
  var state = State {}
  state.jobs.put("backup", policy)
  state
}

fn by_ann(outcome: Outcome) -> Settlement {
  Settlement { id: "event", engineer_id: "1", engineer_name: "ann", at: Moment.epoch(), outcome }
}

const strict = Policy { threshold: 3, window: 3, min_history: 3 }

test "a burst of slow runs never makes itself look normal" {
  var state = with_policy(strict)
  for minute in 0..3 { _ = add(edit state, "backup", minute, 990 + minute * 10) }
  for minute in 3..500 {
    expect add(edit state, "backup", minute, 9_000).was_flagged()
  }

  expect window(state, "backup", strict) == [1_010, 1_000, 990]
  expect add(edit state, "backup", 500, 1_000).verdict is :normal(_)
}

test "a burst that's past the tolerance never makes itself look normal either" {
  var state = with_policy(Policy { ..strict, tolerance_ms: 500 })
  for minute in 0..3 { _ = add(edit state, "backup", minute, 990 + minute * 10) }
  for minute in 3..50 {
    expect add(edit state, "backup", minute, 1_501).was_flagged()
  }
}

test "the window holds the latest starts, in whatever order they're reported" {
  var state = with_policy(Policy { ..strict, min_history: 100 })
  for minute in [5, 1, 4, -9, 3] { _ = add(edit state, "backup", minute, 100 + minute) }
  expect window(state, "backup", strict) == [105, 104, 103]
}

test "a job with no accepted change has its oldest runs in its window" {
  var state = with_policy(strict)
  for year in [-1, 0, 1852] { _ = add(edit state, "backup", (year - 1970) * 525_960, 100) }

  expect window(state, "backup", strict) == [100, 100, 100]
}

test "a new job gets the defaults, and doesn't share the history of one with a similar name" {
  var state = State {}
  for minute in 0..10 {
    expect add(edit state, "backup2", minute, 5).verdict is :unscored
  }

  expect add(edit state, "backup2", 10, 6).was_flagged()
  expect add(edit state, "backup", 11, 6).verdict is :unscored
  expect state.jobs.get("backup") == Policy { threshold: 5, window: 30, min_history: 10 }
}

test "flagged runs count toward the minimum history, so raising it doesn't let a burst in" {
  var state = with_policy(strict)
  for minute in 0..6 {
    _ = add(edit state, "backup", minute, if minute < 3 { 100 } else { 900 })
  }

  state.jobs.put("backup", Policy { ..strict, min_history: 6 })
  expect add(edit state, "backup", 6, 900).was_flagged()
}

test "after a change, the minimum history counts usable runs since then, past the window" {
  policy = Policy { ..strict, window: 1 }
  var state = with_policy(policy)
  for minute in 0..5 {
    _ = add(edit state, "backup", minute, if minute < 3 { 100 } else { 900 })
  }

  _ = clear_or_confirm(edit state, "backup 3", by_ann(:confirmed("why")))
  state.baseline_from.put("backup", Moment.epoch() + 2m)

  // Minute 3 is confirmed and minute 4 is open, so only minute 2 counts so far.
  for minute in [5, 6] {
    expect add(edit state, "backup", minute, 500).verdict is :unscored
  }

  expect add(edit state, "backup", 7, 100).was_flagged()
}

test "a run from before its job's change isn't scored or scored against" {
  var state = with_policy(Policy { ..strict, min_history: 1 })
  for minute in [0, 2] { _ = add(edit state, "backup", minute, 100) }
  _ = add(edit state, "backup2", 0, 7)
  state.baseline_from.put("backup", Moment.epoch() + 2m)
  expect add(edit state, "backup", 1, 900).verdict is :unscored
  expect window(state, "backup", strict) == [100] and window(state, "backup2", strict) == [7]
}

// The rest of this file compares the history with the plain model. replies.tests does that for the
// whole server, but this is quick enough to try many more histories.

type Job = backup | backup2
type Small = Int where 1 <= it <= 5
type Minute = Int where 0 <= it <= 40
type ShortRun = Int where 0 <= it <= 12

type Step =
  | finish(job: Job, minute: Minute, duration_ms: ShortRun)
  | settle(pick: u8, is_incident: Bool)
  | configure(job: Job, half_mads: Small, window: Small, min_history: Small, tolerance_ms: ShortRun)

test "the flags agree with a plain model" (steps: List<Step>) {
  var state = State {}, plain = Model {}
  for step in Job.all.map(job => Step.configure(job, 4, 3, 2, 0)) + steps {
    match step {
      :finish(job, minute, duration_ms) => {
        (id, started_at) = ("{job.name} {minute}", Moment.epoch() + minute * 1m)
        if plain.find(job.name, started_at) is not none { continue }
        due = plain.report(model.Run { id, job: job.name, started_at, duration_ms })
        expect add(edit state, job.name, minute, duration_ms).was_flagged()
          == (due.status is :flagged)
      }
      :settle(pick, is_incident) => {
        open = plain.runs.filter(run => run.status is :flagged)
        if open.is_empty() { continue }
        id = open[Int(pick) % open.size].id
        status: model.Status = if is_incident { :confirmed } else { :cleared }
        _ = plain.settle(id, status, none, "ann", Moment.epoch())
        outcome: Outcome = if is_incident { :confirmed("why") } else { :cleared }
        _ = clear_or_confirm(edit state, id, by_ann(outcome))
      }
      :configure(job, half_mads, window_size, min_history, tolerance_ms) => {
        threshold = scoring.Mads.units(50 * half_mads)
        state.jobs.put(job.name, Policy {
          threshold,
          window: window_size,
          min_history,
          tolerance_ms,
        })

        plain.configure(job.name, model.Settings.of(half_mads, window_size, min_history))
        plain.tolerate(job.name, tolerance_ms)
      }
    }

    expect state.runs.all_by(it => it.open_flags).count()
      == plain.runs.count(run => run.status is :flagged)
  }
}
