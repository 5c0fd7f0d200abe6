fn add(edit state: State, job: Str, minute: Int, duration_ms: Millis) -> Run {
  report = Report { job, started_at: Moment.epoch() + minute * 1m, duration_ms }
  record(edit state, "{job} {minute}", report)
}

fn with_policy(policy: Policy) -> State {
  var state = State {}
  state.jobs.put("backup", policy)
  state
}

const strict = Policy { threshold: 3, window: 3, min_history: 3 }

test "a burst of slow runs never makes itself look normal" {
  var state = with_policy(strict)
  for minute in 0..3 { _ = add(edit state, "backup", minute, 990 + minute * 10) }
  for minute in 3..500 {
    expect add(edit state, "backup", minute, 9_000).was_flagged()
  }

  expect window(state, "backup", strict) == [1_010, 1_000, 990]
  expect add(edit state, "backup", 500, 1_000).verdict is :normal(_)
}

test "the window holds the latest starts, in whatever order they're reported" {
  var state = with_policy(Policy { ..strict, min_history: 100 })
  for minute in [5, 1, 4, -9, 3] { _ = add(edit state, "backup", minute, 100 + minute) }
  expect window(state, "backup", strict) == [105, 104, 103]
}

test "a new job gets the defaults, and doesn't share the history of one with a similar name" {
  var state = State {}
  for minute in 0..10 {
    expect add(edit state, "backup2", minute, 5).verdict is :unscored
  }

  expect add(edit state, "backup2", 10, 6).was_flagged()
  expect add(edit state, "backup", 11, 6).verdict is :unscored
  expect state.jobs.get("backup") == Policy { threshold: 5, window: 30, min_history: 10 }
}

test "flagged runs count toward the minimum history, so raising it doesn't let a burst in" {
  var state = with_policy(strict)
  for minute in 0..6 {
    _ = add(edit state, "backup", minute, if minute < 3 { 100 } else { 900 })
  }

  state.jobs.put("backup", Policy { ..strict, min_history: 6 })
  expect add(edit state, "backup", 6, 900).was_flagged()
}

// The rest of this file compares the history with a slow model, which is written from the spec and
// calls none of the code that it checks.

type Job = backup | backup2
type Small = Int where 1 <= it <= 5
type Minute = Int where 0 <= it <= 40
type ShortRun = Int where 0 <= it <= 12

type Step =
  | finish(job: Job, minute: Minute, duration_ms: ShortRun)
  | clear(pick: u8)
  | configure(job: Job, half_mads: Small, window: Small, min_history: Small)

data ModelRun { job: Job, minute: Int, duration_ms: Int, is_flagged: Bool }
data ModelJob { half_mads: Int = 4, window: Int = 3, min_history: Int = 2 }

// Drops the smallest and the largest until one or two are left.
fn model_median(take values: List<Int>) -> Int {
  while values.size > 2 {
    _ = values.remove(values.find_min_by(n => n) else panic("it isn't empty"))
    _ = values.remove(values.find_max_by(n => n) else panic("it isn't empty"))
  }

  values.sum().ceil_div(values.size)
}

fn model_flags(history: [ModelRun], job: ModelJob, duration_ms: Int) -> Bool {
  if history.size < job.min_history { return false }
  usable = history.filter(run => not run.is_flagged).sorted_by(run => run.minute)
  recent = usable.last_items(job.window).map(run => run.duration_ms)
  middle = model_median(copy recent)
  deviation = model_median(recent.map(n => (n - middle).abs()))
  if deviation == 0 { return duration_ms != middle }
  2 * (duration_ms - middle).abs() > job.half_mads * deviation
}

test "the flags agree with a plain model" (steps: List<Step>) {
  var state = State {}, runs = List<ModelRun>(), jobs = [ModelJob {}, ModelJob {}]
  for job in Job.all {
    state.jobs.put(job.name, Policy { threshold: 2, window: 3, min_history: 2 })
  }

  for step in steps {
    match step {
      :finish(job, minute, duration_ms) => {
        earlier = runs.filter(run => run.job == job)
        if earlier.any(run => run.minute == minute) { continue }
        is_flagged = model_flags(earlier, jobs[Int(job)], duration_ms)
        runs.push(ModelRun { job, minute, duration_ms, is_flagged })
        expect add(edit state, job.name, minute, duration_ms).was_flagged() == is_flagged
      }
      :clear(pick) => {
        open = runs.filter(run => run.is_flagged)
        if open.is_empty() { continue }
        chosen = open[Int(pick) % open.size]
        for edit run in runs {
          if run == chosen { run.is_flagged = false }
        }

        id = "{chosen.job.name} {chosen.minute}"
        clearance = Clearance {
          id: "clear {id}",
          engineer_id: "1",
          engineer_name: "ann",
          at: Moment.epoch(),
        }

        _ = clear(edit state, id, clearance)
      }
      :configure(job, half_mads, window_size, min_history) => {
        jobs[Int(job)] = ModelJob { half_mads, window: window_size, min_history }
        threshold = scoring.Mads.units(50 * half_mads)
        state.jobs.put(job.name, Policy { threshold, window: window_size, min_history })
      }
    }

    expect state.runs.all_by(it => it.open_flags).count() == runs.count(run => run.is_flagged)
  }
}
