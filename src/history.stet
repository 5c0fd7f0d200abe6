// Each job's history: which runs make up its baseline, and how a new one is added.
import ./scoring { Millis, Policy }
import ./state { Report, Run, State }

// The settings of a job that reports a run before anyone has configured it.
const default_policy = Policy { threshold: 5, window: 30, min_history: 10 }

// The runs that the job's next one will be scored against, latest start first.
pub fn baseline_runs(state: State, job: Str, policy: Policy) -> List<Run> {
  claim result.size <= policy.window
  claim every run in result { run.report.job == job and run.verdict is not :flagged(_) }
  claim every run in result {
    any id: Text { state.runs.row(id) == some(run) }
  }

  // A run is only left out if it's flagged, or the window is full of runs that started no earlier.
  claim every id: Text {
    if state.runs.row(id) is some(run) and run.report.job == job and not result.has(run) {
      run.verdict is :flagged(_)
        or (result.size == policy.window
          and result.all(kept => kept.report.started_at >= run.report.started_at))
    }
  }

  state.runs.all_by(it => it.trusted).under(job).reversed().limit(policy.window).values()
}

pub fn window(state: State, job: Str, policy: Policy) -> List<Millis> {
  baseline_runs(state, job, policy).map(run => run.report.duration_ms)
}

pub fn run_count(state: State, job: Str) -> Size {
  state.runs.all_by(it => it.by_job).under(job).count()
}

// A run is known by its job and its start time. Returns its id too.
pub fn find(state: State, report: Report) -> (Text, Run)? {
  state.runs.find(it => it.by_job, (report.job, report.started_at))
}

// Scores a run that hasn't been reported before, and saves it under `id`.
pub fn record(edit state: State, id: Str, report: Report) -> Run {
  claim result.report == report and state.runs.row(id) == some(result)
  claim result.verdict == verdict_due(old state, report)

  job = report.job
  policy = state.jobs.get(job) else default_policy
  verdict =
    scoring.score(report.duration_ms, window(state, job, policy), run_count(state, job), policy)
  run = Run { report, verdict }
  if not state.jobs.has(job) { state.jobs.insert(job, policy) }
  state.runs.insert(id, run)
  run
}

spec fn verdict_due(state: State, report: Report) -> scoring.Verdict {
  policy = state.jobs.row(report.job) else default_policy
  durations = baseline_runs(state, report.job, policy).map(run => run.report.duration_ms)
  scoring.score(report.duration_ms, durations, run_count(state, report.job), policy)
}
