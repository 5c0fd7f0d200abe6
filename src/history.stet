// Each job's history of runs: finding one that's been reported, and scoring and saving a new one.
import ./baselines { baseline_runs, is_before_change, window }
import ./scoring { Policy, Verdict }
import ./state { JobName, Report, Run, State }

// The settings of a job that reports a run before anyone has configured it.
pub const default_policy = Policy { threshold: 5, window: 30, min_history: 10 }

pub fn run_count(state: State, job: Str) -> Size {
  // The store counts up to 2^50.
  claim result == min(runs_of(state, job).size(), 1 << 50)

  state.runs.count_by(it => it.job, job)
}

spec fn runs_of(state: State, job: Str) -> SpecMap<Text, Run> {
  state.runs.contents().filter((_, run) => run.report.job == job)
}

// A run is known by its job and its start time. Returns its id too.
pub fn find(state: State, report: Report) -> (Text, Run)? {
  claim if result is some((id, run)) {
    state.runs.row(id) == some(run) and is_same_run(run, report)
  }

  claim every id: Text {
    if state.runs.row(id) is some(run) and is_same_run(run, report) { result is not none }
  }

  state.runs.find(it => it.by_job, (report.job, report.started_at))
}

spec fn is_same_run(run: Run, report: Report) -> Bool {
  run.report.job == report.job and run.report.started_at == report.started_at
}

// Scores a run that hasn't been reported before, and saves it under `id`.
pub fn record(edit state: State, id: Str, report: Report) -> Run {
  claim result.report == report and result.settlement is none
  claim (old state).runs.row(id) is none and state.runs.row(id) == some(result)
  claim result.verdict == verdict_due(old state, report)
  claim if runs_of(old state, report.job).size() < policy_of(old state, report.job).min_history {
    result.verdict is :unscored
  }

  claim if is_before_change(old state, report) { result.verdict is :unscored }

  // No other run changes, and nor do any settings, except that a new job gets the defaults.
  claim state.runs.differs_only_at((old state).runs, id)
  claim state.jobs.differs_only_at((old state).jobs, report.job)
  claim state.jobs.row(report.job) == some(policy_of(old state, report.job))
  claim identical(state.baseline_from, (old state).baseline_from)

  job = report.job
  policy = state.jobs.get(job) else default_policy
  run = Run { report, verdict: verdict_for(state, report, policy) }
  if not state.jobs.has(job) { state.jobs.insert(job, policy) }
  state.runs.insert(id, run)
  run
}

fn verdict_for(state: State, report: Report, policy: Policy) -> Verdict {
  job = report.job
  if state.baseline_from.get(job) is some(from) {
    if report.started_at < from { return :unscored }
    if baseline_runs(state, job, policy.min_history).size < policy.min_history { return :unscored }
  }

  scoring.score(report.duration_ms, window(state, job, policy), run_count(state, job), policy)
}

spec fn policy_of(state: State, job: JobName) -> Policy { state.jobs.row(job) else default_policy }

pub spec fn verdict_due(state: State, report: Report) -> Verdict {
  if is_before_change(state, report) { return :unscored }
  policy = policy_of(state, report.job)
  is_relearning = state.baseline_from.row(report.job) is not none
    and baseline_runs(state, report.job, policy.min_history).size < policy.min_history
  if is_relearning { return :unscored }
  durations = baseline_runs(state, report.job, policy.window).map(run => run.report.duration_ms)
  scoring.score(report.duration_ms, durations, run_count(state, report.job), policy)
}
