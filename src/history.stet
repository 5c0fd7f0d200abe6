// Each job's history: which runs make up its baseline, and how a new one is added.
import ./scoring { Millis, Policy, RunCount, Verdict }
import ./state { JobName, Report, Run, State }

// The settings of a job that reports a run before anyone has configured it.
pub const default_policy = Policy { threshold: 5, window: 30, min_history: 10 }

// Where the baseline of a job with no accepted change may reach back to.
const earliest_moment: Moment = Moment.checked_from_micros(-(1 << 59)) else panic("it's in range")

spec fn is_suspect(run: Run) -> Bool {
  run.verdict is :flagged(_) and run.settlement?.outcome is not some(:cleared | :accepted(_))
}

spec fn is_before_change(state: State, report: Report) -> Bool {
  state.baseline_from.row(report.job) is some(from) and report.started_at < from
}

// The job's latest runs that may be in its baseline, latest start first.
pub fn baseline_runs(state: State, job: Str, limit: RunCount) -> List<Run> {
  claim result.size <= limit
  claim every i in 1..result.size {
    result[i].report.started_at < result[i - 1].report.started_at
  }

  claim result.all_distinct(run => run.report.started_at)

  claim every run in result { not is_suspect(run) }
  claim every run in result { run.report.job == job }
  claim every run in result { not is_before_change(state, run.report) }
  claim every run in result {
    any id: Text { state.runs.row(id) == some(run) }
  }

  // A run is only left out if it's suspect or from before an accepted change, or the list is full
  // of runs that started no earlier.
  claim every id: Text {
    if state.runs.row(id) is some(run) and run.report.job == job and not result.has(run) {
      is_suspect(run)
        or is_before_change(state, run.report)
        or (result.size == limit
          and result[result.size - 1].report.started_at >= run.report.started_at)
    }
  }

  runs = trusted_runs(state, job, state.baseline_from.get(job) else earliest_moment, limit)

  // The store's claims don't say that a walk by an index gives each row only once.
  for i in 1..runs.size {
    if runs[i].report.started_at >= runs[i - 1].report.started_at {
      panic("a job has one run for each start time, and it's in the index once")
    }
  }

  runs
}

// This walk has a function of its own because the prover can't follow it inside baseline_runs.
fn trusted_runs(state: State, job: Str, from: Moment, limit: RunCount) -> List<Run> {
  claim result.size <= limit
  claim every run in result {
    any id: Text { state.runs.row(id) == some(run) }
  }

  claim every run in result { run.report.job == job }
  claim every run in result { not is_suspect(run) }
  claim every run in result { from <= run.report.started_at }
  claim every id: Text {
    if state.runs.row(id) is some(run) and run.report.job == job and not result.has(run) {
      is_suspect(run)
        or run.report.started_at < from
        or (result.size == limit
          and result[result.size - 1].report.started_at >= run.report.started_at)
    }
  }

  state.runs.all_by(it => it.trusted).under(job).from((job, from)).reversed().limit(limit).values()
}

pub fn window(state: State, job: Str, policy: Policy) -> List<Millis> {
  baseline_runs(state, job, policy.window).map(run => run.report.duration_ms)
}

pub fn run_count(state: State, job: Str) -> Size {
  // The store counts up to 2^50.
  claim result == min(runs_of(state, job).size(), 1 << 50)

  state.runs.count_by(it => it.job, job)
}

spec fn runs_of(state: State, job: Str) -> SpecMap<Text, Run> {
  state.runs.contents().filter((_, run) => run.report.job == job)
}

// A run is known by its job and its start time. Returns its id too.
pub fn find(state: State, report: Report) -> (Text, Run)? {
  claim if result is some((id, run)) {
    state.runs.row(id) == some(run) and is_same_run(run, report)
  }

  claim every id: Text {
    if state.runs.row(id) is some(run) and is_same_run(run, report) { result is not none }
  }

  state.runs.find(it => it.by_job, (report.job, report.started_at))
}

spec fn is_same_run(run: Run, report: Report) -> Bool {
  run.report.job == report.job and run.report.started_at == report.started_at
}

// Scores a run that hasn't been reported before, and saves it under `id`.
pub fn record(edit state: State, id: Str, report: Report) -> Run {
  claim result.report == report and result.settlement is none
  claim (old state).runs.row(id) is none and state.runs.row(id) == some(result)
  claim result.verdict == verdict_due(old state, report)
  claim if runs_of(old state, report.job).size() < policy_of(old state, report.job).min_history {
    result.verdict is :unscored
  }

  claim if is_before_change(old state, report) { result.verdict is :unscored }

  // No other run changes, and nor do any settings, except that a new job gets the defaults.
  claim state.runs.differs_only_at((old state).runs, id)
  claim state.jobs.differs_only_at((old state).jobs, report.job)
  claim state.jobs.row(report.job) == some(policy_of(old state, report.job))
  claim identical(state.baseline_from, (old state).baseline_from)

  job = report.job
  policy = state.jobs.get(job) else default_policy
  run = Run { report, verdict: verdict_for(state, report, policy) }
  if not state.jobs.has(job) { state.jobs.insert(job, policy) }
  state.runs.insert(id, run)
  run
}

fn verdict_for(state: State, report: Report, policy: Policy) -> Verdict {
  job = report.job
  if state.baseline_from.get(job) is some(from) {
    if report.started_at < from { return :unscored }
    if baseline_runs(state, job, policy.min_history).size < policy.min_history { return :unscored }
  }

  scoring.score(report.duration_ms, window(state, job, policy), run_count(state, job), policy)
}

spec fn policy_of(state: State, job: JobName) -> Policy { state.jobs.row(job) else default_policy }

pub spec fn verdict_due(state: State, report: Report) -> Verdict {
  if is_before_change(state, report) { return :unscored }
  policy = policy_of(state, report.job)
  is_relearning = state.baseline_from.row(report.job) is not none
    and baseline_runs(state, report.job, policy.min_history).size < policy.min_history
  if is_relearning { return :unscored }
  durations = baseline_runs(state, report.job, policy.window).map(run => run.report.duration_ms)
  scoring.score(report.duration_ms, durations, run_count(state, report.job), policy)
}
