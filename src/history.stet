// Each job's history: which runs make up its baseline, how a new one is added, and how a flag is
// settled.
import error
import ./scoring { Millis, Policy }
import ./state { Outcome, Report, Run, Settlement, State }

// The settings of a job that reports a run before anyone has configured it.
pub const default_policy = Policy { threshold: 5, window: 30, min_history: 10 }

spec fn is_suspect(run: Run) -> Bool {
  run.verdict is :flagged(_) and run.settlement?.outcome is not some(:cleared)
}

// The runs that the job's next one will be scored against, latest start first.
pub fn baseline_runs(state: State, job: Str, policy: Policy) -> List<Run> {
  claim result.size <= policy.window
  claim every i in 1..result.size {
    result[i].report.started_at < result[i - 1].report.started_at
  }

  claim result.all_distinct(run => run.report.started_at)

  claim every run in result { not is_suspect(run) }
  claim every run in result { run.report.job == job }
  claim every run in result {
    any id: Text { state.runs.row(id) == some(run) }
  }

  // A run is only left out if it's suspect, or the window is full of runs that started no earlier.
  claim every id: Text {
    if state.runs.row(id) is some(run) and run.report.job == job and not result.has(run) {
      is_suspect(run)
        or (result.size == policy.window
          and result[result.size - 1].report.started_at >= run.report.started_at)
    }
  }

  runs = state.runs.all_by(it => it.trusted).under(job).reversed().limit(policy.window).values()

  // The store's claims don't say that a walk by an index gives each row only once.
  for i in 1..runs.size {
    if runs[i].report.started_at >= runs[i - 1].report.started_at {
      panic("a job has one run for each start time, and it's in the index once")
    }
  }

  runs
}

pub fn window(state: State, job: Str, policy: Policy) -> List<Millis> {
  baseline_runs(state, job, policy).map(run => run.report.duration_ms)
}

pub fn run_count(state: State, job: Str) -> Size {
  // The store counts up to 2^50.
  claim result == min(runs_of(state, job).size(), 1 << 50)

  state.runs.count_by(it => it.job, job)
}

spec fn runs_of(state: State, job: Str) -> SpecMap<Text, Run> {
  state.runs.contents().filter((_, run) => run.report.job == job)
}

// A run is known by its job and its start time. Returns its id too.
pub fn find(state: State, report: Report) -> (Text, Run)? {
  claim if result is some((id, run)) {
    state.runs.row(id) == some(run) and is_same_run(run, report)
  }

  claim every id: Text {
    if state.runs.row(id) is some(run) and is_same_run(run, report) { result is not none }
  }

  state.runs.find(it => it.by_job, (report.job, report.started_at))
}

spec fn is_same_run(run: Run, report: Report) -> Bool {
  run.report.job == report.job and run.report.started_at == report.started_at
}

// Scores a run that hasn't been reported before, and saves it under `id`.
pub fn record(edit state: State, id: Str, report: Report) -> Run {
  claim result.report == report and result.settlement is none
  claim (old state).runs.row(id) is none and state.runs.row(id) == some(result)
  claim result.verdict == verdict_due(old state, report)
  claim if runs_of(old state, report.job).size() < policy_of(old state, report.job).min_history {
    result.verdict is :unscored
  }

  // No other run changes, and nor do any settings, except that a new job gets the defaults.
  claim state.runs.differs_only_at((old state).runs, id)
  claim state.jobs.differs_only_at((old state).jobs, report.job)
  claim state.jobs.row(report.job) == some(policy_of(old state, report.job))

  job = report.job
  policy = state.jobs.get(job) else default_policy
  verdict =
    scoring.score(report.duration_ms, window(state, job, policy), run_count(state, job), policy)
  run = Run { report, verdict }
  if not state.jobs.has(job) { state.jobs.insert(job, policy) }
  state.runs.insert(id, run)
  run
}

spec fn policy_of(state: State, job: Str) -> Policy { state.jobs.row(job) else default_policy }

pub spec fn verdict_due(state: State, report: Report) -> scoring.Verdict {
  policy = policy_of(state, report.job)
  durations = baseline_runs(state, report.job, policy).map(run => run.report.duration_ms)
  scoring.score(report.duration_ms, durations, run_count(state, report.job), policy)
}

// Clears or confirms a flag. If it's already been settled that way, the first settlement stands.
pub fn settle(edit state: State, id: Str, settlement: Settlement) -> Run {
  claim succeeds == ((old state).runs.row(id) is some(was) and can_be(was, settlement.outcome))
  claim if succeeds and (old state).runs.row(id) is some(was) {
    state.runs.row(id) == some(result)
      and result.report == was.report
      and result.verdict == was.verdict
      and result.settlement == some(was.settlement else settlement)
  }

  // No other run changes, and nor do any settings.
  claim state.runs.differs_only_at((old state).runs, id) and identical(state.jobs, (old state).jobs)
  claim if fails { identical(state, old state) }

  var run = error.found(state.runs.get(id))
  check_can_settle(run, settlement.outcome)
  if run.has_open_flag() {
    run.settlement = settlement
    state.runs.put(id, run)
  }

  run
}

// An open flag can be settled in any way, a settled one only as it was, and no other run at all.
spec fn can_be(run: Run, outcome: Outcome) -> Bool {
  settled = run.settlement else return run.verdict is :flagged(_)
  (settled.outcome is :cleared and outcome is :cleared)
    or (settled.outcome is :confirmed(_) and outcome is :confirmed(_))
}

fn check_can_settle(run: Run, outcome: Outcome) {
  if not run.was_flagged() {
    fail error.conflict("this run wasn't flagged", code: "not_flagged")
  }

  settled = run.settlement else return
  if (settled.outcome, outcome) is not (:cleared, :cleared) | (:confirmed(_), :confirmed(_)) {
    fail error.conflict("this flag was settled in another way", code: "already_settled")
  }
}
