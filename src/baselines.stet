// Which of a job's runs make up its baseline, and the words for them. Of any run:
// - It's *suspect* if its flag is open or confirmed, and *trusted* otherwise. The claims use the
//   first word and the code uses the second, and each has its own definition so that one checks
//   the other.
// - It's *usable*, as README.md says, if it's trusted and didn't start before its job's
//   `baseline_from`.
// - It's in the baseline if it's usable, and among the latest that fit in the job's window.
import ./scoring { Millis, Policy, RunCount }
import ./state { Report, Run, State }

// The least value of the type Moment, about 18,000 years before 1970. No run can start earlier, so
// it stands in for the `baseline_from` of a job that has none.
const earliest_moment: Moment = Moment.checked_from_micros(-(1 << 59)) else panic("it's in range")

spec fn is_suspect(run: Run) -> Bool {
  run.verdict is :flagged(_) and run.settlement?.outcome is not some(:cleared | :accepted(_))
}

pub spec fn is_before_change(state: State, report: Report) -> Bool {
  state.baseline_from.row(report.job) is some(from) and report.started_at < from
}

// The job's latest usable runs, latest start first.
pub fn baseline_runs(state: State, job: Str, limit: RunCount) -> List<Run> {
  claim result.size <= limit
  claim every i in 1..result.size {
    result[i].report.started_at < result[i - 1].report.started_at
  }

  claim result.all_distinct(run => run.report.started_at)

  claim every run in result { not is_suspect(run) }
  claim every run in result { run.report.job == job }
  claim every run in result { not is_before_change(state, run.report) }
  claim every run in result {
    any id: Text { state.runs.row(id) == some(run) }
  }

  // A run is only left out if it's suspect or from before an accepted change, or the list is full
  // of runs that started no earlier.
  claim every id: Text {
    if state.runs.row(id) is some(run) and run.report.job == job and not result.has(run) {
      is_suspect(run)
        or is_before_change(state, run.report)
        or (result.size == limit
          and result[result.size - 1].report.started_at >= run.report.started_at)
    }
  }

  runs = trusted_runs(state, job, state.baseline_from.get(job) else earliest_moment, limit)

  // The store's claims don't say that a walk by an index gives each row only once.
  for i in 1..runs.size {
    if runs[i].report.started_at >= runs[i - 1].report.started_at {
      panic("a job has one run for each start time, and it's in the index once")
    }
  }

  runs
}

// This walk has a function of its own because the prover can't follow it inside baseline_runs.
fn trusted_runs(state: State, job: Str, from: Moment, limit: RunCount) -> List<Run> {
  claim result.size <= limit
  claim every run in result {
    any id: Text { state.runs.row(id) == some(run) }
  }

  claim every run in result { run.report.job == job }
  claim every run in result { not is_suspect(run) }
  claim every run in result { from <= run.report.started_at }
  claim every id: Text {
    if state.runs.row(id) is some(run) and run.report.job == job and not result.has(run) {
      is_suspect(run)
        or run.report.started_at < from
        or (result.size == limit
          and result[result.size - 1].report.started_at >= run.report.started_at)
    }
  }

  state.runs.all_by(it => it.trusted).under(job).from((job, from)).reversed().limit(limit).values()
}

// The durations that the job's baseline is worked out from.
pub fn window(state: State, job: Str, policy: Policy) -> List<Millis> {
  baseline_runs(state, job, policy.window).map(run => run.report.duration_ms)
}
