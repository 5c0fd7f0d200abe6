// What clients are shown of a run. It has its own type, so that a field added to the stored Run
// isn't sent by accident.
import json { Json }
import ./scoring { Baseline, Mads, Millis, Threshold }
import ./state { Run }

pub type PageSize = Int where 1 <= it <= 200

pub type Status = unscored | normal | flagged | cleared

fn status_of(run: Run) -> Status {
  match run.verdict {
    :unscored => :unscored
    :normal(_) => :normal
    :flagged(_) => if run.settlement is none { :flagged } else { :cleared }
  }
}

pub data RunView {
  id: Text,
  job: Text,
  started_at: Moment,
  duration_ms: Millis,
  status: Status,
  baseline: Baseline?,
  threshold: Threshold?,
  mads_from_median: Mads?,
  cleared_by: Text?,
  cleared_at: Moment?,
}

pub RunView is Json { writes_null = true }

pub fn RunView.of(id: Str, run: Run) -> RunView {
  claim result.id == id and result.job == run.report.job
  claim result.started_at == run.report.started_at and result.duration_ms == run.report.duration_ms
  claim (result.status is :flagged) == (run.verdict is :flagged(_) and run.settlement is none)
  claim (result.status is :cleared) == (run.settlement is not none)
  claim (result.status is :normal) == (run.verdict is :normal(_))
  claim result.cleared_by == run.settlement?.engineer_name
    and result.cleared_at == run.settlement?.at
  claim if run.verdict is :unscored {
    result.baseline is none and result.threshold is none and result.mads_from_median is none
  }

  claim if run.verdict is :normal(used) | :flagged(used) {
    result.baseline == some(used.baseline)
      and result.threshold == some(used.threshold)
      and result.mads_from_median == used.baseline.mads_from_median(run.report.duration_ms)
  }

  used = run.verdict.comparison()
  RunView {
    id,
    job: run.report.job,
    started_at: run.report.started_at,
    duration_ms: run.report.duration_ms,
    status: status_of(run),
    baseline: used?.baseline,
    threshold: used?.threshold,
    mads_from_median: used?.baseline.mads_from_median(run.report.duration_ms),
    cleared_by: run.settlement?.engineer_name,
    cleared_at: run.settlement?.at,
  }
}
