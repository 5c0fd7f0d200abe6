// What clients are shown of a run. It has its own type, so that a field added to the stored Run
// isn't sent by accident.
import json { Json }
import ./scoring { Baseline, Mads, Millis, Threshold }
import ./state { Run }

pub type PageSize = Int where 1 <= it <= 200

pub type Status = unscored | normal | flagged | cleared | confirmed | accepted

fn status_of(run: Run) -> Status {
  match run.verdict {
    :unscored => :unscored
    :normal(_) => :normal
    :flagged(_) => match run.settlement?.outcome {
      none => :flagged
      some(:cleared) => :cleared
      some(:confirmed(_)) => :confirmed
      some(:accepted(_)) => :accepted
    }
  }
}

fn reason_of(run: Run) -> Text? {
  match (try run.settlement).outcome {
    :cleared => none
    :confirmed(reason) | :accepted(reason) => reason
  }
}

pub data RunView {
  id: Text,
  job: Text,
  started_at: Moment,
  duration_ms: Millis,
  status: Status,
  baseline: Baseline?,
  threshold: Threshold?,
  tolerance_ms: Millis?,
  mads_from_median: Mads?,
  cleared_by: Text?,
  cleared_at: Moment?,
  confirmed_by: Text?,
  confirmed_at: Moment?,
  reason: Text?,
}

pub RunView is Json { writes_null = true }

pub fn RunView.of(id: Str, run: Run) -> RunView {
  claim result.id == id and result.job == run.report.job
  claim result.started_at == run.report.started_at and result.duration_ms == run.report.duration_ms
  claim (result.status is :flagged) == (run.verdict is :flagged(_) and run.settlement is none)
  claim (result.status is :normal) == (run.verdict is :normal(_))
  claim match run.settlement?.outcome {
    none => result.status is :unscored | :normal | :flagged and result.reason is none
    some(:cleared) => result.status is :cleared and result.reason is none
    some(:confirmed(reason)) => result.status is :confirmed and result.reason == some(reason)
    some(:accepted(reason)) => result.status is :accepted and result.reason == some(reason)
  }

  // Who settled it, and when, is in one pair of fields, and the other pair is null.
  spec settled = (run.settlement?.engineer_name, run.settlement?.at)
  spec cleared = (result.cleared_by, result.cleared_at)
  spec confirmed = (result.confirmed_by, result.confirmed_at)
  claim if result.status is :confirmed {
    confirmed == settled and cleared is (none, none)
  } else {
    cleared == settled and confirmed is (none, none)
  }

  claim if run.verdict is :unscored {
    result.baseline is none
      and result.threshold is none
      and result.tolerance_ms is none
      and result.mads_from_median is none
  }

  claim if run.verdict is :normal(used) | :flagged(used) {
    result.baseline == some(used.baseline)
      and result.threshold == some(used.threshold)
      and result.tolerance_ms == some(used.tolerance_ms)
      and result.mads_from_median == used.baseline.mads_from_median(run.report.duration_ms)
  }

  (used, status) = (run.verdict.comparison(), status_of(run))
  clearance = if status is :confirmed { none } else { run.settlement }
  confirmation = if status is :confirmed { run.settlement } else { none }
  RunView {
    id,
    job: run.report.job,
    started_at: run.report.started_at,
    duration_ms: run.report.duration_ms,
    status,
    baseline: used?.baseline,
    threshold: used?.threshold,
    tolerance_ms: used?.tolerance_ms,
    mads_from_median: used?.baseline.mads_from_median(run.report.duration_ms),
    cleared_by: clearance?.engineer_name,
    cleared_at: clearance?.at,
    confirmed_by: confirmation?.engineer_name,
    confirmed_at: confirmation?.at,
    reason: reason_of(run),
  }
}
