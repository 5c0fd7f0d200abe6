// A slow, plain model of the service. It's written from SPEC.md, NOTES.md and README.md, and calls
// none of the code that it checks. Its records have the shape of the service's replies.
import json { Json }

pub type Hundredths = Decimal(2)
pub type Status = unscored | normal | flagged | cleared | confirmed | accepted

pub data Settings {
  threshold: Hundredths = 5,
  window: Int = 30,
  min_history: Int = 10,
  tolerance_ms: Int = 0,
}

pub Settings is Json

// Tests choose a threshold in halves of a MAD, so that runs often land exactly on it.
pub fn Settings.of(half_mads: Int, window: Int, min_history: Int) -> Settings {
  Settings { threshold: Hundredths.units(50 * half_mads), window, min_history }
}

pub data Baseline { runs: Int, median_ms: Int, mad_ms: Int }
pub Baseline is Json

pub data Job {
  name: Text,
  settings: Settings,
  runs: Int,
  baseline: Baseline?,
  baseline_from: Moment? = none,
}

pub Job is Json

pub data Run {
  id: Text,
  job: Text,
  started_at: Moment,
  duration_ms: Int,
  status: Status = :unscored,
  baseline: Baseline? = none,
  threshold: Hundredths? = none,
  tolerance_ms: Int? = none,
  mads_from_median: Hundredths? = none,
  cleared_by: Text? = none,
  cleared_at: Moment? = none,
  confirmed_by: Text? = none,
  confirmed_at: Moment? = none,
  reason: Text? = none,
}

pub Run is Json

// `runs` and `events` are in the order that they happened.
pub data Model {
  settings: Map<Text, Settings> = Map(),
  changed_at: Map<Text, Moment> = Map(),
  runs: List<Run> = [],
  events: List<Run> = [],
}

// Drops the smallest and the largest until one or two are left.
fn median(take values: List<Int>) -> Int {
  while values.size > 2 {
    _ = values.remove(values.find_min_by(n => n) else panic("it isn't empty"))
    _ = values.remove(values.find_max_by(n => n) else panic("it isn't empty"))
  }

  values.sum().ceil_div(values.size)
}

// Oldest start first. Runs that started together stay in the order that they were reported.
pub fn Model.runs_where(self, is_wanted: fn(Run) -> Bool) -> List<Run> {
  @runs.filter(is_wanted).sorted_by(run => run.started_at)
}

fn Model.is_before_change(self, run: Run) -> Bool {
  @changed_at.get(run.job) is some(change) and run.started_at < change
}

fn Model.usable_runs(self, job: Str) -> List<Run> {
  @runs_where(run => {
    run.job == job and run.status is not :flagged | :confirmed and not @is_before_change(run)
  })
}

pub fn Model.job(self, name: Str) -> Job {
  settings = @settings.get(name) else Settings {}
  usable = @usable_runs(name)
  recent = usable.last_items(settings.window).map(run => run.duration_ms)
  var job = Job { name, settings, runs: @runs.count(run => run.job == name), baseline: none }
  job.baseline_from = @changed_at.get(name)
  if not recent.is_empty() {
    median_ms = median(copy recent)
    mad_ms = median(recent.map(n => (n - median_ms).abs()))
    job.baseline = Baseline { runs: recent.size, median_ms, mad_ms }
  }

  job
}

// Leaves the job's tolerance as it is.
pub fn Model.configure(edit self, job: Str, settings: Settings) {
  @settings[job] = Settings { ..settings, tolerance_ms: @job(job).settings.tolerance_ms }
}

pub fn Model.tolerate(edit self, job: Str, tolerance_ms: Int) {
  @settings[job] = Settings { ..@job(job).settings, tolerance_ms }
}

pub fn Model.find(self, job: Str, started_at: Moment) -> Run? {
  @runs.first_where(run => run.job == job and run.started_at == started_at)
}

// Scores a new run, and returns it with its verdict.
pub fn Model.report(edit self, take run: Run) -> Run {
  job = @job(run.job)
  history = if job.baseline_from is none { job.runs } else { @usable_runs(run.job).size }
  if history >= job.settings.min_history
      and not @is_before_change(run)
      and job.baseline is some(usual) {
    off_by = (run.duration_ms - usual.median_ms).abs()
    var is_odd = off_by != 0
    if usual.mad_ms != 0 {
      is_odd = 100 * off_by > job.settings.threshold.units * usual.mad_ms
      if off_by <= job.settings.tolerance_ms { is_odd = false }
      run.mads_from_median = Hundredths.units((100 * off_by + usual.mad_ms - 1) / usual.mad_ms)
    }

    run.status = if is_odd { :flagged } else { :normal }
    run.baseline = usual
    run.threshold = job.settings.threshold
    run.tolerance_ms = job.settings.tolerance_ms
  }

  @settings[run.job] = job.settings
  @runs.push(run)
  if run.status is :flagged { @events.push(run) }
  run
}

pub fn Model.run(self, id: Str) -> Run {
  @runs.first_where(run => run.id == id) else panic("there's no such run")
}

// Gives an open flag this status. Returns the HTTP status that's due.
pub fn Model.settle(
  edit self,
  id: Str,
  status: Status,
  reason: Text?,
  engineer: Str,
  now: Moment,
) -> Int {
  edit run = @runs.first_where(each_run => each_run.id == id) else panic("there's no such run")
  if run.status is not :flagged {
    return if run.status == status { 200 } else { 409 }
  }

  run.status = status
  run.reason = reason
  if status is :confirmed {
    run.confirmed_by = engineer
    run.confirmed_at = now
  } else {
    run.cleared_by = engineer
    run.cleared_at = now
  }

  @events.push(run)
  200
}

// Returns the HTTP status that's due.
pub fn Model.accept(
  edit self,
  id: Str,
  through: Str,
  reason: Text,
  engineer: Str,
  now: Moment,
) -> Int {
  (first, last) = (@run(id), @run(through))
  if last.job != first.job or last.started_at < first.started_at { return 400 }
  if first.status is :accepted { return 200 }
  flags = @runs_where(run => {
    run.job == first.job
      and run.status is :flagged
      and first.started_at <= run.started_at <= last.started_at
  })

  if first.status is not :flagged or flags.size > 1_000 { return 409 }
  for flag in flags { _ = @settle(flag.id, :accepted, reason, engineer, now) }
  if not @is_before_change(first) { @changed_at[first.job] = first.started_at }
  200
}
