// Each job's history: which runs make up its baseline, how a new one is added, and how a flag is
// settled.
import error
import server/saved_state { Tx }
import ./scoring { Millis, Policy, RunCount, Verdict }
import ./state { JobName, Outcome, Reason, Report, Run, Settlement, State }

// The settings of a job that reports a run before anyone has configured it.
pub const default_policy = Policy { threshold: 5, window: 30, min_history: 10 }

const max_flags_accepted = 1_000

// Where the baseline of a job with no accepted change may reach back to.
const earliest_moment: Moment = Moment.checked_from_micros(-(1 << 59)) else panic("it's in range")

spec fn is_suspect(run: Run) -> Bool {
  run.verdict is :flagged(_) and run.settlement?.outcome is not some(:cleared | :accepted(_))
}

spec fn is_before_change(state: State, report: Report) -> Bool {
  state.baseline_from.row(report.job) is some(from) and report.started_at < from
}

// The job's latest runs that may be in its baseline, latest start first.
pub fn baseline_runs(state: State, job: Str, limit: RunCount) -> List<Run> {
  claim result.size <= limit
  claim every i in 1..result.size {
    result[i].report.started_at < result[i - 1].report.started_at
  }

  claim result.all_distinct(run => run.report.started_at)

  claim every run in result { not is_suspect(run) }
  claim every run in result { run.report.job == job }
  claim every run in result { not is_before_change(state, run.report) }
  claim every run in result {
    any id: Text { state.runs.row(id) == some(run) }
  }

  // A run is only left out if it's suspect or from before an accepted change, or the list is full
  // of runs that started no earlier.
  claim every id: Text {
    if state.runs.row(id) is some(run) and run.report.job == job and not result.has(run) {
      is_suspect(run)
        or is_before_change(state, run.report)
        or (result.size == limit
          and result[result.size - 1].report.started_at >= run.report.started_at)
    }
  }

  runs = trusted_runs(state, job, state.baseline_from.get(job) else earliest_moment, limit)

  // The store's claims don't say that a walk by an index gives each row only once.
  for i in 1..runs.size {
    if runs[i].report.started_at >= runs[i - 1].report.started_at {
      panic("a job has one run for each start time, and it's in the index once")
    }
  }

  runs
}

// This walk has a function of its own because the prover can't follow it inside baseline_runs.
fn trusted_runs(state: State, job: Str, from: Moment, limit: RunCount) -> List<Run> {
  claim result.size <= limit
  claim every run in result {
    any id: Text { state.runs.row(id) == some(run) }
  }

  claim every run in result { run.report.job == job }
  claim every run in result { not is_suspect(run) }
  claim every run in result { from <= run.report.started_at }
  claim every id: Text {
    if state.runs.row(id) is some(run) and run.report.job == job and not result.has(run) {
      is_suspect(run)
        or run.report.started_at < from
        or (result.size == limit
          and result[result.size - 1].report.started_at >= run.report.started_at)
    }
  }

  state.runs.all_by(it => it.trusted).under(job).from((job, from)).reversed().limit(limit).values()
}

pub fn window(state: State, job: Str, policy: Policy) -> List<Millis> {
  baseline_runs(state, job, policy.window).map(run => run.report.duration_ms)
}

pub fn run_count(state: State, job: Str) -> Size {
  // The store counts up to 2^50.
  claim result == min(runs_of(state, job).size(), 1 << 50)

  state.runs.count_by(it => it.job, job)
}

spec fn runs_of(state: State, job: Str) -> SpecMap<Text, Run> {
  state.runs.contents().filter((_, run) => run.report.job == job)
}

// A run is known by its job and its start time. Returns its id too.
pub fn find(state: State, report: Report) -> (Text, Run)? {
  claim if result is some((id, run)) {
    state.runs.row(id) == some(run) and is_same_run(run, report)
  }

  claim every id: Text {
    if state.runs.row(id) is some(run) and is_same_run(run, report) { result is not none }
  }

  state.runs.find(it => it.by_job, (report.job, report.started_at))
}

spec fn is_same_run(run: Run, report: Report) -> Bool {
  run.report.job == report.job and run.report.started_at == report.started_at
}

// Scores a run that hasn't been reported before, and saves it under `id`.
pub fn record(edit state: State, id: Str, report: Report) -> Run {
  claim result.report == report and result.settlement is none
  claim (old state).runs.row(id) is none and state.runs.row(id) == some(result)
  claim result.verdict == verdict_due(old state, report)
  claim if runs_of(old state, report.job).size() < policy_of(old state, report.job).min_history {
    result.verdict is :unscored
  }

  claim if is_before_change(old state, report) { result.verdict is :unscored }

  // No other run changes, and nor do any settings, except that a new job gets the defaults.
  claim state.runs.differs_only_at((old state).runs, id)
  claim state.jobs.differs_only_at((old state).jobs, report.job)
  claim state.jobs.row(report.job) == some(policy_of(old state, report.job))
  claim identical(state.baseline_from, (old state).baseline_from)

  job = report.job
  policy = state.jobs.get(job) else default_policy
  run = Run { report, verdict: verdict_for(state, report, policy) }
  if not state.jobs.has(job) { state.jobs.insert(job, policy) }
  state.runs.insert(id, run)
  run
}

fn verdict_for(state: State, report: Report, policy: Policy) -> Verdict {
  job = report.job
  if state.baseline_from.get(job) is some(from) {
    if report.started_at < from { return :unscored }
    if baseline_runs(state, job, policy.min_history).size < policy.min_history { return :unscored }
  }

  scoring.score(report.duration_ms, window(state, job, policy), run_count(state, job), policy)
}

spec fn policy_of(state: State, job: JobName) -> Policy { state.jobs.row(job) else default_policy }

pub spec fn verdict_due(state: State, report: Report) -> Verdict {
  if is_before_change(state, report) { return :unscored }
  policy = policy_of(state, report.job)
  is_relearning = state.baseline_from.row(report.job) is not none
    and baseline_runs(state, report.job, policy.min_history).size < policy.min_history
  if is_relearning { return :unscored }
  durations = baseline_runs(state, report.job, policy.window).map(run => run.report.duration_ms)
  scoring.score(report.duration_ms, durations, run_count(state, report.job), policy)
}

// Clears or confirms a flag. If it's already been settled that way, the first settlement stands.
pub fn settle(edit state: State, id: Str, settlement: Settlement) -> Run {
  proved require settlement.outcome is not :accepted(_)

  claim succeeds == ((old state).runs.row(id) is some(was) and can_be(was, settlement.outcome))
  claim if succeeds and (old state).runs.row(id) is some(was) {
    state.runs.row(id) == some(result)
      and result.report == was.report
      and result.verdict == was.verdict
      and result.settlement == some(was.settlement else settlement)
  }

  // No other run changes, and nor do any settings.
  claim state.runs.differs_only_at((old state).runs, id) and identical(state.jobs, (old state).jobs)
  claim identical(state.baseline_from, (old state).baseline_from)
  claim if fails { identical(state, old state) }

  var run = error.found(state.runs.get(id))
  check_can_settle(run, settlement.outcome)
  if run.has_open_flag() {
    run.settlement = settlement
    state.runs.put(id, run)
  }

  run
}

// Accepts that a job changed at the flag `id`. That settles its open flags from there to the run
// `through`, and leaves its earlier runs out of its baseline. If the flag has already been
// accepted, nothing changes.
pub fn accept(edit state: State, edit tx: Tx, id: Str, through: Str, reason: Reason) -> Run {
  spec before = old state
  claim if fails { identical(state, before) }
  claim identical(state.jobs, before.jobs)
  claim succeeds == can_accept(before, id, through)
  claim if succeeds { state.runs.row(id) == some(result) and is_accepted(result) }
  claim if before.runs.row(id) is some(was) and not is_open(was) { identical(state, before) }

  // Each open flag in the range is accepted, and no other run changes.
  claim if succeeds
      and before.runs.row(id) is some(first)
      and before.runs.row(through) is some(last)
      and is_open(first) {
    every other: Text {
      if is_open_between(
        before, other, first.report.job, first.report.started_at, last.report.started_at,
      ) {
        is_accepted_as(before, state, other, (old tx).user_id, reason)
      } else {
        state.runs.row(other) == before.runs.row(other)
      }
    }
  }

  // The job's baseline starts at this run, unless it already started later. No other job's moves.
  claim if succeeds and before.runs.row(id) is some(first) and is_open(first) {
    state.baseline_from.differs_only_at(before.baseline_from, first.report.job)
      and state.baseline_from.row(first.report.job) is some(from)
      and from >= first.report.started_at
      and (from == first.report.started_at
        or before.baseline_from.row(first.report.job) == some(from))
      and (before.baseline_from.row(first.report.job) else from) <= from
  }

  first = error.found(state.runs.get(id))
  Report { job, started_at: start, .. } = first.report
  end = end_of_range(state, first.report, through)
  check_can_settle(first, :accepted(reason))
  if not first.has_open_flag() { return first }

  flags = open_flags_between(state, job, start, end)
  if flags.size > max_flags_accepted {
    fail error.conflict("that range has more than 1,000 open flags", code: "too_many_flags")
  }

  accept_each(edit state, edit tx, flags, reason)
  state.baseline_from.put(job, max(start, state.baseline_from.get(job) else start))
  state.runs.get(id) else panic("no run is ever removed")
}

fn accept_each(edit state: State, edit tx: Tx, flags: [Text], reason: Reason) {
  proved require every id in flags { state.runs.row(id) is some(run) and is_open(run) }

  claim identical(state, State { ..old state, runs: state.runs })
  claim tx.user_id == (old tx).user_id
  claim if not flags.is_empty() { tx.members.get(tx.user_id) is not none }
  claim every id: Text {
    if flags.has(id) {
      is_accepted_as(old state, state, id, tx.user_id, reason)
    } else {
      state.runs.row(id) == (old state).runs.row(id)
    }
  }

  for flag in flags {
    invariant tx.user_id == (old tx).user_id

    settlement = Settlement.by_caller(edit tx, :accepted(reason))
    _ = state.runs.update(flag, run => run.settlement = settlement)
  }
}

spec fn is_open(run: Run) -> Bool { run.verdict is :flagged(_) and run.settlement is none }

spec fn is_accepted(run: Run) -> Bool { run.settlement?.outcome is some(:accepted(_)) }

spec fn is_open_between(state: State, id: Text, job: Str, start: Moment, end: Moment) -> Bool {
  state.runs.row(id) is some(run)
    and is_open(run)
    and run.report.job == job
    and start <= run.report.started_at <= end
}

spec fn is_accepted_as(
  before: State,
  after: State,
  id: Text,
  engineer_id: Str,
  reason: Reason,
) -> Bool {
  before.runs.row(id) is some(was)
    and after.runs.row(id) is some(run)
    and run.report == was.report
    and run.verdict == was.verdict
    and run.settlement is some(settlement)
    and settlement.engineer_id == engineer_id
    and settlement.outcome == :accepted(reason)
}

spec fn can_accept(state: State, id: Text, through: Text) -> Bool {
  first = state.runs.row(id) else return false
  last = state.runs.row(through) else return false
  Report { job, started_at: start, .. } = first.report
  if last.report.job != job or last.report.started_at < start { return false }
  is_accepted(first)
    or (is_open(first)
      and open_flags_between(state, job, start, last.report.started_at).size <= 1_000)
}

fn end_of_range(state: State, first: Report, through: Str) -> Moment {
  if state.runs.get(through)?.report is some(last)
      and last.job == first.job
      and last.started_at >= first.started_at {
    return last.started_at
  }

  fail error.bad_request("through must be this run, or a later one of its job", code: "bad_through")
}

// Their ids, oldest start first. It stops at one more than can be accepted.
fn open_flags_between(state: State, job: Str, start: Moment, end: Moment) -> List<Text> {
  claim every id in result { state.runs.row(id) is some(run) and is_open(run) }
  claim every id in result { state.runs.row(id) is some(run) and run.report.job == job }
  claim every id in result {
    state.runs.row(id) is some(run) and start <= run.report.started_at <= end
  }

  claim if result.size <= max_flags_accepted {
    every id: Text {
      if is_open_between(state, id, job, start, end) { result.has(id) }
    }
  }

  open = state.runs.all_by(it => it.open_by_job)
  open.from((job, start)).through((job, end)).limit(max_flags_accepted + 1).keys()
}

// An open flag can be settled in any way, a settled one only as it was, and no other run at all.
spec fn can_be(run: Run, outcome: Outcome) -> Bool {
  settled = run.settlement else return run.verdict is :flagged(_)
  (settled.outcome is :cleared and outcome is :cleared)
    or (settled.outcome is :confirmed(_) and outcome is :confirmed(_))
    or (settled.outcome is :accepted(_) and outcome is :accepted(_))
}

fn check_can_settle(run: Run, outcome: Outcome) {
  if not run.was_flagged() {
    fail error.conflict("this run wasn't flagged", code: "not_flagged")
  }

  settled = run.settlement else return
  match (settled.outcome, outcome) {
    (:cleared, :cleared) | (:confirmed(_), :confirmed(_)) | (:accepted(_), :accepted(_)) => {}
    else => fail error.conflict("this flag was settled in another way", code: "already_settled")
  }
}
