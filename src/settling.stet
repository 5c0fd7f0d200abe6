// The three ways to settle a flag: clearing it, confirming it, and accepting a lasting change.
import error
import server/saved_state { Tx }
import ./state { Outcome, Reason, Report, Run, Settlement, State }

const max_flags_accepted = 1_000

// If the flag has already been settled the same way, the first settlement stands.
pub fn clear_or_confirm(edit state: State, id: Str, settlement: Settlement) -> Run {
  proved require settlement.outcome is not :accepted(_)

  claim succeeds
    == ((old state).runs.row(id) is some(was) and can_be_settled_as(was, settlement.outcome))
  claim if succeeds and (old state).runs.row(id) is some(was) {
    state.runs.row(id) == some(result)
      and result.report == was.report
      and result.verdict == was.verdict
      and result.settlement == some(was.settlement else settlement)
  }

  // No other run changes, and nor do any settings.
  claim state.runs.differs_only_at((old state).runs, id) and identical(state.jobs, (old state).jobs)
  claim identical(state.baseline_from, (old state).baseline_from)
  claim if fails { identical(state, old state) }

  var run = error.found(state.runs.get(id))
  check_can_settle(run, settlement.outcome)
  if run.has_open_flag() {
    run.settlement = settlement
    state.runs.put(id, run)
  }

  run
}

// An open flag can be settled in any way, a settled one only as it was, and no other run at all.
spec fn can_be_settled_as(run: Run, outcome: Outcome) -> Bool {
  settled = run.settlement else return run.verdict is :flagged(_)
  (settled.outcome is :cleared and outcome is :cleared)
    or (settled.outcome is :confirmed(_) and outcome is :confirmed(_))
    or (settled.outcome is :accepted(_) and outcome is :accepted(_))
}

fn check_can_settle(run: Run, outcome: Outcome) {
  if not run.was_flagged() {
    fail error.conflict("this run wasn't flagged", code: "not_flagged")
  }

  settled = run.settlement else return
  match (settled.outcome, outcome) {
    (:cleared, :cleared) | (:confirmed(_), :confirmed(_)) | (:accepted(_), :accepted(_)) => {}
    else => fail error.conflict("this flag was settled in another way", code: "already_settled")
  }
}

// Accepts that a job changed at the flag `id`. That settles its open flags from there to the run
// `through`, and leaves its earlier runs out of its baseline. If the flag has already been
// accepted, nothing changes.
pub fn accept(edit state: State, edit tx: Tx, id: Str, through: Str, reason: Reason) -> Run {
  spec before = old state
  claim if fails { identical(state, before) }
  claim identical(state.jobs, before.jobs)
  claim succeeds == can_accept(before, id, through)
  claim if succeeds { state.runs.row(id) == some(result) and is_accepted(result) }
  claim if before.runs.row(id) is some(was) and not is_open(was) { identical(state, before) }

  // Each open flag in the range is accepted, and no other run changes.
  claim if succeeds
      and before.runs.row(id) is some(first)
      and before.runs.row(through) is some(last)
      and is_open(first) {
    every other: Text {
      if is_open_between(
        before, other, first.report.job, first.report.started_at, last.report.started_at,
      ) {
        is_accepted_as(before, state, other, (old tx).user_id, reason)
      } else {
        state.runs.row(other) == before.runs.row(other)
      }
    }
  }

  // The job's baseline starts at this run, unless it already started later. No other job's moves.
  claim if succeeds and before.runs.row(id) is some(first) and is_open(first) {
    state.baseline_from.differs_only_at(before.baseline_from, first.report.job)
      and state.baseline_from.row(first.report.job) is some(from)
      and from >= first.report.started_at
      and (from == first.report.started_at
        or before.baseline_from.row(first.report.job) == some(from))
      and (before.baseline_from.row(first.report.job) else from) <= from
  }

  first = error.found(state.runs.get(id))
  Report { job, started_at: start, .. } = first.report
  end = end_of_range(state, first.report, through)
  check_can_settle(first, :accepted(reason))
  if not first.has_open_flag() { return first }

  flags = open_flags_between(state, job, start, end)
  if flags.size > max_flags_accepted {
    fail error.conflict("that range has more than 1,000 open flags", code: "too_many_flags")
  }

  accept_each(edit state, edit tx, flags, reason)
  state.baseline_from.put(job, max(start, state.baseline_from.get(job) else start))
  state.runs.get(id) else panic("no run is ever removed")
}

fn accept_each(edit state: State, edit tx: Tx, flags: [Text], reason: Reason) {
  proved require every id in flags { state.runs.row(id) is some(run) and is_open(run) }

  claim identical(state, State { ..old state, runs: state.runs })
  claim tx.user_id == (old tx).user_id
  claim if not flags.is_empty() { tx.members.get(tx.user_id) is not none }
  claim every id: Text {
    if flags.has(id) {
      is_accepted_as(old state, state, id, tx.user_id, reason)
    } else {
      state.runs.row(id) == (old state).runs.row(id)
    }
  }

  for flag in flags {
    invariant tx.user_id == (old tx).user_id

    settlement = Settlement.by_caller(edit tx, :accepted(reason))
    _ = state.runs.update(flag, run => run.settlement = settlement)
  }
}

spec fn is_open(run: Run) -> Bool { run.verdict is :flagged(_) and run.settlement is none }

spec fn is_accepted(run: Run) -> Bool { run.settlement?.outcome is some(:accepted(_)) }

spec fn is_open_between(state: State, id: Text, job: Str, start: Moment, end: Moment) -> Bool {
  state.runs.row(id) is some(run)
    and is_open(run)
    and run.report.job == job
    and start <= run.report.started_at <= end
}

spec fn is_accepted_as(
  before: State,
  after: State,
  id: Text,
  engineer_id: Str,
  reason: Reason,
) -> Bool {
  before.runs.row(id) is some(was)
    and after.runs.row(id) is some(run)
    and run.report == was.report
    and run.verdict == was.verdict
    and run.settlement is some(settlement)
    and settlement.engineer_id == engineer_id
    and settlement.outcome == :accepted(reason)
}

spec fn can_accept(state: State, id: Text, through: Text) -> Bool {
  first = state.runs.row(id) else return false
  last = state.runs.row(through) else return false
  Report { job, started_at: start, .. } = first.report
  if last.report.job != job or last.report.started_at < start { return false }
  is_accepted(first)
    or (is_open(first)
      and open_flags_between(state, job, start, last.report.started_at).size <= 1_000)
}

fn end_of_range(state: State, first: Report, through: Str) -> Moment {
  if state.runs.get(through)?.report is some(last)
      and last.job == first.job
      and last.started_at >= first.started_at {
    return last.started_at
  }

  fail error.bad_request("through must be this run, or a later one of its job", code: "bad_through")
}

// Their ids, oldest start first. It stops at one more than can be accepted.
fn open_flags_between(state: State, job: Str, start: Moment, end: Moment) -> List<Text> {
  claim every id in result { state.runs.row(id) is some(run) and is_open(run) }
  claim every id in result { state.runs.row(id) is some(run) and run.report.job == job }
  claim every id in result {
    state.runs.row(id) is some(run) and start <= run.report.started_at <= end
  }

  claim if result.size <= max_flags_accepted {
    every id: Text {
      if is_open_between(state, id, job, start, end) { result.has(id) }
    }
  }

  open = state.runs.all_by(it => it.open_by_job)
  open.from((job, start)).through((job, end)).limit(max_flags_accepted + 1).keys()
}
