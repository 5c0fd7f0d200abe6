// The stored data, and the rules that every change to it follows.
import json { Json }
import time
import server/saved_state { Tx }
import server/store
import ./history
import ./scoring { Comparison, Millis, Policy, Verdict }

pub type JobName = Text where is_short_line(it), "must be 1 to 200 bytes of printable text"
pub type Reason = Text where is_short_line(it), "must be 1 to 200 bytes of printable text"

fn is_short_line(text: Str) -> Bool {
  1 <= text.size <= 200 and not text.chars.any(char => char.is_unsafe_to_print())
}

// What a scheduler says about a run that has finished.
pub data Report { job: JobName, started_at: Moment, duration_ms: Millis }
pub Report is Json

// A Moment reaches further than the dates that an export's period is given in.
pub fn Report.has_date(self) -> Bool {
  time.DayNumber.of(@started_at.micros().floor_div(86_400_000_000)) is not none
}

// What a flag turned out to be: a false alarm, a real incident, or part of a lasting change.
pub type Outcome = cleared | confirmed(Reason) | accepted(Reason)

// Who settled a flag, and how. Their name is kept for after their account has gone.
pub data Settlement {
  id: Text,
  engineer_id: Text,
  engineer_name: Text,
  at: Moment,
  outcome: Outcome = :cleared,  // Earlier releases could only clear a flag, and saved no outcome.
}

// A settlement in the name of the change's caller, with the feed's next id.
pub fn Settlement.by_caller(edit tx: Tx, outcome: Outcome) -> Settlement {
  engineer = tx.members.get(tx.user_id) else panic("only a member's route settles a flag")
  Settlement {
    id: tx.new_id(),
    engineer_id: tx.user_id,
    engineer_name: engineer.name,
    at: tx.now,
    outcome,
  }
}

pub data Run { report: Report, verdict: Verdict, settlement: Settlement? = none }
  where settlement is none or verdict is :flagged(_)

pub Run is store.Row { settlement as "clearance" }

// This stays true once the flag has been settled.
pub fn Run.was_flagged(self) -> Bool { @verdict is :flagged(_) }

pub fn Run.has_open_flag(self) -> Bool { @was_flagged() and @settlement is none }

// Whether the run was never flagged, or has been cleared or accepted. That isn't enough to be in a
// baseline, which also leaves out runs from before `baseline_from`. See baselines.stet.
fn Run.is_trusted(self) -> Bool {
  settlement = @settlement else return not @was_flagged()
  match settlement.outcome {
    :cleared | :accepted(_) => true
    :confirmed(_) => false
  }
}

pub data RunIndexes {
  by_job: store.Index<(Text, Moment)>,

  // For counting a job's runs. A proof knows how many rows have one key, but not a range of keys.
  job: store.Index<Text>,

  // The trusted runs, including those from before `baseline_from`. With an index of its own,
  // finding a window doesn't slow down during a long burst of flagged runs.
  trusted: store.Index<(Text, Moment)>,

  // These two are by start time, across all jobs. The id lets a sheet go on from within a tie.
  flags: store.Index<(Moment, Text)>,
  open_flags: store.Index<Moment>,

  // So that an acceptance finds its flags without reading the runs between them.
  open_by_job: store.Index<(Text, Moment)>,

  // The ids of flagged runs and of settlements, which sort in the order that they were saved.
  events: store.Index<Text>,
}

pub RunIndexes is store.Indexes<Text, Run> {
  fn add_keys(edit self, id: Text, run: Run) {
    Report { job, started_at, .. } = run.report
    @by_job.add_unique((job, started_at))
    @job.add(job)
    if run.was_flagged() {
      @flags.add((started_at, id))
      @events.add(id)
    }

    if run.settlement is some(settlement) { @events.add(settlement.id) }
    if run.is_trusted() { @trusted.add((job, started_at)) }
    if run.has_open_flag() {
      @open_flags.add(started_at)
      @open_by_job.add((job, started_at))
    }
  }
}

pub type State {
  pub jobs: store.Table<Text, Policy> = store.Table(),
  pub runs: store.Table<Text, Run, store.InMemory, RunIndexes> = store.Table(),

  // For each job that has an accepted change, the start of the run at which it last changed.
  pub baseline_from: store.Table<Text, Moment> = store.Table(),
}

pub State is store.Tables

pub const database = saved_state.Database<State>.new()

pub State is saved_state.Stored {
  keeps_members = true

  // This runs after every change, whichever route made it. If a rule is broken, nothing is saved.
  fn rules(before: State, after: State, edit tx: Tx) {
    // A new table won't compile until it's listed here.
    State { jobs: _, runs: _, baseline_from: _ } = after

    // A scheduler's key has no account.
    is_engineer = tx.members.get(tx.user_id) is not none

    // Runs.
    kept_no_rewrite =
      tx.keeps_rule("a run is never rewritten or removed", no_run_is_rewritten(before, after))
    proved require kept_no_rewrite

    kept_exportable_starts = tx.keeps_rule(
      "a new run starts on a day that can be exported",
      new_runs_have_dates(before, after),
    )
    proved require kept_exportable_starts

    // This is only proved, since testing it would score each run a second time.
    if not tx.skips_proof {
      proved require new_runs_have_due_verdicts(before, after)
    }

    // The feed.
    tx.guard_rule(
      "a new event sorts after all the earlier ones",
      new_events_sort_last(before, after),
    )

    // Settlements.
    kept_settled_once = tx.keeps_rule(
      "a flag is settled once, in the caller's name",
      only_settles_open_flags_as(tx.user_id, before, after),
    )
    proved require kept_settled_once

    kept_only_engineers_settle = tx.keeps_rule(
      "only an engineer settles a flag",
      is_engineer or saves_no_settlement(before, after),
    )
    proved require kept_only_engineers_settle

    // Each job's baseline_from.
    kept_baseline_from_never_goes_back = tx.keeps_rule(
      "a job's baseline_from never goes back",
      no_baseline_from_goes_back(before, after),
    )
    proved require kept_baseline_from_never_goes_back

    kept_only_engineers_move_baseline_from = tx.keeps_rule(
      "only an engineer moves a baseline_from",
      is_engineer or no_baseline_from_moves(before, after),
    )
    proved require kept_only_engineers_move_baseline_from

    // Settings.
    tx.guard_rule(
      "only an engineer chooses a job's settings",
      is_engineer or only_adds_default_settings(before, after),
    )
  }
}

fn no_run_is_rewritten(before: State, after: State) -> Bool {
  after.runs.all_changes(before.runs, (_, old_run, new_run) => {
    was = old_run else return true
    new_run is some(run) and run.report == was.report and run.verdict == was.verdict
  })
}

// This isn't a `where` on Report, since an earlier release could save a run that breaks it.
fn new_runs_have_dates(before: State, after: State) -> Bool {
  after.runs.all_changes(before.runs, (_, old_run, new_run) => {
    run = new_run else return true
    old_run is not none or run.report.has_date()
  })
}

spec fn new_runs_have_due_verdicts(before: State, after: State) -> Bool {
  every id: Text {
    if before.runs.row(id) is none and after.runs.row(id) is some(run) {
      run.verdict == history.verdict_due(before, run.report)
    }
  }
}

// A dashboard only asks for the events after its last one, so it would never see any other.
fn new_events_sort_last(before: State, after: State) -> Bool {
  after.runs.all_changes(before.runs, (id, old_run, new_run) => {
    run = new_run else return true
    was = old_run else return not run.was_flagged() or is_next_event(before, after, id)
    settlement = run.settlement else return true
    was.settlement is not none or is_next_event(before, after, settlement.id)
  })
}

fn is_next_event(before: State, after: State, id: Str) -> Bool {
  before.runs.all_by(it => it.events).from(id).limit(1).keys().is_empty()
    and after.runs.count_by(it => it.events, id) == 1
}

fn only_settles_open_flags_as(caller_id: Str, before: State, after: State) -> Bool {
  after.runs.all_changes(before.runs, (_, old_run, new_run) => {
    if new_run?.settlement == old_run?.settlement { return true }
    old_run is some(was) and was.has_open_flag() and new_run?.settlement?.engineer_id == caller_id
  })
}

fn saves_no_settlement(before: State, after: State) -> Bool {
  after.runs.all_changes(before.runs, (_, _, new_run) => new_run?.settlement is none)
}

fn no_baseline_from_goes_back(before: State, after: State) -> Bool {
  after.baseline_from.all_changes(before.baseline_from, (_, old_from, new_from) => {
    was = old_from else return true
    new_from is some(from) and was <= from
  })
}

fn no_baseline_from_moves(before: State, after: State) -> Bool {
  after.baseline_from.all_changes(before.baseline_from, (_, _, _) => false)
}

// A job's first report saves the default settings.
fn only_adds_default_settings(before: State, after: State) -> Bool {
  after.jobs.all_changes(before.jobs, (_, old_policy, new_policy) => {
    old_policy is none and new_policy == history.default_policy
  })
}
