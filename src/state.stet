// The stored data, and the rules that every change to it follows.
import json { Json }
import server/saved_state { Tx }
import server/store
import ./scoring { Comparison, Millis, Policy, Verdict }

pub type JobName = Text where is_job_name(it), "must be 1 to 200 bytes of printable text"

fn is_job_name(name: Str) -> Bool {
  1 <= name.size <= 200 and not name.chars.any(char => char.is_unsafe_to_print())
}

// What a scheduler says about a run that has finished.
pub data Report { job: JobName, started_at: Moment, duration_ms: Millis }
pub Report is Json

pub data Run { report: Report, verdict: Verdict }

pub fn Run.is_flagged(self) -> Bool { @verdict is :flagged(_) }

pub data RunIndexes {
  by_job: store.Index<(Text, Moment)>,

  // The runs that may be in a baseline. With an index of its own, finding a window doesn't slow
  // down during a long burst of flagged runs.
  trusted: store.Index<(Text, Moment)>,
}

pub RunIndexes is store.Indexes<Text, Run> {
  fn add_keys(edit self, _id: Text, run: Run) {
    Report { job, started_at, .. } = run.report
    @by_job.add_unique((job, started_at))
    if not run.is_flagged() { @trusted.add((job, started_at)) }
  }
}

pub type State {
  pub jobs: store.Table<Text, Policy> = store.Table(),
  pub runs: store.Table<Text, Run, store.InMemory, RunIndexes> = store.Table(),
}

pub State is store.Tables

pub const database = saved_state.Database<State>.new()

pub State is saved_state.Stored {
  keeps_members = true

  // This runs after every change, whichever route made it. If a rule is broken, nothing is saved.
  fn rules(before: State, after: State, edit tx: Tx) {
    State { jobs: _, runs } = after  // A new table won't compile until it's listed here.

    history_is_fixed = runs.all_old_rows(before.runs, _ => false)
    kept_history = tx.keeps_rule("a run is never rewritten or removed", history_is_fixed)
    proved require kept_history
  }
}
