// These tests break each rule in `State.rules` on purpose. The routes never do, so nothing else
// would notice if a rule were weakened or removed.
import ./scoring { Baseline }

const used = Comparison { baseline: Baseline { runs: 3, median_ms: 5, mad_ms: 0 }, threshold: 5 }

fn new_run(job: JobName, verdict: Verdict) -> Run {
  Run { report: Report { job, started_at: Moment.epoch(), duration_ms: 9 }, verdict }
}

// Returns the name of the rule that the edit breaks, or "". It starts from one flagged run.
fn broken_by(make_edit: fn(edit State)) -> Text {
  var before = State {}
  before.runs.insert("slow", new_run("backup", :flagged(used)))
  var after = copy before, tx = saved_state.fake_tx("ann", Moment.epoch())
  make_edit(edit after)
  saved_state.run_rules(before, after, edit tx)
  tx.broken_rule.map(broken => "{broken.text()}") else ""
}

test "a run is never rewritten or removed" {
  rule = "a run is never rewritten or removed"
  expect broken_by(state => state.runs.insert("new", new_run("etl", :unscored))) == ""
  expect broken_by(state => state.runs.remove("slow")) == rule
  expect broken_by(state => _ = state.runs.update("slow", run => run.report.duration_ms = 5))
    == rule
  expect broken_by(state => state.runs.put("slow", new_run("backup", :normal(used)))) == rule
}
