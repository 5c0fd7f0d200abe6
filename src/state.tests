// These tests break each rule in `State.rules` on purpose. The routes never do, so nothing else
// would notice if a rule were weakened or removed.
import ./scoring { Baseline }

const used = Comparison { baseline: Baseline { runs: 3, median_ms: 5, mad_ms: 0 }, threshold: 5 }
const lax = Policy { threshold: 1_000, window: 30, min_history: 10 }

fn new_run(job: JobName, verdict: Verdict) -> Run {
  Run { report: Report { job, started_at: Moment.epoch(), duration_ms: 9 }, verdict }
}

// Returns the name of the rule that the edit breaks, or "". It starts from one open flag and one
// cleared flag, and its latest event is "slow". The caller is "ann", who has no account.
fn broken_by(make_edit: fn(edit State)) -> Text {
  var before = State {}
  before.jobs.insert("backup", lax)
  before.runs.insert("slow", new_run("backup", :flagged(used)))
  before.runs.insert("cleared", Run {
    ..new_run("vacuum", :flagged(used)),
    settlement: settlement_by("bo", id: "earlier"),
  })

  before.baseline_from.insert("vacuum", Moment.epoch())

  var after = copy before, tx = saved_state.fake_tx("ann", Moment.epoch())
  make_edit(edit after)
  saved_state.run_rules(before, after, edit tx)
  tx.broken_rule.map(broken => "{broken.text()}") else ""
}

test "a run is never rewritten or removed" {
  rule = "a run is never rewritten or removed"
  expect broken_by(state => state.runs.insert("new", new_run("etl", :unscored))) == ""
  expect broken_by(state => state.runs.remove("slow")) == rule
  expect broken_by(state => _ = state.runs.update("slow", run => run.report.duration_ms = 5))
    == rule
  expect broken_by(state => state.runs.put("slow", new_run("backup", :normal(used)))) == rule
}

fn add_run_at(edit state: State, started_at: Moment) {
  report = Report { job: "etl", started_at, duration_ms: 9 }
  state.runs.insert("new", Run { report, verdict: :unscored })
}

test "a new run starts on a day that can be exported" {
  first = time.Date { year: 0, month: 1, day: 1 }.start_of_day()
  last = time.Date { year: 9999, month: 12, day: 31 }.start_of_day() + 24h - 1us
  for start in [first, last] {
    expect broken_by(state => add_run_at(edit state, start)) == ""
  }

  for start in [first - 1us, last + 1us] {
    expect broken_by(state => add_run_at(edit state, start))
      == "a new run starts on a day that can be exported"
  }
}

fn settlement_by(engineer_id: Str, id: Str = "then") -> Settlement {
  Settlement { id, engineer_id, engineer_name: "Ann", at: Moment.epoch() }
}

fn set_settlement(edit state: State, id: Str, settlement: Settlement?) {
  expect state.runs.update(id, run => run.settlement = settlement)
}

test "a flag is settled once, in the caller's name" {
  rule = "a flag is settled once, in the caller's name"
  expect broken_by(state => set_settlement(edit state, "slow", settlement_by("bo"))) == rule
  expect broken_by(state => set_settlement(edit state, "cleared", settlement_by("ann"))) == rule
  expect broken_by(state => set_settlement(edit state, "cleared", none)) == rule

  confirmed = Settlement { ..settlement_by("bo", id: "earlier"), outcome: :confirmed("why") }
  expect broken_by(state => set_settlement(edit state, "cleared", confirmed)) == rule

  // Its id comes after "slow", so that it keeps the feed's rule.
  born_cleared = Run { ..new_run("etl", :flagged(used)), settlement: settlement_by("ann") }
  expect broken_by(state => state.runs.insert("unseen", born_cleared)) == rule
}

test "a new event sorts after all the earlier ones" {
  rule = "a new event sorts after all the earlier ones"
  flagged = new_run("etl", :flagged(used))
  expect broken_by(state => state.runs.insert("then", flagged)) == ""
  expect broken_by(state => state.runs.insert("past", flagged)) == rule
  for id in ["past", "slow"] {
    expect broken_by(state => set_settlement(edit state, "slow", settlement_by("ann", id))) == rule
  }

  // A batch could end between two events that share an id.
  shares_an_id = broken_by(state => {
    state.runs.insert("then", flagged)
    set_settlement(edit state, "slow", settlement_by("ann", id: "then"))
  })

  expect shares_an_id == rule
}

test "a caller who has no account can't settle a flag" {
  broken = broken_by(state => set_settlement(edit state, "slow", settlement_by("ann")))
  expect broken == "only an engineer settles a flag"
}

test "a caller who has no account can only give a new job the default settings" {
  rule = "only an engineer chooses a job's settings"
  expect broken_by(state => state.jobs.put("etl", history.default_policy)) == ""
  expect broken_by(state => state.jobs.put("etl", lax)) == rule
  tolerant = Policy { ..history.default_policy, tolerance_ms: 1 }
  expect broken_by(state => state.jobs.put("etl", tolerant)) == rule
  expect broken_by(state => state.jobs.put("backup", history.default_policy)) == rule
  expect broken_by(state => state.jobs.remove("backup")) == rule
}

test "a caller who has no account can't move a job's baseline_from" {
  job = each("backup", "vacuum")
  expect broken_by(state => state.baseline_from.put(job, Moment.epoch() + 1us))
    == "only an engineer moves a baseline_from"
}

test "a job's baseline_from never goes back" {
  rule = "a job's baseline_from never goes back"
  expect broken_by(state => state.baseline_from.put("vacuum", Moment.epoch() - 1us)) == rule
  expect broken_by(state => state.baseline_from.remove("vacuum")) == rule
}
