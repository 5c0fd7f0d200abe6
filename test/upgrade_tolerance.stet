// Starts on before_tolerance/, which was saved by the last build whose jobs had no tolerance.
//
// Its job sync has a threshold of 5, a window of 5 and a minimum history of 3. June 1 to 4 took
// 599,900, 600,000, 600,100 and 600,501 ms. Its job etl has an unscored run and then a normal one.
import io
import json { Json }
import time
import web
import ./served

const old_files = embed "before_tolerance/"

type Mads = Decimal(2)

data Run is Json { status: Text, tolerance_ms: Int? = none, mads_from_median: Mads? = none }
data Runs is Json { runs: List<Run> }
data Settings is Json { threshold: Mads, window: Int, min_history: Int, tolerance_ms: Int }
data Job is Json { settings: Settings }

// Oldest start first.
fn runs_of(engineer: web.Client, job: Str) -> List<Run> {
  engineer.get_json<Runs>("/runs?job={job}").runs.reversed()
}

fn main() {
  io.make_folders("data")
  for (name, bytes) in old_files { io.save("data/{name}", bytes) }
  var server = served.start()
  (engineer, scheduler) = served.sign_in()

  settings = Settings { threshold: 5, window: 5, min_history: 3, tolerance_ms: 0 }
  if engineer.get_json<Job>("/job?name=sync").settings != settings {
    panic("the settings aren't as they were saved, with a tolerance of 0")
  }

  unscored = Run { status: "unscored" }
  flagged = Run { status: "flagged", tolerance_ms: 0, mads_from_median: 5.01 }
  if runs_of(engineer, "sync") != [unscored, unscored, unscored, flagged]
      or runs_of(engineer, "etl") != [unscored, Run { status: "normal", tolerance_ms: 0 }] {
    panic("the runs aren't as they were saved")
  }

  served.configure(engineer, "sync", json.encode(Settings { ..settings, tolerance_ms: 1_000 }))
  june_5 = time.Date { year: 2026, month: 6, day: 5 }.start_of_day() + 2h
  _ = served.report(scheduler, "sync", june_5 - Moment.epoch(), 600_501)

  // Old and new runs are read back together.
  served.stop(server)
  server = served.start()
  tolerated = Run { status: "normal", tolerance_ms: 1_000, mads_from_median: 5.01 }
  if runs_of(engineer, "sync") != [unscored, unscored, unscored, flagged, tolerated] {
    panic("the tolerance didn't apply to just the new run")
  }

  served.stop(server)
}
