// Checks the built server on real sockets and files, with the longest name, the largest window, the
// longest duration and the largest tolerance.
import exec
import json { Json }
import tasks
import ./served { Baseline, longest_ms, report }
import ./sheet { Sheet }

data Job is Json { runs: Int, baseline: Baseline }

const job = "j".repeat(200)
const window = 1_000
const schedulers = 20
const slow_runs_each = 100

fn main() {
  var server = served.start()
  (engineer, scheduler) = served.sign_in()
  served.configure(engineer, job, `{"threshold":5,"window":1000,"min_history":1000}`)
  for hour in 0..window { _ = report(scheduler, job, hour * 1h, 2 * hour) }

  // A burst that's twice as long as the window, from many schedulers at once.
  _ = tasks.map_index(schedulers, i => {
    for n in 0..slow_runs_each {
      status = report(scheduler, job, (window + i * slow_runs_each + n) * 1h, longest_ms)
      if status != "flagged" { panic("a slow run wasn't flagged") }
    }
  })

  // It's all really on the disk.
  _ = exec.stop(server, :kill, 0s)
  server = served.start()
  slow_runs = schedulers * slow_runs_each
  expected = Job {
    runs: window + slow_runs,
    baseline: Baseline { runs: window, median_ms: 999, mad_ms: 500 },
  }

  if engineer.get_json<Job>("/job?name={job}") != expected { panic("the job's history is wrong") }

  sheet = Sheet(engineer.get("/flags.csv?from=1970-01-01&to=1970-12-31").text())
  if sheet.rows.size != slow_runs { panic("the sheet doesn't have every flag") }

  settings = `{"threshold":5,"window":1000,"min_history":1000,"tolerance_ms":1000000000000}`
  served.configure(engineer, job, settings)
  if report(scheduler, job, (window + slow_runs) * 1h, longest_ms) != "normal" {
    panic("a run within the tolerance wasn't normal")
  }

  served.stop(server)
}
