// Checks the built server on real sockets and files, with the longest name, the largest window and
// the longest duration. It runs in an empty folder, with the program's path in PROGRAM, a free port
// in PORT, and its address in URL.
import csv
import exec
import json { Json }
import settings
import tasks
import web

data Login is Json { name: Text, password: Text }
data Session is Json { token: Text }
data NewKey is Json { label: Text, password: Text }
data Key is Json { key: Text }
data Report is Json { job: Text, started_at: Moment, duration_ms: Int }
data Baseline is Json { runs: Int, median_ms: Int, mad_ms: Int }
data Run is Json { status: Text }
data Job is Json { runs: Int, baseline: Baseline }

const job = "j".repeat(200)
const window = 1_000
const longest_ms = 1_000_000_000_000
const schedulers = 20
const slow_runs_each = 100

const admin = Login { name: "root", password: "a long password" }

// Starts the server, and waits until it says that it's ready.
fn start() -> exec.Child {
  program = settings.program("PROGRAM") else panic("PROGRAM isn't set")
  options = exec.Start {
    output: :pipe,
    error: :inherit,
    settings: [
      exec.EnvVar { name: "ADMIN_NAME", value: "root" },
      exec.EnvVar { name: "ADMIN_PASSWORD", value: "a long password" },
    ],
    overrides: exec.any_environment(),
  }

  :started(server) = exec.start(program, options) else panic("the server didn't start")
  if Exec.stream(server, :output)?.next() is none { panic("the server didn't start") }
  server
}

fn report(scheduler: web.Client, hour: Int, duration_ms: Int) -> Run {
  started_at = Moment.epoch() + hour * 1h
  scheduler.post_json<Run>("/runs", json.encode(Report { job, started_at, duration_ms }))
}

fn main() {
  url = settings.url("URL") else panic("URL isn't set")
  var server = start(), engineer = web.Client { site: web.site(url) }
  engineer.auth =
    web.bearer_from_secret(engineer.post_json<Session>("/login", json.encode(admin)).token, url)
  key = engineer.post_json<Key>("/keys", json.encode(NewKey {
    label: "cron",
    password: admin.password,
  })).key

  scheduler = web.Client { site: web.site(url), auth: web.bearer_from_secret(key, url) }

  policy = `{"threshold":5,"window":1000,"min_history":1000}`
  _ = engineer.request("/job?name={job}", web.Request {
    method: "PUT",
    body: :bytes("application/json", policy.bytes),
  })

  for hour in 0..window { _ = report(scheduler, hour, 2 * hour) }

  // A burst that's twice as long as the window, from many schedulers at once.
  _ = tasks.map_index(schedulers, i => {
    for n in 0..slow_runs_each {
      run = report(scheduler, window + i * slow_runs_each + n, longest_ms)
      if run.status != "flagged" { panic("a slow run wasn't flagged") }
    }
  })

  // It's all really on the disk.
  _ = exec.stop(server, :kill, 0s)
  server = start()
  slow_runs = schedulers * slow_runs_each
  expected = Job {
    runs: window + slow_runs,
    baseline: Baseline { runs: window, median_ms: 999, mad_ms: 500 },
  }

  if engineer.get_json<Job>("/job?name={job}") != expected { panic("the job's history is wrong") }

  sheet = engineer.get("/flags.csv?from=1970-01-01&to=1970-12-31").text()
  if csv.rows(sheet, ',').size != 1 + slow_runs { panic("the sheet doesn't have every flag") }
  if exec.stop(server, :term, 10s) is not :exited(0) { panic("the server didn't stop cleanly") }
}
