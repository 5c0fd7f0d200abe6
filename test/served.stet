// What the scripts share. Each runs in an empty folder, with the built program's path in PROGRAM, a
// free port in PORT, and its address in URL.
import exec
import json { Json }
import settings
import web

data Login is Json { name: Text, password: Text }
data Session is Json { token: Text }
data NewKey is Json { label: Text, password: Text }
data Key is Json { key: Text }
data Report is Json { job: Text, started_at: Moment, duration_ms: Int }
data Run is Json { status: Text }
data LastingChange is Json { reason: Text, through: Text }

pub data Baseline { runs: Int, median_ms: Int, mad_ms: Int }
pub Baseline is Json

pub const longest_ms = 1_000_000_000_000

const admin = Login { name: "root", password: "a long password" }

// Starts the server with this memory limit, and waits until it says that it's ready.
pub fn start(memory: Setting = "4G", take log: exec.Stdio = :inherit) -> exec.Child {
  program = settings.program("PROGRAM") else panic("PROGRAM isn't set")
  options = exec.Start {
    output: :pipe,
    error: log,
    settings: [
      exec.EnvVar { name: "ADMIN_NAME", value: "root" },
      exec.EnvVar { name: "ADMIN_PASSWORD", value: "a long password" },
      exec.EnvVar { name: "STET_MEMORY", value: memory },
    ],
    overrides: exec.any_environment(),
  }

  :started(server) = exec.start(program, options) else panic("the server didn't start")
  if Exec.stream(server, :output)?.next() is none { panic("the server didn't start") }
  server
}

pub fn stop(take server: exec.Child) {
  if exec.stop(server, :term, 10s) is not :exited(0) { panic("the server didn't stop cleanly") }
}

// Returns an engineer and a scheduler.
pub fn sign_in() -> (web.Client, web.Client) {
  url = settings.url("URL") else panic("URL isn't set")
  var engineer = web.Client { site: web.site(url) }
  engineer.auth =
    web.bearer_from_secret(engineer.post_json<Session>("/login", json.encode(admin)).token, url)
  new_key = NewKey { label: "cron", password: admin.password }
  key = engineer.post_json<Key>("/keys", json.encode(new_key)).key
  (engineer, web.Client { site: web.site(url), auth: web.bearer_from_secret(key, url) })
}

pub fn configure(engineer: web.Client, job: Str, policy: Str) {
  _ = engineer.request("/job?name={job}", web.Request {
    method: "PUT",
    body: :bytes("application/json", policy.bytes),
  })
}

// Reports a run that started this long after 1970 began, and returns its status.
pub fn report(scheduler: web.Client, job: Str, start_time: Duration, duration_ms: Int) -> Text {
  try_report(scheduler, job, start_time, duration_ms) else panic("the server is full")
}

// Like `report`, but returns none if the server is too full to save the run.
pub fn try_report(
  scheduler: web.Client,
  job: Str,
  start_time: Duration,
  duration_ms: Int,
) -> Text? {
  body = json.encode(Report { job, started_at: Moment.epoch() + start_time, duration_ms })
  request = web.Request { method: "POST", body: :bytes("application/json", body.bytes) }
  result = scheduler.send("/runs", request)
  if result.status() == 507 { return none }
  result.require_success(request).parse_json<Run>().status
}

// Returns the HTTP status.
pub fn accept(engineer: web.Client, id: Str, through: Str, reason: Str) -> Int {
  settle(engineer, id, "accept", json.encode(LastingChange { reason, through }))
}

// Returns the HTTP status.
pub fn settle(engineer: web.Client, id: Str, action: Str, body: Str) -> Int {
  request = web.Request { method: "POST", body: :bytes("application/json", body.bytes) }
  engineer.send("/flags/{id}/{action}", request).status() else panic("the server didn't answer")
}
