// Makes the largest acceptance on the built server: 1,000 flags among many other runs, with the
// longest name and reason. Then kills the server, and scores runs with the largest minimum history.
import exec
import json { Json }
import tasks
import web
import ./served { longest_ms, report }
import ./sheet { Sheet }

data Run is Json { id: Text }
data Page is Json { flags: List<Run> }

const job = "\"".repeat(200)
const reason = "\"".repeat(200)
const schedulers = 50
const runs_each = 1_000
const flags = 1_000
const runs_per_flag = schedulers * runs_each / flags

fn latest_flag(engineer: web.Client) -> Text { engineer.get_json<Page>("/flags").flags[0].id }

fn main() {
  var server = served.start()
  (engineer, scheduler) = served.sign_in()
  served.configure(engineer, job, `{"threshold":5,"window":1,"min_history":1}`)
  _ = report(scheduler, job, 0s, 0)
  _ = report(scheduler, job, 1ms, longest_ms)
  too_early = latest_flag(engineer)
  _ = report(scheduler, job, 2ms, longest_ms)
  first = latest_flag(engineer)

  // That's the first of the flags, and these have the rest.
  _ = tasks.map_index(schedulers, i => {
    for n in 0..runs_each {
      at = 1 + i * runs_each + n
      is_slow = at % runs_per_flag == 1 and at > 1
      _ = report(scheduler, job, at * 1s, if is_slow { longest_ms } else { 0 })
    }
  })

  last = latest_flag(engineer)
  if served.accept(engineer, too_early, last, reason) != 409 { panic("1,001 flags were taken") }
  if served.accept(engineer, first, last, reason) != 200 { panic("1,000 flags were refused") }

  _ = exec.stop(server, :kill, 0s)
  server = served.start()
  sheet = Sheet(engineer.get("/flags.csv?from=1970-01-01&to=1970-01-01").text())
  rows = sheet.columns(["status", "reason"])
  if rows.size != 1 + flags
      or rows[0] != "flagged|"
      or not rows[1..].all(row => row == "accepted|{reason}") {
    panic("the acceptance wasn't saved whole")
  }

  served.configure(engineer, job, `{"threshold":5,"window":1000,"min_history":1000}`)
  if report(scheduler, job, 24h, 1) != "flagged" { panic("a new run wasn't scored") }
  if report(scheduler, job, 1us, 1) != "unscored" { panic("a run before the change was scored") }
  served.stop(server)
}
