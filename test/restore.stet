// Races two settlements on each of many jobs while runs are being reported, which puts the built
// server's log out of order. Then restores a backup, and repeats the log as README.md says.
import io
import json { Json }
import tasks
import web
import ./redo
import ./served { Baseline, report }

data Run is Json { id: Text, job: Text, status: Text }
data FlagPage is Json { flags: List<Run>, next: Text? }
data Job is Json { baseline: Baseline, baseline_from: Moment? }

// For each of the two races.
const jobs_each = 500

// Latest start first.
fn all_flags(engineer: web.Client) -> List<Run> {
  var flags = List<Run>(), cursor = ""
  loop {
    page = engineer.get_json<FlagPage>("/flags?include_cleared=true&limit=200&cursor={cursor}")
    flags += page.flags
    cursor = page.next else return flags
  }
}

fn all_jobs(engineer: web.Client) -> List<Job> {
  List.filled_by(2 * jobs_each, job => engineer.get_json<Job>("/job?name={job}"))
}

// One request accepts all three flags, as another confirms the middle one or accepts from it.
fn race(engineer: web.Client, scheduler: web.Client, job: Int, flags: [Run]) {
  [last, middle, first] = flags else panic("the job doesn't have three flags")
  _ = tasks.map_index(6, i => match i {
    0 if job < jobs_each => _ = served.settle(engineer, middle.id, "confirm", `{"reason":"disk"}`)
    0 => _ = served.accept(engineer, middle.id, last.id, "new index")
    1 => _ = served.accept(engineer, first.id, last.id, "new index")
    else => _ = report(scheduler, "busy", (6 * job + i) * 1m, 1_000)
  })
}

fn main() {
  var server = served.start()
  (engineer, scheduler) = served.sign_in()
  _ = tasks.map_index(2 * jobs_each, job => {
    served.configure(engineer, "{job}", `{"threshold":5,"window":5,"min_history":3}`)
    for day, seconds in [59, 60, 61, 84, 300, 86] {
      _ = report(scheduler, "{job}", day * 24h, seconds * 1_000)
    }
  })

  served.stop(server)
  io.make_folders("backup")
  for name in io.list_names("data") { io.save("backup/{name}", io.read("data/{name}")) }

  server = served.start(log: :file("log", :truncate))
  open = all_flags(engineer)
  for job in 0..2 * jobs_each {
    race(engineer, scheduler, job, open.filter(flag => flag.job == "{job}"))
  }

  (flags, jobs) = (all_flags(engineer), all_jobs(engineer))
  if not flags.any(flag => flag.status == "confirmed") { panic("no confirmation won its race") }
  served.stop(server)

  io.rename("data", "lost")
  io.rename("backup", "data")
  server = served.start()
  if all_flags(engineer) != open { panic("the backup wasn't restored") }
  log = io.read_text("log").lines().map(line => "{line}")
  for request in redo.requests(log, open.map(flag => flag.id)) {
    _ = served.settle(engineer, request.flag, request.action, request.body())
  }

  if all_flags(engineer) != flags { panic("a flag doesn't have the status that it had") }
  if all_jobs(engineer) != jobs { panic("a job doesn't have the baseline that it had") }
  served.stop(server)
}
