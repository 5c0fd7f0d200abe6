// Makes the costliest request to each route that reads runs, many times at once, on a server
// that's too full to take another report. Each has to get its whole answer.
//
// It can take over a minute, so the gate leaves it out. README.md says how to run it.
import tasks
import web
import /test/served { longest_ms, report }

// A full page of jobs, with the longest names and the largest windows.
const jobs = 200
const window = 1_000
const schedulers = 50
const readers = 20

fn job_name(i: Int) -> Text { i.zero_pad(3) + "\"".repeat(197) }

fn main() {
  server = served.start(memory: "256M")
  (engineer, scheduler) = served.sign_in()
  _ = tasks.map_index(jobs, i => add_job(engineer, scheduler, job_name(i)))
  flags = tasks.map_index(schedulers, turn => flag_until_full(scheduler, turn)).sum()

  // The windows grow last, since a report is much quicker with a small one.
  for i in 0..jobs {
    served.configure(engineer, job_name(i), `{"threshold":5,"window":1000,"min_history":1000}`)
  }

  // Each reply has to have this text so many times.
  (job, full_window, flag) = (job_name(0), "\"runs\":{window},", "flagged")
  reads: List<(Url, Str, Int)> = [
    ("/jobs?limit=200", full_window, jobs),
    ("/job?name={job}", full_window, 1),
    ("/runs?job={job}&limit=200", flag, 200),
    ("/flags?limit=200", flag, 200),
    ("/flags?limit=200&include_cleared=true", flag, 200),
    ("/events?after=0", flag, 100),
    ("/flags.csv?from=0000-01-01&to=9999-12-31", flag, flags),
  ]

  var failures = 0
  for i, (path, text, count) in reads {
    are_whole = tasks.map_index(readers, _ => {
      engineer.send(path, web.Request { max_body: 1 << 30 }) is :response(reply)
        and reply.status == 200
        and reply.text().count(text) == count
    })

    failed = are_whole.count(is_whole => not is_whole)
    if failed > 0 {
      Log.line("read {i} didn't get its whole answer, {failed} times of {readers}")
    }

    failures += failed
  }

  if failures > 0 { panic("a read didn't get its whole answer") }
  served.stop(server)
}

fn add_job(engineer: web.Client, scheduler: web.Client, job: Str) {
  served.configure(engineer, job, `{"threshold":5,"window":1,"min_history":1000}`)
  for n in 0..window { _ = report(scheduler, job, n * 1h, n) }
}

// Returns the number of flags. All the jobs' runs start together, so that pages end in ties.
fn flag_until_full(scheduler: web.Client, turn: Int) -> Int {
  var flags = 0
  loop {
    n = flags * schedulers + turn
    (job, start_time) = (job_name(n % jobs), (window + n / jobs) * 1h)
    if served.try_report(scheduler, job, start_time, longest_ms) is none { return flags }
    flags += 1
  }
}
