// A server whose runs take about half of its memory can still export them, even while
// other downloads have stalled.
import tasks
import web
import ./served { longest_ms, report }
import ./sheet { Sheet }

const job = "\"".repeat(200)
const schedulers = 50
const flags_each = 2_000
const max_downloads = 20

const path: Url = "/flags.csv?from=1970-01-01&to=1970-01-01"
const whole = web.Request { max_body: 1 << 30 }

fn main() {
  server = served.start(memory: "128M")
  (engineer, scheduler) = served.sign_in()
  served.configure(engineer, job, `{"threshold":5,"window":1,"min_history":1}`)
  _ = report(scheduler, job, 0s, 0)
  _ = tasks.map_index(schedulers, i => {
    for n in 0..flags_each {
      _ = report(scheduler, job, (1 + i * flags_each + n) * 1ms, longest_ms)
    }
  })

  // The sheet is far larger than a socket's buffers, so these stay under way.
  var stalled = List<web.Call>()
  for _ in 1..max_downloads { stalled.push(engineer.open(path, whole)) }
  if Sheet(engineer.request(path, whole).text()).rows.size != schedulers * flags_each {
    panic("the sheet doesn't have every flag")
  }

  stalled.push(engineer.open(path, whole))
  if engineer.send(path, whole).status() != 429 { panic("an engineer has too many downloads") }
  _ = report(scheduler, job, 48h, 0)

  _ = engineer.request("/logout", web.Request { method: "POST" })
  for call in take stalled {
    if is_sent_whole(call) { panic("a download outlasted its session") }
  }

  served.stop(server)
}

fn is_sent_whole(take call: web.Call) -> Bool {
  loop {
    if (call.next_text() catch _ { return false }) is none { return true }
  }
}
