// A server whose runs take about half of its memory can still export them.
import csv
import tasks
import web
import ./served { longest_ms, report }

const job = "\"".repeat(200)
const schedulers = 50
const flags_each = 2_000

fn main() {
  server = served.start(memory: "128M")
  (engineer, scheduler) = served.sign_in()
  served.configure(engineer, job, `{"threshold":5,"window":1,"min_history":1}`)
  _ = report(scheduler, job, 0s, 0)
  _ = tasks.map_index(schedulers, i => {
    for n in 0..flags_each {
      _ = report(scheduler, job, (1 + i * flags_each + n) * 1ms, longest_ms)
    }
  })

  sheet =
    engineer.request("/flags.csv?from=1970-01-01&to=1970-01-01", web.Request { max_body: 1 << 30 })
  if csv.rows(sheet.text(), ',').size != 1 + schedulers * flags_each {
    panic("the sheet doesn't have every flag")
  }

  served.stop(server)
}
