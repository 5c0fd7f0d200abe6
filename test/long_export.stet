// Exports a period whose sheet doesn't fit in a request's usual memory, and reads the same flags
// from the feed. They're reported on many connections at once, so the server's cores take turns.
import csv
import json { Json }
import tasks
import web
import ./served { longest_ms, report }

// A sheet doubles each quote, so this name makes the longest rows, and it takes the fewest of them.
const job = "\"".repeat(200)
const schedulers = 100
const flags_each = 2_700
const flags = schedulers * flags_each

// A buffer doubles as it grows, so one past this size would need more than a request's 256 MiB.
const large_sheet_bytes = 128 << 20

fn main() {
  server = served.start()
  (engineer, scheduler) = served.sign_in()
  served.configure(engineer, job, `{"threshold":5,"window":1,"min_history":1}`)
  _ = report(scheduler, job, 0s, 0)
  _ = tasks.map_index(schedulers, i => {
    for n in 0..flags_each {
      status = report(scheduler, job, (1 + i * flags_each + n) * 1m, longest_ms)
      if status != "flagged" { panic("a slow run wasn't flagged") }
    }
  })

  exported = export(engineer)
  if follow_feed(engineer) != exported.sorted() { panic("the feed doesn't have the sheet's flags") }
  served.stop(server)
}

// Returns the ids in the sheet, which has to have one row for each minute, in order.
fn export(engineer: web.Client) -> List<Text> {
  sheet =
    engineer.request("/flags.csv?from=1970-01-01&to=1970-12-31", web.Request { max_body: 1 << 30 })
  if sheet.body.size <= large_sheet_bytes { panic("the sheet is small enough to build in memory") }

  var rows = csv.reader(sheet.text(), ','), ids = List<Text>()
  _ = rows.next()  // the header
  while rows.next() {
    [name, started_at, .., id, _confirmed_by, _confirmed_at, _reason] =
      rows.row else panic("a row is too short")
    minute = Moment.epoch() + (ids.size + 1) * 1m
    if name != job or started_at != "{minute}" { panic("a row is missing, or out of order") }
    ids.push(id.trim_prefix("'"))
  }

  if ids.size != flags { panic("the sheet doesn't have every flag") }
  ids
}

data Event is Json { id: Text }
data Batch is Json { events: List<Event>, next: Text }

fn follow_feed(engineer: web.Client) -> List<Text> {
  var ids = List<Text>(), position = "0"
  while ids.size < flags {
    batch = engineer.get_json<Batch>("/events?after={position}")
    if batch.events.is_empty() { panic("the feed doesn't have every flag") }
    ids += batch.events.map(event => event.id)
    position = batch.next
  }

  ids
}
