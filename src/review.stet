// The spreadsheet of a period's flagged runs, for the weekly review.
import csv
import error
import time
import server/http { SignedIn }
import server/sheets
import server/slots
import server/verbs { Verbs }
import ./state { database, Run, State }
import ./views { RunView }

pub fn add_routes(edit router: http.Router<Text>) { router.stream("GET /flags.csv", download) }

// A sheet is sent in pieces, so that its size isn't limited by the server's spare memory.
const rows_at_once = 500

// Downloads share their slots with the dashboards' polls, so no one engineer may take them all.
const downloads = slots.Limit { name: "downloads", max_per_key: 20 }

// Without this, Excel shows letters outside ASCII wrongly.
const byte_order_mark: Str = "\u{feff}"

// The days on which the runs started, in UTC. Both are included.
data Period is http.Query { from: time.Date, to: time.Date }

table Column       | format: csv.ColumnFormat {
  job              | :words
  started_at       | :general
  status           | :general
  duration_ms      | :general
  median_ms        | :general
  mad_ms           | :general
  mads_from_median | :general
  threshold        | :general
  baseline_runs    | :general
  cleared_by       | :words
  cleared_at       | :general
  run_id           | :codes
}

fn cell(run: RunView, column: Column) -> Text {
  match column {
    :job => run.job
    :started_at => "{run.started_at}"
    :status => run.status.name
    :duration_ms => "{run.duration_ms}"
    :median_ms => or_blank(run.baseline?.median_ms)
    :mad_ms => or_blank(run.baseline?.mad_ms)
    :mads_from_median => or_blank(run.mads_from_median)
    :threshold => or_blank(run.threshold)
    :baseline_runs => or_blank(run.baseline?.runs)
    :cleared_by => or_blank(run.cleared_by)
    :cleared_at => or_blank(run.cleared_at)
    :run_id => run.id
  }
}

fn or_blank<T: Shown>(value: T?) -> Text {
  if value is some(shown) { "{shown}" } else { "" }
}

// Where a flag comes in the sheet: its run's start, and then its id.
type Place = (Moment, Text)

// Returns the period's first moment, and the first one after it.
fn Period.bounds(self) -> (Moment, Moment) {
  claim every moment: Moment { (result.0 <= moment < result.1) == @covers(moment) }

  (@from.start_of_day(), @to.start_of_day() + 24h)
}

spec fn Period.covers(self, moment: Moment) -> Bool {
  @from.day_number() <= moment.micros().floor_div(86_400_000_000) <= @to.day_number()
}

// The ids of the next flagged runs that come after `last`, and started before `end`. Cleared flags
// are included, since the review also needs to see the false alarms.
fn next_flags(state: State, last: Place, end: Moment) -> List<Text> {
  claim result.size <= rows_at_once
  claim every id in result {
    state.runs.row(id) is some(run) and is_due(id, run, last, end)
  }

  // A flag is only left for later if this piece is full, and ends before it.
  claim every id: Text {
    if state.runs.row(id) is some(run) and is_due(id, run, last, end) and not result.has(id) {
      result.size == rows_at_once
        and state.runs.row(result[result.size - 1]) is some(other)
        and (other.report.started_at, result[result.size - 1]) < (run.report.started_at, id)
    }
  }

  state.runs.all_by(it => it.flags).after(last).before(end).limit(rows_at_once).keys()
}

spec fn is_due(id: Text, run: Run, last: Place, end: Moment) -> Bool {
  run.verdict is :flagged(_) and last < (run.report.started_at, id) and run.report.started_at < end
}

fn download(caller: SignedIn<Text>, edit out: http.Stream, period: Period) {
  error.check(period.from <= period.to, "from is later than to", code: "bad_period")
  file =
    http.bytes(200, sheets.content_type, []).as_attachment("flags-{period.from}-to-{period.to}.csv")
  slots.try_run(downloads, caller.id, () => out.send_with(file, to => write_sheet(period, edit to)))
    else fail error.new(429, "too many of your downloads are under way", code: "too_many_downloads")
}

// A flag keeps its place for good, so one that was saved before the download began gets one row,
// whatever is saved between the pieces.
fn write_sheet(period: Period, edit to: http.BodyWriter) {
  var sheet = csv.Writer.for_people(',', Column.all.map(column => column.format))
  sheet.write_row(Column.all.map(column => "{column.name}"))
  to.add(byte_order_mark)

  (start, end) = period.bounds()
  var last: Place = (start, "")
  loop {
    // The state isn't held while a slow client reads.
    next = add_piece(edit sheet, database.state(), last, end)
    to.add(sheet.take_text())
    last = next else return
    if to.still_signed_in() is not :yes { fail error.new(401, code: "signed_out") }
  }
}

// Adds the rows that follow `last`. Returns the place of the final one, if there may be more.
fn add_piece(edit sheet: csv.Writer, state: State, last: Place, end: Moment) -> Place? {
  runs = next_flags(state, last, end).map(id => {
    RunView.of(id, state.runs.get(id) else panic("next_flags only gives saved runs"))
  })

  for run in runs { sheet.write_row(Column.all.map(column => cell(run, column))) }
  final = try runs.get(rows_at_once - 1)
  (final.started_at, final.id)
}
