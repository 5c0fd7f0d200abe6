// The spreadsheet of a period's flagged runs, for the weekly review.
import csv
import error
import time
import server/http { SignedIn }
import server/saved_state { Database }
import server/sheets
import server/slots
import server/verbs { Verbs }
import ./state { database, Run, State }
import ./views { RunView }

pub fn add_routes(edit router: http.Router<Text>) { router.stream("GET /flags.csv", download) }

// A sheet is sent in pieces, so that its size isn't limited by the server's spare memory.
const rows_at_once = 500

// Downloads share their slots with the dashboards' polls, so no one engineer may take them all.
const downloads = slots.Limit { name: "downloads", max_per_key: 20 }

// Without this, Excel shows letters outside ASCII wrongly.
const byte_order_mark: Str = "\u{feff}"

// The days on which the runs started, in UTC. Both are included.
data Period is http.Query { from: time.Date, to: time.Date }

table Column       | format: csv.ColumnFormat {
  job              | :words
  started_at       | :general
  status           | :general
  duration_ms      | :general
  median_ms        | :general
  mad_ms           | :general
  mads_from_median | :general
  threshold        | :general
  baseline_runs    | :general
  cleared_by       | :words
  cleared_at       | :general
  run_id           | :codes
  confirmed_by     | :words
  confirmed_at     | :general
  reason           | :words
}

fn cell(run: RunView, column: Column) -> Text {
  match column {
    :job => run.job
    :started_at => "{run.started_at}"
    :status => run.status.name
    :duration_ms => "{run.duration_ms}"
    :median_ms => or_blank(run.baseline?.median_ms)
    :mad_ms => or_blank(run.baseline?.mad_ms)
    :mads_from_median => or_blank(run.mads_from_median)
    :threshold => or_blank(run.threshold)
    :baseline_runs => or_blank(run.baseline?.runs)
    :cleared_by => or_blank(run.cleared_by)
    :cleared_at => or_blank(run.cleared_at)
    :run_id => run.id
    :confirmed_by => or_blank(run.confirmed_by)
    :confirmed_at => or_blank(run.confirmed_at)
    :reason => or_blank(run.reason)
  }
}

fn or_blank<T: Shown>(value: T?) -> Text {
  if value is some(shown) { "{shown}" } else { "" }
}

// Where a flag comes in the sheet: its run's start, and then its id.
type Place = (Moment, Text)

// Returns the period's first moment, and the first one after it.
fn Period.bounds(self) -> (Moment, Moment) {
  claim every moment: Moment { (result.0 <= moment < result.1) == @covers(moment) }

  (@from.start_of_day(), @to.start_of_day() + 24h)
}

spec fn Period.covers(self, moment: Moment) -> Bool {
  @from.day_number() <= moment.micros().floor_div(86_400_000_000) <= @to.day_number()
}

// The ids of the next flagged runs that come after `last`, and started before `end`. Settled flags
// are included, since the review also needs to see what each turned out to be.
fn next_flags(state: State, last: Place, end: Moment) -> List<Text> {
  claim result.size <= rows_at_once
  claim every id in result {
    state.runs.row(id) is some(run) and is_due(id, run, last, end)
  }

  // A flag is only left for later if this piece is full, and ends before it.
  claim every id: Text {
    if state.runs.row(id) is some(run) and is_due(id, run, last, end) and not result.has(id) {
      result.size == rows_at_once
        and state.runs.row(result[result.size - 1]) is some(other)
        and (other.report.started_at, result[result.size - 1]) < (run.report.started_at, id)
    }
  }

  state.runs.all_by(it => it.flags).after(last).before(end).limit(rows_at_once).keys()
}

spec fn is_due(id: Text, run: Run, last: Place, end: Moment) -> Bool {
  run.verdict is :flagged(_) and last < (run.report.started_at, id) and run.report.started_at < end
}

fn download(caller: SignedIn<Text>, edit out: http.Stream, period: Period) {
  error.check(period.from <= period.to, "from is later than to", code: "bad_period")
  file =
    http.bytes(200, sheets.content_type, []).as_attachment("flags-{period.from}-to-{period.to}.csv")
  slots.try_run(downloads, caller.id, () => out.send_with(file, to => write_sheet(period, edit to)))
    else fail error.new(429, "too many of your downloads are under way", code: "too_many_downloads")
}

// A flag keeps its place for good, so one that was saved before the download began gets one row,
// whatever is saved between the pieces.
fn write_sheet(period: Period, edit to: http.BodyWriter) {
  // Each row is a saved flag of the period.
  claim before add_row(_, row) {
    period.covers(row.started_at)
      and any Database<State>.state(_) returned state { has_flag(state, place_of(row)) }
  }

  // The rows are in order, and none comes twice.
  claim before add_row(_, row) { follows_every_row(place_of(row)) }

  // No flag of the period is left out, unless it was saved during the download. The store never
  // makes an empty id.
  claim if succeeds {
    every place: Place {
      if period.covers(place.0) and place.1 != "" and was_there_throughout(place) { has_row(place) }
    }
  }

  // No rows are left in the writer, and all the text that's taken from it is sent.
  claim if succeeds {
    after add_row(_, _) returned _ { csv.Writer.take_text called }
  }

  claim if succeeds {
    after csv.Writer.take_text(_) returned text { http.BodyWriter.add(b: text.bytes) returned _ }
  }

  var sheet = csv.Writer.for_people(',', Column.all.map(column => column.format))
  sheet.write_row(Column.all.map(column => "{column.name}"))
  to.add(byte_order_mark)

  (start, end) = period.bounds()
  var last: Place = (start, "")
  loop {
    invariant start <= last.0 and has_no_row_after(last)
    invariant every place: Place {
      if (start, "") < place <= last and was_there_throughout(place) { has_row(place) }
    }

    // The state isn't held while a slow client reads.
    next = add_piece(edit sheet, database.state(), last, end)
    to.add(sheet.take_text())
    last = next else return
    if to.still_signed_in() is not :yes { fail error.new(401, code: "signed_out") }
  }
}

// Adds the rows that follow `last`. Returns the place of the final one, if there may be more.
fn add_piece(edit sheet: csv.Writer, state: State, last: Place, end: Moment) -> Place? {
  claim before add_row(_, row) {
    has_flag(state, place_of(row)) and last < place_of(row) and row.started_at < end
  }

  claim before add_row(_, row) { follows_every_row(place_of(row)) }
  claim if result is some(final) { last < final and has_no_row_after(final) }
  claim every place: Place {
    if has_flag(state, place) and last < place and place.0 < end {
      has_row(place) or (result is some(final) and final < place)
    }
  }

  ids = next_flags(state, last, end)
  var final = copy last
  for at, id in ids {
    invariant last <= final and has_no_row_after(final)
    invariant if at > 0 {
      last < final and final.1 == ids[at - 1] and has_flag(state, final)
    }

    invariant every i in 0..at {
      state.runs.row(ids[i]) is some(run) and has_row((run.report.started_at, ids[i]))
    }

    row = RunView.of(id, state.runs.get(id) else panic("next_flags only gives saved runs"))
    place: Place = (row.started_at, row.id)

    // The store's claims don't say that a walk by an index gives each row only once.
    if place <= final {
      panic("a flag is in the index once, in the order of its place")
    }

    add_row(edit sheet, row)
    final = place
  }

  if ids.size == rows_at_once { final } else { none }
}

fn add_row(edit sheet: csv.Writer, run: RunView) {
  sheet.write_row(Column.all.map(column => cell(run, column)))
}

spec fn place_of(row: RunView) -> Place { (row.started_at, row.id) }

spec fn has_flag(state: State, place: Place) -> Bool {
  state.runs.row(place.1) is some(run)
    and run.verdict is :flagged(_)
    and run.report.started_at == place.0
}

// The rest are about the calls that have been made so far.
spec fn was_there_throughout(place: Place) -> Bool {
  every Database<State>.state(_) returned state { has_flag(state, place) }
}

spec fn has_row(place: Place) -> Bool {
  any add_row(_, row) returned _ { place_of(row) == place }
}

spec fn follows_every_row(place: Place) -> Bool {
  every add_row(_, row) returned _ { place_of(row) < place }
}

spec fn has_no_row_after(place: Place) -> Bool {
  every add_row(_, row) returned _ { place_of(row) <= place }
}
