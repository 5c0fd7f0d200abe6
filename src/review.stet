// The spreadsheet of a period's flagged runs, for the weekly review.
import csv
import error
import time
import server/http { Request, Response, SignedIn }
import server/sheets
import server/verbs { Verbs }
import ./state { database, Run, State }
import ./views { RunView }

pub fn add_routes(edit router: http.Router<Text>) {
  // The sheet is built in memory, and a long period can have hundreds of thousands of rows.
  router.with(http.Options { memory: 1 << 30 }, group => group.read("GET /flags.csv", download))
}

// The days on which the runs started, in UTC. Both are included.
data Period is http.Query { from: time.Date, to: time.Date }

table Column       | format: csv.ColumnFormat {
  job              | :words
  started_at       | :general
  status           | :general
  duration_ms      | :general
  median_ms        | :general
  mad_ms           | :general
  mads_from_median | :general
  threshold        | :general
  baseline_runs    | :general
  cleared_by       | :words
  cleared_at       | :general
  run_id           | :codes
}

fn cell(run: RunView, column: Column) -> Text {
  match column {
    :job => run.job
    :started_at => "{run.started_at}"
    :status => run.status.name
    :duration_ms => "{run.duration_ms}"
    :median_ms => or_blank(run.baseline?.median_ms)
    :mad_ms => or_blank(run.baseline?.mad_ms)
    :mads_from_median => or_blank(run.mads_from_median)
    :threshold => or_blank(run.threshold)
    :baseline_runs => or_blank(run.baseline?.runs)
    :cleared_by => or_blank(run.cleared_by)
    :cleared_at => or_blank(run.cleared_at)
    :run_id => run.id
  }
}

fn or_blank<T: Shown>(value: T?) -> Text {
  if value is some(shown) { "{shown}" } else { "" }
}

// The ids of the period's flagged runs, oldest start first. Cleared flags are included, since the
// review also needs to see the false alarms.
fn flags_in(state: State, period: Period) -> List<Text> {
  claim every id: Text {
    result.has(id)
      == (state.runs.row(id) is some(run) and run.verdict is :flagged(_) and period.covers(run))
  }

  (start, end) = (period.from.start_of_day(), period.to.start_of_day() + 24h)
  state.runs.all_by(it => it.flags).from(start).before(end).keys()
}

spec fn Period.covers(self, run: Run) -> Bool {
  day = run.report.started_at.micros().floor_div(86_400_000_000)
  @from.day_number() <= day <= @to.day_number()
}

fn download(_: SignedIn<Text>, request: Request, period: Period) -> Response {
  error.check(period.from <= period.to, "from is later than to", code: "bad_period")
  database.read(request, state => {
    var sheet = csv.Writer.for_people(',', Column.all.map(column => column.format))
    sheet.write_row(Column.all.map(column => "{column.name}"))
    for id in flags_in(state, period) {
      run = RunView.of(id, state.runs.get(id) else panic("flags_in only gives saved runs"))
      sheet.write_row(Column.all.map(column => cell(run, column)))
    }

    sheets.download("flags-{period.from}-to-{period.to}.csv", sheet)
  })
}
