// The route on which schedulers report finished runs.
import error
import server/http { Request, Response, SignedIn }
import server/verbs { Verbs }
import ./history
import ./scheduler_keys
import ./state { database, Report }
import ./views { RunView }

// Enough for a scheduler with the wrong time zone. A start that's further ahead is a mistake, and
// would stay in the job's window until that date had passed.
const max_clock_lead = 24h

pub fn add_routes(edit router: http.Router<Text>) {
  // allow(mass-assignment): a Report holds only what a scheduler is meant to send.
  router.with(scheduler_keys.only_schedulers, group => group.write("POST /runs", report_run))
}

// The run is scored in the change that saves it, so reports that arrive together take turns.
fn report_run(scheduler: SignedIn<Text>, request: Request, report: Report) -> Response {
  database.write(request, scheduler, (state, tx) => {
    // A scheduler that got no reply sends its report again, and the run mustn't count twice.
    if history.find(state, report) is some((id, run)) {
      if run.report != report {
        fail error.conflict("this run was reported with another duration", code: "already_reported")
      }

      return http.json_of(200, RunView.of(id, run))
    }

    is_plausible = report.started_at <= tx.now + max_clock_lead
    error.check(is_plausible, "started_at is more than a day in the future", code: "future_start")
    error.check(report.has_date(), "started_at isn't in the years 0 to 9999 UTC", code: "bad_start")

    id = tx.new_id()
    http.json_of(201, RunView.of(id, history.record(edit state, id, report)))
  })
}
