// The routes for jobs, their settings and their runs. A job is named in the query, because a name
// such as ./nightly.sh can't be a segment of a path.
import error
import json { Json }
import server/http { Request, Response, SignedIn }
import server/verbs { Verbs }
import ./baselines
import ./history
import ./scoring { Baseline, Millis, Policy, RunCount, Threshold }
import ./state { database, JobName, State }
import ./views { PageSize, RunView }

pub fn add_routes(edit router: http.Router<Text>) {
  // A page works out up to 200 baselines of 1,000 runs each, which can take over the usual 250 ms.
  router.with(http.Options { cpu: 10s }, group => group.read("GET /jobs", list))
  router.read("GET /job", show)
  router.read("GET /runs", list_runs)
  router.write("PUT /job", set_policy)
}

// `baseline` is what the job's next run will be compared with, once it has enough history.
data JobView {
  name: Text,
  settings: Policy,
  runs: Size,
  baseline: Baseline?,
  baseline_from: Moment?,
}

JobView is Json { writes_null = true }

fn JobView.of(state: State, name: Str, policy: Policy) -> JobView {
  JobView {
    name,
    settings: policy,
    runs: history.run_count(state, name),
    baseline: Baseline.of(baselines.window(state, name, policy)),
    baseline_from: state.baseline_from.get(name),
  }
}

data Named is http.Query { name: JobName }
data Wanted is http.Query { cursor: Text = "", limit: PageSize = 50 }

data JobPage { jobs: List<JobView>, next: Text? }
JobPage is Json { writes_null = true }

fn list(_: SignedIn<Text>, request: Request, wanted: Wanted) -> JobPage {
  database.read(request, state => {
    page = state.jobs.all()
      .page(wanted.cursor, wanted.limit, (name, policy) => JobView.of(state, name, policy))
    JobPage { jobs: page.items, next: page.next }
  })
}

fn show(_: SignedIn<Text>, request: Request, job: Named) -> JobView {
  database.read(
    request,
    state => JobView.of(state, job.name, error.found(state.jobs.get(job.name))),
  )
}

data WantedRuns is http.Query { job: JobName, cursor: Text = "", limit: PageSize = 50 }

data RunPage { runs: List<RunView>, next: Text? }
RunPage is Json { writes_null = true }

fn list_runs(_: SignedIn<Text>, request: Request, wanted: WantedRuns) -> RunPage {
  database.read(request, state => {
    if not state.jobs.has(wanted.job) { fail error.not_found() }
    latest_first = state.runs.all_by(it => it.by_job).under(wanted.job).reversed()
    page = latest_first.page(wanted.cursor, wanted.limit, (id, run) => RunView.of(id, run))
    RunPage { runs: page.items, next: page.next }
  })
}

// Scripts from before there were tolerances leave that out, and mustn't undo it.
data Settings is Json {
  threshold: Threshold,
  window: RunCount,
  min_history: RunCount,
  tolerance_ms: Millis?,
}

fn Settings.applied_to(self, current: Policy) -> Policy {
  claim result.threshold == @threshold
  claim result.window == @window and result.min_history == @min_history
  claim if @tolerance_ms is some(sent) {
    result.tolerance_ms == sent
  } else {
    result.tolerance_ms == current.tolerance_ms
  }

  Policy {
    threshold: @threshold,
    window: @window,
    min_history: @min_history,
    tolerance_ms: @tolerance_ms else current.tolerance_ms,
  }
}

// A job can be configured before its first run. New settings only apply to later reports.
fn set_policy(caller: SignedIn<Text>, request: Request, job: Named, sent: Settings) -> Response {
  database.write(request, caller, (state, _) => {
    policy = sent.applied_to(state.jobs.get(job.name) else history.default_policy)
    state.jobs.put(job.name, policy)
    http.json_of(200, JobView.of(state, job.name, policy))
  })
}
