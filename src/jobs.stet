// The routes for jobs and their settings.
import error
import json { Json }
import server/http { Request, Response, SignedIn, WithSlashes }
import server/verbs { Verbs }
import ./scoring { Policy }
import ./state { database, JobName }

pub fn add_routes(edit router: http.Router<Text>) {
  // allow(mass-assignment): an engineer is meant to set every field of a Policy.
  router.write("PUT /jobs/:name*", set_policy)
}

data JobView is Json { name: Text, settings: Policy }

// A job can be configured before its first run. New settings only apply to later reports.
fn set_policy(
  caller: SignedIn<Text>,
  request: Request,
  name: WithSlashes,
  policy: Policy,
) -> Response {
  job = error.check_field("name", JobName.of(name.text), "isn't a valid job name")
  database.write(request, caller, (state, _) => {
    state.jobs.put(job, policy)
    http.json_of(200, JobView { name: job, settings: policy })
  })
}
