// These tests find each route by themselves, including any that's added later.
import server/access_test { Customer }
import server/request_search
import server/scenarios
import ./scenes {
  accept_flag, clear_flag, confirm_flag, logged_in, new_engineer, new_scheduler, report, warm_up,
  with_server,
}

with scenarios

// Every engineer shares the same data, so what's tested is each kind of caller's rights.
fn set_up(name: Str) -> Customer {
  (root, engineer, cron) = (logged_in("root"), new_engineer(name), new_scheduler("{name} cron"))
  _ = new_engineer("{name}-spare")
  job = "{name} backup"
  warm_up(cron, job)
  _ = clear_flag(engineer, report(cron, job, 4, 9_000))
  _ = report(cron, job, 5, 9_000)
  _ = confirm_flag(engineer, report(cron, job, 6, 9_000))
  change = report(cron, job, 7, 9_000)
  _ = accept_flag(engineer, change, change)
  for path in [
    "/job?name={job.percent_encode()}",
    "/runs?job={job.percent_encode()}",
    "/events?after=0",
    "/flags.csv?from=2027-01-01&to=2027-01-31",
  ] {
    expect engineer.get(path).status() == 200
  }

  Customer {
    people: [root, engineer, cron],
    refused: [
      (engineer, "/engineers/*"),
      (engineer, "/keys/*"),
      (engineer, "POST /runs"),
      (cron, "/* except /runs /login /healthz"),
    ],
  }
}

test "strangers see nothing, and engineers and schedulers keep to their own routes" {
  set_time_limit(5m)
  access_test.run(with_server, set_up, [:shared("/*")])
}

test "no sequence of requests breaks a rule, panics or gets a 500" (seed: request_search.Seed) {
  set_time_limit(5m)
  request_search.run(with_server, seed, set_up)
}
