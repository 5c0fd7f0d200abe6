// These tests find each route by themselves, including any that's added later.
import json
import server/access_test { Customer }
import server/request_search
import server/scenarios { anonymous, checkpoint }
import ./scenes {
  Login, accept_flag, clear_flag, confirm_flag, logged_in, new_engineer, new_scheduler, report,
  warm_up, with_server,
}

with scenarios

// Every engineer shares the same data, so what's tested is each kind of caller's rights.
fn set_up(name: Str) -> Customer {
  (root, engineer, cron) = (logged_in("root"), new_engineer(name), new_scheduler("{name} cron"))
  _ = new_engineer("{name}-spare")
  job = "{name} backup"
  warm_up(cron, job)
  _ = clear_flag(engineer, report(cron, job, 4, 9_000))
  _ = report(cron, job, 5, 9_000)
  _ = confirm_flag(engineer, report(cron, job, 6, 9_000))
  change = report(cron, job, 7, 9_000)
  _ = accept_flag(engineer, change, change)
  for path in [
    "/job?name={job.percent_encode()}",
    "/runs?job={job.percent_encode()}",
    "/events?after=0",
    "/flags.csv?from=2027-01-01&to=2027-01-31",
  ] {
    expect engineer.get(path).status() == 200
  }

  Customer {
    people: [root, engineer, cron],
    refused: [
      (engineer, "/engineers/*"),
      (engineer, "/keys/*"),
      (engineer, "POST /runs"),
      (cron, "/* except /runs /login /healthz"),
    ],
  }
}

test "strangers see nothing, and engineers and schedulers keep to their own routes" {
  set_time_limit(5m)
  access_test.run(with_server, set_up, [:shared("/*")])
}

test "no sequence of requests breaks a rule, panics or gets a 500" (seed: request_search.Seed) {
  set_time_limit(5m)
  request_search.run(with_server, seed, set_up)
}

test "no route logs a key, a token or a password, wherever a caller puts it" {
  with_server(() => {
    (root, cron) = (logged_in("root"), new_scheduler())
    key = root.post("/keys", `{"label":"spare","password":"root password"}`).text_at("key")
    token = Login("root").send().text_at("token")
    since = checkpoint()
    for secret in [key, token, "a-mistyped-password"] {
      bodies = [
        json.object().put("name", secret).put("password", secret).finish(),
        json.object().put("label", secret).put("password", secret).finish(),
        json.object().put("password", secret).put("new_password", secret).finish(),
        json.object().put(secret, secret).finish(),
      ]

      for (method, pattern) in scenarios.served_routes() {
        if pattern == "/logout" { continue }  // That would end the admin's session.
        path = pattern.split('/').map(part => if part.starts_with(":") { secret } else { part })
        query = ["name", "job", "after", "cursor", "from"].map(name => "{name}={secret}")
        for client in [root, cron, anonymous()] {
          for body in bodies {
            _ = client.call(method, "{path.join("/")}?{query.join("&")}", body)
          }
        }
      }

      expect since.places_reached(secret).is_empty()
    }
  })
}

// An operator repeats these after restoring a backup.
test "the log has the id of each key that's revoked, engineer who's removed and flag that's cleared" {
  with_server(() => {
    (root, cron) = (logged_in("root"), new_scheduler())
    _ = new_engineer("ann")
    warm_up(cron, "backup")
    run = report(cron, "backup", 4, 9_000).text_at("id")
    key = root.get("/keys").text_at("keys.0.id")
    engineer = root.get("/engineers").text_at("engineers.1.id")

    since = checkpoint()
    expect root.post("/flags/{run}/clear", "").status() == 200
    expect root.delete("/keys/{key}").status() == 204
    expect root.delete("/engineers/{engineer}").status() == 204
    for id in [run, key, engineer] { expect since.places_reached(id) == [:log] }
  })
}
