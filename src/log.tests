// What the log has to have, so that an operator can repeat it after restoring a backup, and what it
// must never have.
import json
import server/scenarios { anonymous, checkpoint }
import ./scenes {
  Login, accept_flag, confirm_flag, logged_in, new_engineer, new_scheduler, report, three_flags,
  warm_up, with_server,
}

with scenarios

test "the log has the id of each key that's revoked, engineer who's removed and flag that's cleared" {
  with_server(() => {
    (root, cron) = (logged_in("root"), new_scheduler())
    _ = new_engineer("ann")
    warm_up(cron, "backup")
    run = report(cron, "backup", 4, 9_000).text_at("id")
    key = root.get("/keys").text_at("keys.0.id")
    engineer = root.get("/engineers").text_at("engineers.1.id")

    since = checkpoint()
    expect root.post("/flags/{run}/clear", "").status() == 200
    expect root.delete("/keys/{key}").status() == 204
    expect root.delete("/engineers/{engineer}").status() == 204
    for id in [run, key, engineer] { expect since.places_reached(id) == [:log] }
  })
}

test "the log has the ids that a confirmation or an acceptance was given, and never a reason" {
  with_server(() => {
    root = logged_in("root")
    flags = three_flags(new_scheduler(), root)
    ids = flags.map(flag => flag.text_at("id"))
    (since, reason) = (checkpoint(), "payroll leaked")
    expect confirm_flag(root, flags[1], reason).status() == 200
    expect accept_flag(root, flags[0], flags[2], reason).status() == 200
    expect since.was_logged("flag {ids[1]} confirmed")
    expect since.was_logged("flag {ids[0]} accepted through {ids[2]}")

    // Repeats and refusals change nothing, so they leave no ids to repeat.
    later = checkpoint()
    for flag in flags {
      for text in [reason, "{reason}\n"] {
        _ = confirm_flag(root, flag, text)
        for through in flags { _ = accept_flag(root, flag, through, text) }
      }
    }

    expect ids.all(id => later.places_reached(id).is_empty())
    expect since.places_reached(reason).is_empty()
  })
}

test "no route logs a key, a token or a password, wherever a caller puts it" {
  with_server(() => {
    (root, cron) = (logged_in("root"), new_scheduler())
    key = root.post("/keys", `{"label":"spare","password":"root password"}`).text_at("key")
    token = Login("root").send().text_at("token")
    since = checkpoint()
    for secret in [key, token, "a-mistyped-password"] {
      bodies = [
        json.object().put("name", secret).put("password", secret).finish(),
        json.object().put("label", secret).put("password", secret).finish(),
        json.object().put("password", secret).put("new_password", secret).finish(),
        json.object().put(secret, secret).finish(),
      ]

      for (method, pattern) in scenarios.served_routes() {
        if pattern == "/logout" { continue }  // That would end the admin's session.
        path = pattern.split('/').map(part => if part.starts_with(":") { secret } else { part })
        query = ["name", "job", "after", "cursor", "from"].map(name => "{name}={secret}")
        for client in [root, cron, anonymous()] {
          for body in bodies {
            _ = client.call(method, "{path.join("/")}?{query.join("&")}", body)
          }
        }
      }

      expect since.places_reached(secret).is_empty()
    }
  })
}

test "an admin who tries to revoke a key by its text doesn't put it in the log" {
  with_server(() => {
    root = logged_in("root")
    key = root.post("/keys", `{"label":"cron","password":"root password"}`).text_at("key")
    since = checkpoint()
    expect root.delete("/keys/{key}").status() == 404
    expect since.places_reached(key).is_empty()
  })
}
