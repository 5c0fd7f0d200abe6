import server/scenarios { anonymous }
import server/two_worlds
import ./scenes {
  accept_flag, clear_flag, configure, confirm_flag, logged_in, new_engineer, new_scheduler, report,
  warm_up, with_server,
}

with scenarios

test "only a key can report a run, until it's revoked" {
  with_server(() => {
    (cron, root) = (new_scheduler(), logged_in("root"))
    expect report(each(anonymous(), root), "backup", 1, 5).status() == 401
    expect report(cron, "backup", 1, 5).status() == 201
    expect configure(cron, "backup").status() == 401

    listed = root.get("/keys")
    expect listed.text_at("keys.0.label") == "cron" and not listed.contains("key_")
    expect root.delete("/keys/{listed.text_at("keys.0.id")}").status() == 204
    expect report(cron, "backup", 2, 5).status() == 401
  })
}

test "a new key takes an admin and their password, and outlasts that password" {
  with_server(() => {
    (cron, ann, root) = (new_scheduler(), new_engineer("ann"), logged_in("root"))
    expect ann.post("/keys", `{"label":"x","password":"ann password"}`).status() == 403
    expect root.post("/keys", `{"label":"x","password":"a guess"}`).status() == 403

    change = `{"password":"root password","new_password":"another secret"}`
    expect root.post("/password", change).status() == 200
    expect report(cron, "backup", 1, 5).status() == 201
  })
}

test "nobody but an admin can tell that a key was made" {
  set_time_limit(5m)
  two_worlds.run(with_server, worlds => {
    (cron, ann, root) = (new_scheduler(), new_engineer("ann"), logged_in("root"))
    _ = worlds.secretly(
      owner: root,
      outsiders: [ann, cron, anonymous()],
      () => root.post("/keys", `{"label":"payroll","password":"root password"}`),
    )

    // The test can't make up a flag to settle.
    warm_up(cron, "backup")
    slow = report(cron, "backup", 4, 9_000)
    incident = report(cron, "backup", 5, 9_000)
    change = report(cron, "backup", 6, 9_000)
    for outsider in [anonymous(), cron, ann] {
      _ = clear_flag(outsider, slow)
      _ = confirm_flag(outsider, incident)
      _ = accept_flag(outsider, change, change)
    }
  })
}
