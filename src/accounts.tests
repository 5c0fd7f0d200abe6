import tasks
import server/scenarios { anonymous, as_user }
import ./scenes {
  clear_flag, configure, credentials, logged_in, new_engineer, new_scheduler, report, warm_up,
  with_server,
}

with scenarios

test "only an admin manages engineers" {
  with_server(() => {
    (ann, root) = (new_engineer("ann"), logged_in("root"))
    listed = root.get("/engineers")
    expect listed.int_at("engineers.size") == 2 and listed.text_at("engineers.1.name") == "ann"
    expect root.post("/engineers", credentials("ann")).status() == 409

    expect anonymous().post("/engineers", credentials("bo")).status() == 401
    expect ann.post("/engineers", credentials("bo")).status() == 403
    expect ann.get("/engineers").status() == 403
    expect ann.delete("/engineers/{listed.text_at("engineers.0.id")}").status() == 403
  })
}

test "a removed engineer is locked out, and the admin can't remove themselves" {
  with_server(() => {
    (ann, root) = (new_engineer("ann"), logged_in("root"))
    listed = root.get("/engineers")
    expect configure(ann, "backup").status() == 200
    expect root.delete("/engineers/{listed.text_at("engineers.1.id")}").status() == 204
    expect configure(ann, "backup").status() == 401
    expect anonymous().post("/login", credentials("ann")).status() == 401
    expect root.delete("/engineers/{listed.text_at("engineers.0.id")}").status() == 403
  })
}

test "an engineer can replace the password that the admin chose, and log out" {
  with_server(() => {
    ann = new_engineer("ann")
    expect ann.post("/password", `{"password":"a guess","new_password":"only ann knows"}`).status()
      == 403
    changed = ann.post("/password", `{"password":"ann password","new_password":"only ann knows"}`)
    expect configure(ann, "backup").status() == 401
    expect anonymous().post("/login", credentials("ann")).status() == 401

    renewed = as_user("ann").with_login(changed)
    expect renewed.post("/logout", "").status() == 204
    expect configure(renewed, "backup").status() == 401
  })
}

test "an engineer who's removed as they write either gets it saved or is refused" {
  with_server(() => {
    (cron, ann, root) = (new_scheduler(), new_engineer("ann"), logged_in("root"))
    warm_up(cron, "backup")
    slow = report(cron, "backup", 4, 9_000)
    account = "/engineers/{root.get("/engineers").text_at("engineers.1.id")}"
    statuses = simulate(only: [], () => tasks.map_index(3, i => match i {
      0 => root.delete(account).status()
      1 => clear_flag(ann, slow).status()
      else => configure(ann, "backup", window: 7).status()
    }))

    is_cleared = root.get("/flags").int_at("flags.size") == 0
    is_configured = root.get("/job?name=backup").int_at("settings.window") == 7
    expect statuses
      == [204, if is_cleared { 200 } else { 401 }, if is_configured { 200 } else { 401 }]
  })
}
