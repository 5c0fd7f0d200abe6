// Who can get into a restored server, once its operator has followed README.md.
import server/scenarios { anonymous, as_user, checkpoint }
import ./operator { Login, restore, take_backup }
import ./scenes { credentials, logged_in, new_engineer, new_scheduler, report, with_server }

with scenarios

test "a removed admin, a revoked key and an old password stay shut out after a restore" {
  with_server(() => {
    (cron, ann, root) = (new_scheduler(), new_engineer("ann"), logged_in("root"))
    take_backup()
    since = checkpoint()
    expect ann.post("/password", `{"password":"ann password","new_password":"only ann knows"}`)
        .status()
      == 200
    admin = Login { name: "second", password: "second password" }
    admin.start_as_admin()
    second = logged_in("second")
    expect second.delete("/keys/{second.get("/keys").text_at("keys.0.id")}").status() == 204
    expect second.delete("/engineers/{second.get("/engineers").text_at("engineers.0.id")}").status()
      == 204

    restore(since.log_lines(), [admin])
    for name in ["root", "ann"] {
      expect anonymous().post("/login", credentials(name)).status() == 401
    }

    expect root.get("/flags").status() == 401 and ann.get("/flags").status() == 401
    expect report(cron, "backup", 1, 1_000).status() == 401
    expect logged_in("second").get("/engineers").status() == 200
  })
}
