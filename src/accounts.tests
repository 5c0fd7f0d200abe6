import tasks
import server/saved_state
import server/scenarios {
  Reply, TestClient, anonymous, as_user, checkpoint, move_clock, power_loss, run_command, wait,
}
import /test/sheet { Sheet }
import ./main
import ./scenes {
  Login, clear_flag, configure, logged_in, new_engineer, new_scheduler, report, warm_up,
  with_server,
}

with scenarios

test "only an admin manages engineers" {
  with_server(() => {
    (ann, root) = (new_engineer("ann"), logged_in("root"))
    listed = root.get("/engineers")
    expect listed.int_at("engineers.size") == 2 and listed.text_at("engineers.1.name") == "ann"
    expect root.post("/engineers", Login("ann").body()).status() == 409

    expect anonymous().post("/engineers", Login("bo").body()).status() == 401
    expect ann.post("/engineers", Login("bo").body()).status() == 403
    expect ann.get("/engineers").status() == 403
    expect ann.delete("/engineers/{listed.text_at("engineers.0.id")}").status() == 403
  })
}

test "a removed engineer is locked out, and the admin can't remove themselves" {
  with_server(() => {
    (ann, root) = (new_engineer("ann"), logged_in("root"))
    listed = root.get("/engineers")
    expect configure(ann, "backup").status() == 200
    expect root.delete("/engineers/{listed.text_at("engineers.1.id")}").status() == 204
    expect configure(ann, "backup").status() == 401
    expect Login("ann").send().status() == 401
    expect root.delete("/engineers/{listed.text_at("engineers.0.id")}").status() == 403
  })
}

test "an engineer can replace the password that the admin chose, and log out" {
  with_server(() => {
    ann = new_engineer("ann")
    expect ann.post("/password", `{"password":"a guess","new_password":"only ann knows"}`).status()
      == 403
    changed = ann.post("/password", `{"password":"ann password","new_password":"only ann knows"}`)
    expect configure(ann, "backup").status() == 401
    expect Login("ann").send().status() == 401

    renewed = as_user("ann").with_login(changed)
    expect renewed.post("/logout", "").status() == 204
    expect configure(renewed, "backup").status() == 401
  })
}

test "an engineer who's removed as they write either gets it saved or is refused" {
  with_server(() => {
    (cron, ann, root) = (new_scheduler(), new_engineer("ann"), logged_in("root"))
    warm_up(cron, "backup")
    slow = report(cron, "backup", 4, 9_000)
    account = "/engineers/{root.get("/engineers").text_at("engineers.1.id")}"
    statuses = simulate(only: [], () => tasks.map_index(3, i => match i {
      0 => root.delete(account).status()
      1 => clear_flag(ann, slow).status()
      else => configure(ann, "backup", window: 7).status()
    }))

    is_cleared = root.get("/flags").int_at("flags.size") == 0
    is_configured = root.get("/job?name=backup").int_at("settings.window") == 7
    expect statuses
      == [204, if is_cleared { 200 } else { 401 }, if is_configured { 200 } else { 401 }]
  })
}

fn new_admin(name: Str) -> TestClient {
  Login(name).start_as_admin()
  logged_in(name)
}

fn account_of(name: Str) -> Text { "/engineers/{Login(name).send().text_at("id")}" }

fn names_listed(admin: TestClient) -> List<Text> {
  json.decode<Engineers>(admin.get("/engineers").body).engineers.map(engineer => engineer.name)
}

test "a later admin removes an earlier one for good, and what that one did stays" {
  with_server(() => {
    (root, ann, cron) = (logged_in("root"), new_engineer("ann"), new_scheduler())
    warm_up(cron, "backup")
    expect clear_flag(root, report(cron, "backup", 4, 9_000)).status() == 200

    bob = new_admin("bob")
    (roots_account, bobs_account) = (account_of("root"), account_of("bob"))
    expect root.delete(bobs_account).status() == 403
    expect bob.delete(bobs_account).status() == 403
    expect ann.delete(roots_account).status() == 403

    Login("root").start_as_admin()
    expect root.delete(bobs_account).status() == 403
    expect names_listed(bob) == ["root", "ann", "bob"]
    since = checkpoint()
    expect bob.delete(roots_account).status() == 204
    expect since.places_reached(roots_account.trim_prefix("/engineers/")) == [:log]
    expect root.get("/flags").status() == 401
    expect Login("root").send().status() == 401

    power_loss()
    Login("root").start_as_admin()
    expect root.get("/flags").status() == 401
    expect Login("root").send().status() == 401
    expect names_listed(bob) == ["ann", "bob"]

    expect report(cron, "backup", 5, 1_000).status() == 201
    sheet = Sheet(ann.get("/flags.csv?from=2027-01-04&to=2027-01-04").body)
    expect sheet.column("cleared_by") == ["root"]

    cy = new_admin("cy")
    expect bob.delete(account_of("cy")).status() == 403
    expect cy.delete(bobs_account).status() == 204
    expect cy.delete(account_of("cy")).status() == 403
  })
}

test "an admin may remove just those who were added before them, whatever the clock says" {
  with_server(() => {
    names: List<Text> = ["root", "zoe", "bob"]
    for name in names {
      move_clock(-48h)
      Login(name).start_as_admin()
    }

    Login(each("root", "Zoe")).start_as_admin()
    (caller, target) = (each(0..3), each(0..3))
    status = logged_in(names[caller]).delete(account_of(names[target])).status()
    expect status == if target < caller { 204 } else { 403 }
    expect names_listed(logged_in("bob")).sorted()
      == names.filter(name => status == 403 or name != names[target]).sorted()
  })
}

test "a new admin is the latest, though there are now fewer than when the last was added" {
  with_server(() => {
    Login("bob").start_as_admin()
    cy = new_admin("cy")
    for name in ["root", "bob"] { expect cy.delete(account_of(name)).status() == 204 }
    di = new_admin("di")
    expect cy.delete(account_of("di")).status() == 403
    expect di.delete(account_of("cy")).status() == 204
  })
}

test "starting with an engineer's name doesn't make them an admin, even if an admin once had it" {
  with_server(() => {
    _ = new_engineer("ann")
    bob = new_admin("bob")
    expect bob.delete(account_of("root")).status() == 204
    expect bob.post("/engineers", Login("root").body()).status() == 201
    for name in ["ann", "root"] {
      Login(name).start_as_admin()
      expect logged_in(name).get("/engineers").status() == 403
    }
  })
}

// Restarts the server, and returns whether the log has a warning about the admin.
fn warns_on_start_as(admin: Login) -> Bool {
  since = checkpoint()
  admin.start_as_admin()
  since.log_lines().any(line => line.contains("WARNING") and line.contains("admin"))
}

test "a restart doesn't warn about a working admin's name, but does about any other that's taken" {
  scenarios.run(main.main, autostart: false, () => {
    for name in ["root", "root", "second", "second", "root"] {
      expect not warns_on_start_as(Login(name))
    }

    second = logged_in("second")
    expect logged_in("root").delete(account_of("second")).status() == 403
    expect second.delete(account_of("root")).status() == 204
    expect second.post("/engineers", Login("ann").body()).status() == 201

    expect warns_on_start_as(Login("root"))
    expect Login("root").send().status() == 401
    expect warns_on_start_as(Login("ann"))
    expect logged_in("ann").get("/engineers").status() == 403
  })
}

type Person = root | bob | zoe
type Spelling = plain | capitals | padded
type StaffChange = start(Person, Spelling) | add_engineer(Person) | remove(Person)
type StaffChanges = List<StaffChange> where it.size <= 12

// However the name is spelled, the password is the same.
fn Person.login(self, spelling: Spelling = :plain) -> Login {
  name: Text = match spelling {
    :plain => @name
    :capitals => @name.upper_ascii()
    :padded => " {@name} "
  }

  Login { ..Login(@name), name }
}

test "a start warns exactly when its name doesn't then log in as an admin" (changes: StaffChanges) {
  set_time_limit(5m)
  with_server(() => {
    var latest = Person.root.login().send()
    for change in changes {
      admin = as_user("latest").with_login(latest)
      match change {
        :start(person, spelling) => {
          has_warned = warns_on_start_as(person.login(spelling))
          reply = person.login(spelling).send()
          role = if reply.status() == 200 { reply.int_at("role") } else { 0 }
          expect has_warned == (role == 0)
          if role > latest.int_at("role") { latest = reply }
        }
        :add_engineer(person) => _ = admin.post("/engineers", person.login().body())
        :remove(person) => if person.login().send().status() == 200 {
          _ = admin.delete(account_of(person.name))
        }
      }
    }
  })
}

test "admins who act as they're removed either get it saved or are refused" {
  set_time_limit(2m)
  with_server(() => {
    (root, bob, cy) = (logged_in("root"), new_admin("bob"), new_admin("cy"))
    accounts = ["root", "bob", "cy"].map(name => account_of(name))
    replies = simulate(only: [], () => tasks.map_index(6, i => match i {
      0 => cy.delete(accounts[1])
      1 => bob.delete(accounts[0])
      2 => bob.delete(accounts[2])
      3 => bob.post("/keys", `{"label":"mine","password":"bob password"}`)
      4 => bob.post("/engineers", Login("eve").body())
      else => root.post("/engineers", Login("mal").body())
    }))

    (statuses, names) = (replies.map(reply => reply.status()), names_listed(cy))
    expect statuses[0] == 204 and not names.has("bob")
    expect statuses[1] == if names.has("root") { 401 } else { 204 }
    expect statuses[2] is 401 | 403 and names.has("cy")
    expect statuses[4] == if names.has("eve") { 201 } else { 401 }
    expect statuses[5] == if names.has("mal") { 201 } else { 401 }

    // The account may also go just before a new key's password is checked, or just after.
    expect cy.get("/keys").int_at("keys.size") == if statuses[3] == 201 { 1 } else { 0 }
    expect statuses[3] is 201 | 401
      or (statuses[3] == 403 and replies[3].text_at("error") is "bad_password" | "not_a_member")
  })
}

test "a removed admin gets nothing from any route, or from a poll that was waiting" {
  with_server(() => {
    (root, cron, bob) = (logged_in("root"), new_scheduler(), new_admin("bob"))
    warm_up(cron, "backup")
    (polled, _) = tasks.all(
      () => root.get("/events?after=0"),
      () => {
        wait(2s)
        expect bob.delete(account_of("root")).status() == 204
        expect report(cron, "backup", 4, 9_000).text_at("status") == "flagged"
      },
    )

    expect polled.status() == 401
    for (method, pattern) in scenarios.served_routes() {
      if pattern == "/healthz" { continue }
      expect root.call(method, pattern.replace(":id", "1"), Login("root").body()).status() == 401
    }
  })
}

// Before admins could be removed, the program saved every one of them with role 1.
fn add_admin_as_before() {
  with saved_state.Store = database.open() {
    members.add_admin_from_env("ADMIN_NAME", "ADMIN_PASSWORD", database, role: 1)
  }
}

fn either_build() -> u8 {
  if Env.get("BUILD") != "old" { return main.main() }
  add_admin_as_before() catch _ { return 1 }
  0
}

test "a new admin can remove all of those that an earlier release saved" {
  scenarios.run(either_build, autostart: false, () => {
    for name in ["root", "bob"] {
      expect run_command("BUILD=old ADMIN_NAME={name} ADMIN_PASSWORD='{name} password'").exit_code
        == 0
    }

    cy = new_admin("cy")
    for name in ["root", "bob"] {
      expect logged_in(name).delete(account_of("cy")).status() == 403
      expect cy.delete(account_of(name)).status() == 204
    }

    expect names_listed(cy) == ["cy"]
  })
}
