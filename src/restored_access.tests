// Who can get into a restored server, once its operator has followed README.md.
import json
import random
import server/scenarios { TestClient, as_user, checkpoint }
import ./operator { restore, take_backup }
import ./scenes { Login, logged_in, new_engineer, new_scheduler, report, with_server }

with scenarios

test "a removed admin, a revoked key and an old password stay shut out after a restore" {
  with_server(() => {
    (cron, ann, root) = (new_scheduler(), new_engineer("ann"), logged_in("root"))
    take_backup()
    since = checkpoint()
    expect ann.post("/password", `{"password":"ann password","new_password":"only ann knows"}`)
        .status()
      == 200
    admin = Login("second")
    admin.start_as_admin()
    second = logged_in("second")
    expect second.delete("/keys/{second.get("/keys").text_at("keys.0.id")}").status() == 204
    expect second.delete("/engineers/{second.get("/engineers").text_at("engineers.0.id")}").status()
      == 204

    restore(since.log_lines(), [admin])
    for name in ["root", "ann"] { expect Login(name).send().status() == 401 }

    expect root.get("/flags").status() == 401 and ann.get("/flags").status() == 401
    expect report(cron, "backup", 1, 1_000).status() == 401
    expect logged_in("second").get("/engineers").status() == 200
  })
}

data Person { login: Login, id: Text, is_admin: Bool, session: TestClient }

// `people` have accounts now, oldest first. The rest is every way in that has ever been given out.
data Staff {
  people: List<Person> = [],
  logins: List<Login> = [],
  sessions: List<TestClient> = [],
  keys: List<TestClient> = [],
}

fn Staff.new_login(edit self, name: Str? = none) -> Login {
  login = Login {
    name: name else "person{@logins.size}",
    password: "password number {@logins.size}",
  }

  @logins.push(login)
  login
}

fn Staff.log_in(edit self, login: Login) -> Person {
  reply = login.send()
  session = as_user(login.name).with_login(reply)
  @sessions.push(session)
  Person { login, id: reply.text_at("id"), is_admin: reply.int_at("role") > 0, session }
}

fn Staff.admins(self) -> List<Person> { @people.filter(person => person.is_admin) }

fn Staff.random_step(edit self, edit rng: random.Rng) {
  admin = @admins().last() else panic("an admin is always left")
  at = rng.below(@people.size)
  person = copy @people[at]
  match rng.below(10) {
    0 => {
      login = @new_login()
      login.start_as_admin()
      @people.push(@log_in(login))
    }
    1..=2 => {
      login = @new_login()
      expect admin.session.post("/engineers", login.body()).status() == 201
      @people.push(@log_in(login))
    }
    3 => if admin.session.delete("/engineers/{person.id}").status() == 204 {
      _ = @people.remove(at)
    }
    4 => {
      login = @new_login(person.login.name)
      change =
        json.object().put("password", person.login.password).put("new_password", login.password)
      expect person.session.post("/password", change.finish()).status() == 200
      @people[at] = @log_in(login)
    }
    5 => {
      expect person.session.post("/logout", "").status() == 204
      @people[at] = @log_in(person.login)
    }
    6..=8 => {
      body = json.object().put("label", "cron").put("password", admin.login.password).finish()
      key = admin.session.post("/keys", body).text_at("key")
      @keys.push(as_user("cron").with_header("authorization", "Bearer {key}"))
    }
    else => if admin.session.get("/keys").int_at("keys.size") > 0 {
      _ = admin.session.delete("/keys/{admin.session.get("/keys").text_at("keys.0.id")}")
    }
  }
}

// A report with no fields gets 400 from a key that works.
fn key_works(key: TestClient) -> Bool { key.post("/runs", `{}`).status() != 401 }

test "no password, token or key that had stopped working works again after a restore" (seed: u32) {
  set_time_limit(5m)
  with_server(() => {
    var staff = Staff {}, rng = random.new(seed)
    staff.logins.push(Login("root"))
    staff.people.push(staff.log_in(staff.logins[0]))
    for _ in 0..20 { staff.random_step(edit rng) }
    take_backup()
    (backed_up, since) = (copy staff, checkpoint())
    for _ in 0..20 { staff.random_step(edit rng) }

    ended_sessions = staff.sessions.filter(session => session.get("/flags").status() == 401)
    old_logins = staff.logins.filter(login => not staff.people.any(person => person.login == login))
    working_keys = backed_up.keys.map(key => key_works(key))
    restore(since.log_lines(), staff.admins().map(admin => admin.login))

    for session in ended_sessions { expect session.get("/flags").status() == 401 }
    for login in old_logins { expect login.send().status() == 401 }
    expect backed_up.keys.map(key => key_works(key)) == working_keys

    // Those whose access hadn't changed since the backup still have it.
    for person in staff.people {
      if backed_up.people.has(person) { expect person.session.get("/flags").status() == 200 }
    }
  })
}
