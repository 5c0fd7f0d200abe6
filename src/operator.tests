// An operator who takes a backup, restores it, and follows README.md. Keep the two in step.
import server/scenarios { TestClient, as_user, main_host, send_sigterm, start, write_file }
import /test/redo
import ./scenes { Login, listed }

// Copies the data of the stopped server, and starts it again.
pub fn take_backup() {
  send_sigterm()
  files = main_host().edit_disk(disk => disk.files.entry_list())
  for file in files {
    if file.key.strip_prefix("data/") is some(name) { write_file("backup/{name}", file.value) }
  }

  start([])
}

pub fn start_on_backup() { start(["DATA=backup"]) }

pub fn repeat_settlements(admin: TestClient, log: [Text]) {
  page = admin.get("/flags?limit=200")
  expect page.json_at("next") == "null"
  open = listed(page, "flags", ["id"])
  for request in redo.requests(log, open) {
    _ = admin.post("/flags/{request.flag}/{request.action}", request.body())
  }
}

// Returns the path whose DELETE shuts out what this line of the log had ended.
fn path_to_remove(line: Str) -> Text? {
  match line.words().list() {
    ["key", id, "revoked", "by", _] => "/keys/{id}"
    ["engineer", id, "removed", "by", _] => "/engineers/{id}"
    ["app:", id, "has", "a", "new", "password"] => "/engineers/{id}"
    ["audit:", "attempt", _, "POST", "/logout", "caller", id] => "/engineers/{id}"
    else => none
  }
}

// Returns none if this admin can't log in, or may not make one of the removals.
fn shut_out(login: Login, log: [Text]) -> TestClient? {
  reply = login.send()
  if reply.status() != 200 { return none }
  admin = as_user("operator").with_login(reply)
  for path in log.filter_map(line => path_to_remove(line)) {
    status = admin.delete(path).status()
    if status == 403 { return none }
    expect status is 204 | 404
  }

  admin
}

// The steps up to reopening. `admins` are those who were left, oldest first, with their latest
// passwords.
pub fn restore(log: [Text], admins: [Login]) {
  for admin in admins { admin.start_as_admin(["DATA=backup"]) }

  admin = shut_out(admins[admins.size - 1], log) else {
    fresh = Login("never used")
    fresh.start_as_admin()
    shut_out(fresh, log) else panic("a new admin may remove anyone")
  }

  repeat_settlements(admin, log)
}
