// An operator who takes a backup, restores it, and follows README.md. Keep the two in step.
import json { Json }
import server/scenarios {
  Reply, TestClient, anonymous, as_user, main_host, send_sigterm, start, write_file,
}
import /test/redo

// Copies the data of the stopped server, and starts it again.
pub fn take_backup() {
  send_sigterm()
  files = main_host().edit_disk(disk => disk.files.entry_list())
  for file in files {
    if file.key.strip_prefix("data/") is some(name) { write_file("backup/{name}", file.value) }
  }

  start([])
}

pub fn start_on_backup() { start(["DATA=backup"]) }

pub fn repeat_settlements(admin: TestClient, log: [Text]) {
  page = admin.get("/flags?limit=200")
  expect page.json_at("next") == "null"
  open = List.filled_by(page.int_at("flags.size"), i => page.text_at("flags.{i}.id"))
  for settlement in redo.settlements(log, open) {
    _ = admin.post("/flags/{settlement.flag}/{settlement.action}", settlement.body())
  }
}

pub data Login { name: Text, password: Text }
pub Login is Json

pub fn Login.send(self) -> Reply { anonymous().post("/login", json.encode(self)) }

pub fn Login.start_as_admin(self) { start(["ADMIN_NAME={@name}", "ADMIN_PASSWORD={@password}"]) }

// All of the steps. `admins` are those who were working, oldest first, with their latest passwords.
pub fn restore(log: [Text], admins: [Login]) {
  start_on_backup()
  login = admins[admins.size - 1].send()
  if login.status() == 200 {
    repeat_settlements(as_user("operator").with_login(login), log)
  }
}
