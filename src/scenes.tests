// Helpers for the tests that run the real server on a simulated network, disk and clock.
import json { Json }
import server/scenarios { Reply, TestClient, anonymous, as_user, start }
import ./main

pub fn with_server(scene: fn()) {
  scenarios.run(main.main, settings: Login("root").admin_settings().map(text => text[..]), scene)
}

pub data Login { name: Text, password: Text }
pub Login is Json

// Gives this name its usual password, as in "ann password".
pub fn Login.new(name: Str) -> Login { Login { name, password: "{name} password" } }

// The body for POST /login or POST /engineers.
pub fn Login.body(self) -> Text { json.encode(self) }

pub fn Login.send(self) -> Reply { anonymous().post("/login", @body()) }

fn Login.admin_settings(self) -> List<Text> { ["ADMIN_NAME={@name}", "ADMIN_PASSWORD={@password}"] }

// Restarts the server with this as its admin's login. Later starts keep all of these settings.
pub fn Login.start_as_admin(self, other_settings: [Text] = []) {
  start(@admin_settings() + other_settings)
}

pub fn logged_in(name: Str) -> TestClient { as_user(name).with_login(Login(name).send()) }

pub fn configure(
  client: TestClient,
  job: Str,
  threshold: Str = "5",
  window: Int = 30,
  min_history: Int = 3,
  tolerance_ms: Str? = none,
) -> Reply {
  tolerance = if tolerance_ms is some(value) { ",\"tolerance_ms\":{value}" } else { "" }
  client.put(
    "/job?name={job.percent_encode()}",
    "\{\"threshold\":{threshold},\"window\":{window},\"min_history\":{min_history}{tolerance}}",
  )
}

// Has the admin add an engineer, and signs them in.
pub fn new_engineer(name: Str) -> TestClient {
  expect logged_in("root").post("/engineers", Login(name).body()).status() == 201
  logged_in(name)
}

// Has the admin create a key, and returns a client that sends it.
pub fn new_scheduler(label: Str = "cron") -> TestClient {
  body = json.object().put("label", label).put("password", "root password").finish()
  key = logged_in("root").post("/keys", body).text_at("key")
  as_user(label).with_header("authorization", "Bearer {key}")
}

pub fn report_at(scheduler: TestClient, job: Str, started_at: Str, duration_ms: Int) -> Reply {
  body = json.object().put("job", job).put("started_at", started_at).put("duration_ms", duration_ms)
  scheduler.post("/runs", body.finish())
}

// Reports a run that started at 02:00 UTC on this day of January 2027.
pub fn report(scheduler: TestClient, job: Str, day: Int, duration_ms: Int) -> Reply {
  report_at(scheduler, job, "2027-01-{day.zero_pad(2)}T02:00:00Z", duration_ms)
}

// Gives a job three runs, on January 1 to 3, with a median of 1,000 ms and a MAD of 10 ms. Its next
// run is flagged unless it takes 950 to 1,050 ms.
pub fn warm_up(scheduler: TestClient, job: Str, window: Int = 30) {
  expect configure(logged_in("root"), job, window: window).status() == 200
  for day in 1..=3 {
    expect report(scheduler, job, day, 980 + day * 10).text_at("status") == "unscored"
  }
}

// 02:00 UTC on this day of June 2026, as the server writes it.
pub fn june(day: Int) -> Text { "2026-06-{day.zero_pad(2)}T02:00:00.000Z" }

// Gives a job a window of 5, and a run of each duration, on the days from June 1, 2026.
pub fn report_june(
  scheduler: TestClient,
  engineer: TestClient,
  job: Str,
  durations_ms: [Int],
) -> List<Reply> {
  expect configure(engineer, job, window: 5).status() == 200
  List.filled_by(durations_ms.size, i => report_at(scheduler, job, june(i + 1), durations_ms[i]))
}

// Gives backup a baseline with a median of 60 s and a MAD of 1 s, and then a flag on each of June 4
// to 6. Returns those three.
pub fn three_flags(scheduler: TestClient, engineer: TestClient) -> List<Reply> {
  report_june(scheduler, engineer, "backup", [59_000, 60_000, 61_000, 84_000, 300_000, 86_000])[3..]
}

// Clears the run that `reported` is the reply about.
pub fn clear_flag(client: TestClient, reported: Reply) -> Reply {
  client.post("/flags/{reported.text_at("id")}/clear", "")
}

pub fn confirm_flag(client: TestClient, reported: Reply, reason: Str = "disk full") -> Reply {
  body = json.object().put("reason", reason).finish()
  client.post("/flags/{reported.text_at("id")}/confirm", body)
}

pub fn accept_flag(
  client: TestClient,
  reported: Reply,
  through: Reply,
  reason: Str = "new index",
) -> Reply {
  body = json.object().put("reason", reason).put("through", through.text_at("id")).finish()
  client.post("/flags/{reported.text_at("id")}/accept", body)
}

// These fields of each item of a reply's list, with a space between fields.
pub fn listed(reply: Reply, list: Str, fields: [Str]) -> List<Text> {
  List.filled_by(reply.int_at("{list}.size"), i => {
    fields.map(field => reply.text_at("{list}.{i}.{field}")).join(" ")
  })
}
