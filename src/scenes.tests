// Helpers for the tests that run the real server on a simulated network, disk and clock.
import json
import server/scenarios { Reply, TestClient, anonymous, as_user }
import ./main

pub fn with_server(scene: fn()) {
  scenarios.run(main.main, settings: ["ADMIN_NAME=root", "ADMIN_PASSWORD=root password"], scene)
}

pub fn credentials(name: Str) -> Text {
  json.object().put("name", name).put("password", "{name} password").finish()
}

pub fn logged_in(name: Str) -> TestClient {
  as_user(name).with_login(anonymous().post("/login", credentials(name)))
}

pub fn configure(
  client: TestClient,
  job: Str,
  threshold: Str = "5",
  window: Int = 30,
  min_history: Int = 3,
) -> Reply {
  client.put(
    "/jobs/{job.percent_encode()}",
    "\{\"threshold\":{threshold},\"window\":{window},\"min_history\":{min_history}}",
  )
}

// Has the admin add an engineer, and signs them in.
pub fn new_engineer(name: Str) -> TestClient {
  expect logged_in("root").post("/engineers", credentials(name)).status() == 201
  logged_in(name)
}
