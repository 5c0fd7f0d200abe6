// One job's story, from an incident and a lasting change to the weekly review.
import server/scenarios { Reply, TestClient, kill, start }
import /test/sheet { Sheet }
import ./scenes {
  accept_flag, clear_flag, configure, confirm_flag, june, listed, logged_in, new_scheduler,
  report_at, with_server,
}

with scenarios

// `backup` has the replies to that job's reports, by their day of June.
data Story { root: TestClient, cron: TestClient, backup: Map<Int, Reply> = Map() }

fn Story.report(edit self, day: Int, duration_ms: Int) -> Text {
  @backup[day] = report_at(@cron, "backup", june(day), duration_ms)
  @backup[day].text_at("status")
}

fn baseline(runs: Int, median_ms: Int, mad_ms: Int) -> Text {
  "\{\"runs\":{runs},\"median_ms\":{median_ms},\"mad_ms\":{mad_ms}}"
}

fn Story.position(self) -> Text { @root.get("/events").text_at("next") }

fn Story.confirm_an_incident(edit self) {
  expect configure(@root, "backup", window: 5).status() == 200
  for day in 1..=3 { expect @report(day, 58_000 + day * 1_000) == "unscored" }
  for i, duration_ms in [84_000, 300_000, 86_000, 85_000] {
    expect @report(4 + i, duration_ms) == "flagged"
  }

  confirmed = confirm_flag(@root, @backup[5], "=disk full")
  expect confirmed.status() == 200 and confirmed.text_at("status") == "confirmed"
  expect confirmed.text_at("confirmed_by") == "root" and confirmed.json_at("cleared_by") == "null"
  expect listed(@root.get("/flags"), "flags", ["started_at"]) == [june(7), june(6), june(4)]

  job = @root.get("/job?name=backup")
  expect job.json_at("baseline") == baseline(3, 60_000, 1_000)
  expect job.json_at("baseline_from") == "null"
}

fn Story.repeat_and_get_refused(self) {
  position = @position()
  again = confirm_flag(@root, @backup[5], "another")
  expect again.status() == 200 and again.text_at("reason") == "=disk full"

  expect clear_flag(@root, @backup[5]).status() == 409
  expect accept_flag(@root, @backup[5], @backup[7]).status() == 409
  expect confirm_flag(@root, @backup[3]).status() == 409

  expect accept_flag(@root, @backup[6], @backup[4]).status() == 400
  unknown = `{"reason":"new index","through":"nothing"}`
  expect @root.post("/flags/{@backup[4].text_at("id")}/accept", unknown).status() == 400
  expect confirm_flag(@root, @backup[4], "").status() == 400

  expect confirm_flag(@cron, @backup[4]).status() == 401
  expect accept_flag(@cron, @backup[4], @backup[4]).status() == 401
  expect @position() == position
}

fn Story.accept_a_change(self) {
  position = @position()
  accepted = accept_flag(@root, @backup[4], @backup[6], "new index")
  expect accepted.status() == 200 and accepted.text_at("started_at") == june(4)
  runs = @root.get("/runs?job=backup&limit=4")
  expect listed(runs, "runs", ["status", "reason", "cleared_by"]) == [
    "flagged null null",
    "accepted new index root",
    "confirmed =disk full null",
    "accepted new index root",
  ]

  expect listed(@root.get("/events?after={position}"), "events", ["run.started_at", "run.status"])
    == ["{june(4)} accepted", "{june(6)} accepted"]
  job = @root.get("/job?name=backup")
  expect job.int_at("runs") == 7 and job.text_at("baseline_from") == june(4)
  expect job.json_at("baseline") == baseline(2, 85_000, 1_000)

  again = accept_flag(@root, @backup[4], @backup[7], "another")
  expect again.status() == 200 and again.body == accepted.body
  expect @root.get("/runs?job=backup&limit=4").body == runs.body
}

fn Story.score_later_runs(edit self) {
  expect @report(8, 87_000) == "unscored" and @report(9, 60_000) == "flagged"
  expect @backup[9].json_at("baseline") == baseline(3, 86_000, 1_000)
  expect report_at(@cron, "backup", "2026-05-31T02:00:00Z", 60_000).text_at("status") == "unscored"
  expect @root.get("/job?name=backup").json_at("baseline") == baseline(3, 86_000, 1_000)
  expect clear_flag(@root, @backup[7]).status() == 200
  expect @root.get("/job?name=backup").json_at("baseline") == baseline(4, 85_500, 1_000)
}

fn Story.accept_an_earlier_change(self) {
  expect configure(@root, "etl", window: 5, min_history: 1).status() == 200
  etl = [1, 2, 3].map(day => report_at(@cron, "etl", june(day), day * 1_000))
  expect etl.map(run => run.text_at("status")) == ["unscored", "flagged", "flagged"]
  expect accept_flag(@root, etl[1], @backup[9]).status() == 400
  expect accept_flag(@root, etl[2], etl[2], "b").status() == 200
  expect accept_flag(@root, etl[1], etl[2], "a").status() == 200
  expect listed(@root.get("/runs?job=etl"), "runs", ["status", "reason"])
    == ["accepted b", "accepted a", "unscored null"]

  job = @root.get("/job?name=etl")
  expect job.text_at("baseline_from") == june(3)
    and job.json_at("baseline") == baseline(1, 3_000, 0)
}

fn Story.review_after_a_restart(self) {
  kill()
  start([])
  sheet = Sheet(@root.get("/flags.csv?from=2026-06-04&to=2026-06-09").body)
  expect sheet.column("status") == ["accepted", "confirmed", "accepted", "cleared", "flagged"]
  expect sheet.column("reason") == ["new index", "'=disk full", "new index", "", ""]

  events =
    listed(@root.get("/events?after=0"), "events", ["run.started_at", "run.status", "run.reason"])
  expect events.filter(event => event.starts_with(june(5)))
    == ["{june(5)} flagged null", "{june(5)} confirmed =disk full"]
}

test "an incident and a lasting change are settled, and the review tells them apart" {
  with_server(() => {
    var story = Story { root: logged_in("root"), cron: new_scheduler() }
    story.confirm_an_incident()
    story.repeat_and_get_refused()
    story.accept_a_change()
    story.score_later_runs()
    story.accept_an_earlier_change()
    story.review_after_a_restart()
  })
}
