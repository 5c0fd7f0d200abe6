// The story of a steady job that's given a tolerance. test/upgrade_tolerance.stet has old data.
import server/scenarios { Reply, TestClient, kill, start }
import /test/sheet { Sheet }
import ./scenes { configure, june, logged_in, new_scheduler, report_at, with_server }

with scenarios

data Story { root: TestClient, cron: TestClient }

fn Story.report(self, job: Str, day: Int, duration_ms: Int) -> Reply {
  report_at(@cron, job, june(day), duration_ms)
}

fn set_tolerance(client: TestClient, job: Str, tolerance_ms: Str?) -> Reply {
  configure(client, job, window: 5, tolerance_ms: tolerance_ms)
}

fn Story.tolerance_of(self, job: Str) -> Int {
  @root.get("/job?name={job}").int_at("settings.tolerance_ms")
}

// A run's status, its MADs from the median and the tolerance that it was judged by.
fn verdict(run: Reply) -> Text {
  "{run.text_at("status")} {run.json_at("mads_from_median")} {run.json_at("tolerance_ms")}"
}

fn Story.tolerate_a_run(self) {
  expect set_tolerance(@root, "index", "3000").status() == 200
  for day in 1..=3 {
    expect verdict(@report("index", day, 599_800 + day * 100)) == "unscored null null"
  }

  tolerated = @report("index", 4, 603_000)
  expect verdict(tolerated) == "normal 30.00 3000"
  expect tolerated.json_at("baseline") == `{"runs":3,"median_ms":600000,"mad_ms":100}`
  expect @root.get("/events?after=0").int_at("events.size") == 0
  expect @root.get("/job?name=index").json_at("baseline")
    == `{"runs":4,"median_ms":600050,"mad_ms":100}`
}

fn Story.flag_runs_past_the_tolerance(self) {
  expect verdict(@report("index", 5, 603_051)) == "flagged 30.01 3000"
  expect verdict(@report("index", 6, 597_049)) == "flagged 30.01 3000"
  expect verdict(@report("index", 7, 597_050)) == "normal 30.00 3000"
  sheet = Sheet(@root.get("/flags.csv?from=2026-06-01&to=2026-06-07").body)
  expect sheet.column("started_at") == [june(5), june(6)]
}

fn Story.leave_a_wider_threshold_alone(self) {
  expect set_tolerance(@root, "backup", "2000").status() == 200
  for day in 1..=3 { _ = @report("backup", day, 58_000 + day * 1_000) }
  expect verdict(@report("backup", 4, 65_001)) == "flagged 5.01 2000"
  expect verdict(@report("backup", 5, 65_000)) == "normal 5.00 2000"
}

fn Story.raise_the_tolerance(self) {
  before = @root.get("/flags")
  expect set_tolerance(@root, "index", "10000").status() == 200
  open = @root.get("/flags")
  expect open.body == before.body
  for i, day in [6, 5] {
    expect open.text_at("flags.{i}.started_at") == june(day)
    expect open.int_at("flags.{i}.tolerance_ms") == 3_000
  }

  again = @report("index", 5, 603_051)
  expect again.status() == 200 and again.body == open.json_at("flags.1")

  later = @report("index", 8, 609_000)
  expect verdict(later) == "normal 90.00 10000"
  expect later.json_at("baseline") == `{"runs":5,"median_ms":600000,"mad_ms":100}`
}

fn Story.keep_the_tolerance(self) {
  expect set_tolerance(@root, "index", none).status() == 200
  expect @tolerance_of("index") == 10_000
  for bad in ["-1", "1.5", "1000000000001"] {
    expect set_tolerance(@root, "index", bad).status() == 400
  }

  expect set_tolerance(@cron, "index", "5").status() == 401

  runs = @root.get("/runs?job=index")
  kill()
  start([])
  expect @tolerance_of("index") == 10_000 and @root.get("/runs?job=index").body == runs.body

  expect set_tolerance(@root, "index", "0").status() == 200
  expect @tolerance_of("index") == 0
  _ = @report("vacuum", 1, 5)
  expect @tolerance_of("vacuum") == 0
}

test "a tolerance quiets a steady job's small differences, from when it's set" {
  with_server(() => {
    story = Story { root: logged_in("root"), cron: new_scheduler() }
    story.tolerate_a_run()
    story.flag_runs_past_the_tolerance()
    story.leave_a_wider_threshold_alone()
    story.raise_the_tolerance()
    story.keep_the_tolerance()
  })
}

test "a tolerance doesn't apply while the MAD is zero" {
  with_server(() => {
    story = Story { root: logged_in("root"), cron: new_scheduler() }
    expect set_tolerance(story.root, "sync", "3000").status() == 200
    for i, duration_ms in [600_000, 600_000, 601_000] {
      _ = story.report("sync", 1 + i, duration_ms)
    }

    run = story.report("sync", 4, 600_001)
    expect verdict(run) == "flagged null 3000"
    expect run.json_at("baseline") == `{"runs":3,"median_ms":600000,"mad_ms":0}`
  })
}
