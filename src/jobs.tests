import tasks
import server/scenarios { anonymous }
import ./scenes {
  configure, june, listed, logged_in, new_scheduler, report, report_at, report_june, warm_up,
  with_server,
}

with scenarios

test "an engineer can configure a job, and a stranger can't" {
  with_server(() => {
    expect configure(anonymous(), "backup").status() == 401
    saved = configure(logged_in("root"), "etl/daily orders", threshold: "3.5", window: 7)
    expect saved.text_at("name") == "etl/daily orders"
    expect saved.json_at("settings")
      == `{"threshold":3.50,"window":7,"min_history":3,"tolerance_ms":0}`
  })
}

test "settings that are out of range are refused" {
  with_server(() => {
    root = logged_in("root")
    for threshold in ["0", "-1", "1.005", "1000000.01"] {
      expect configure(root, "backup", threshold).status() == 400
    }

    for count in [0, 1_001] {
      expect configure(root, "backup", window: count).status() == 400
      expect configure(root, "backup", min_history: count).status() == 400
    }

    expect configure(root, "x".repeat(201)).status() == 400
    expect configure(root, "x".repeat(200), "1000000", 1_000, 1_000).status() == 200
  })
}

test "a job keeps its own tolerance if new settings leave it out or give null" {
  with_server(() => {
    root = logged_in("root")
    expect configure(root, "backup", tolerance_ms: "2000").int_at("settings.tolerance_ms") == 2_000
    tolerance_ms: Str? = each(none, some("null"))
    expect configure(root, "etl", tolerance_ms: tolerance_ms).int_at("settings.tolerance_ms") == 0
    expect configure(root, "backup", "2", 7, 4, tolerance_ms).json_at("settings")
      == `{"threshold":2.00,"window":7,"min_history":4,"tolerance_ms":2000}`
    expect root.get("/jobs").int_at("jobs.0.settings.tolerance_ms") == 2_000
  })
}

test "a tolerance that isn't a whole number from 0 to 10^12 is refused, and changes nothing" {
  with_server(() => {
    root = logged_in("root")
    largest = configure(root, "backup", tolerance_ms: "1000000000000")
    expect largest.int_at("settings.tolerance_ms") == 1_000_000_000_000
    for bad in ["-1", "1.5", "1000000000001", "18446744073709551616", `"5"`, `""`, "true", "[]"] {
      for job in ["backup", "etl"] {
        expect configure(root, job, window: 7, tolerance_ms: bad).status() == 400
      }
    }

    // The other three settings are still needed.
    expect root.put("/job?name=backup", `{"tolerance_ms":5}`).status() == 400
    expect root.get("/job?name=backup").body == largest.body
    expect root.get("/job?name=etl").status() == 404
  })
}

test "settings with no tolerance don't undo one that's sent at the same time" {
  with_server(() => {
    root = logged_in("root")
    tolerances: List<Str?> = [none, "2000", none]
    replies = simulate(only: [], () => {
      tasks.map_index(3, i => configure(root, "backup", tolerance_ms: tolerances[i]))
    })

    expect replies.all(reply => reply.status() == 200)
    expect root.get("/job?name=backup").int_at("settings.tolerance_ms") == 2_000
  })
}

test "a job shows its baseline, and its runs with the latest first" {
  with_server(() => {
    (cron, root) = (new_scheduler(), logged_in("root"))
    warm_up(cron, "etl/orders")
    _ = report(cron, "etl/orders", 4, 9_000)
    job = root.get("/job?name=etl%2Forders")
    expect job.int_at("runs") == 4
    expect job.json_at("baseline") == `{"runs":3,"median_ms":1000,"mad_ms":10}`

    first = root.get("/runs?job=etl%2Forders&limit=3")
    expect first.int_at("runs.size") == 3 and first.text_at("runs.0.status") == "flagged"
    second = root.get("/runs?job=etl%2Forders&limit=3&cursor={first.text_at("next")}")
    expect second.int_at("runs.size") == 1 and second.json_at("next") == "null"
    expect second.text_at("runs.0.started_at") == "2027-01-01T02:00:00.000Z"

    expect root.get(each("/job?name=etl", "/runs?job=etl")).status() == 404
  })
}

test "jobs are listed by name, whether they were configured or reported" {
  with_server(() => {
    root = logged_in("root")
    _ = report(new_scheduler(), "vacuum", 1, 5)
    _ = configure(root, "backup")
    first = root.get("/jobs?limit=1")
    expect first.text_at("jobs.0.name") == "backup" and first.json_at("jobs.0.baseline") == "null"
    second = root.get("/jobs?cursor={first.text_at("next")}")
    expect second.json_at("jobs.0.settings")
      == `{"threshold":5.00,"window":30,"min_history":10,"tolerance_ms":0}`
  })
}

test "a name in another case, or with a space at its end, is another job" {
  with_server(() => {
    (cron, root) = (new_scheduler(), logged_in("root"))
    _ = report_june(cron, root, "backup", [59_000, 60_000, 61_000])
    for job in ["Backup", "backup "] {
      expect report_at(cron, job, june(4), 300_000).text_at("status") == "unscored"
      expect root.get("/job?name={job.percent_encode()}").json_at("settings")
        == `{"threshold":5.00,"window":30,"min_history":10,"tolerance_ms":0}`
    }

    expect listed(root.get("/jobs"), "jobs", ["name"]) == ["Backup", "backup", "backup "]
    expect listed(root.get("/jobs"), "jobs", ["runs"]) == ["1", "3", "1"]
  })
}

test "new settings apply to later runs, and leave earlier verdicts alone" {
  with_server(() => {
    (cron, root) = (new_scheduler(), logged_in("root"))
    warm_up(cron, "backup")
    flagged = report(cron, "backup", 4, 1_100)
    expect configure(root, "backup", threshold: "10").status() == 200
    expect report(cron, "backup", 5, 1_100).text_at("status") == "normal"
    expect root.get("/runs?job=backup").json_at("runs.1") == flagged.body
  })
}

test "every name that a scheduler can report is one that an engineer can reach" {
  with_server(() => {
    (cron, root) = (new_scheduler(), logged_in("root"))
    for job in [
      "a/../b", "/", "./nightly.sh", "..", "a\\b", "50% ?#;&=+", " ", "...", "größe", "runs", "%2F",
    ] {
      expect report(cron, job, 1, 5).status() == 201
      expect configure(root, job).int_at("runs") == 1
      expect root.get("/runs?job={job.percent_encode()}").text_at("runs.0.job") == job
    }
  })
}
