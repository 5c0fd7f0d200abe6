// The list of flags. settling.tests has the routes that settle them.
import time
import server/scenarios
import ./scenes {
  clear_flag, june, listed, logged_in, new_scheduler, report, report_at, report_june, warm_up,
  with_server,
}

with scenarios

test "flags are listed with the latest start first, and cleared ones only on request" {
  with_server(() => {
    (cron, root) = (new_scheduler(), logged_in("root"))
    for job in ["backup", "etl"] { warm_up(cron, job) }
    (latest, earliest) = (report(cron, "etl", 9, 1), report(cron, "etl", 4, 1))
    cleared = clear_flag(root, report(cron, "backup", 6, 1))
    expect root.get("/flags").json_at("flags") == "[{latest.body},{earliest.body}]"

    first = root.get("/flags?include_cleared=true&limit=2")
    expect first.json_at("flags") == "[{latest.body},{cleared.body}]"
    second = root.get("/flags?include_cleared=true&cursor={first.text_at("next")}")
    expect second.json_at("flags") == "[{earliest.body}]"
  })
}

test "a page has 50 flags, unless it's given a limit of 1 to 200, as any list may be" {
  with_server(() => {
    (cron, root) = (new_scheduler(), logged_in("root"))
    _ = report_june(cron, root, "backup", [59_000, 60_000, 61_000])
    june_4 = time.Date { year: 2026, month: 6, day: 4 }.start_of_day() + 2h
    for days in 0..51 {
      _ = report_at(cron, "backup", "{june_4 + days * 24h}", 300_000)
    }

    first = root.get("/flags")
    expect first.int_at("flags.size") == 50
    expect first.text_at("flags.0.started_at") == "2026-07-24T02:00:00.000Z"
    second = root.get("/flags?cursor={first.text_at("next")}")
    expect listed(second, "flags", ["started_at"]) == [june(4)] and second.json_at("next") == "null"

    for list in ["/flags?", "/jobs?", "/runs?job=backup&"] {
      expect [0, 1, 200, 201].map(limit => root.get("{list}limit={limit}").status())
        == [400, 200, 200, 400]
    }
  })
}
