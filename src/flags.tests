// The list of flags. settling.tests has the routes that settle them.
import server/scenarios
import ./scenes { clear_flag, logged_in, new_scheduler, report, warm_up, with_server }

with scenarios

test "flags are listed with the latest start first, and cleared ones only on request" {
  with_server(() => {
    (cron, root) = (new_scheduler(), logged_in("root"))
    for job in ["backup", "etl"] { warm_up(cron, job) }
    (latest, earliest) = (report(cron, "etl", 9, 1), report(cron, "etl", 4, 1))
    cleared = clear_flag(root, report(cron, "backup", 6, 1))
    expect root.get("/flags").json_at("flags") == "[{latest.body},{earliest.body}]"

    first = root.get("/flags?include_cleared=true&limit=2")
    expect first.json_at("flags") == "[{latest.body},{cleared.body}]"
    second = root.get("/flags?include_cleared=true&cursor={first.text_at("next")}")
    expect second.json_at("flags") == "[{earliest.body}]"
  })
}
