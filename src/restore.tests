// What a restored server is like, once its operator has followed README.md.
import tasks
import server/scenarios { Reply, TestClient, checkpoint }
import ./operator { repeat_settlements, start_on_backup, take_backup }
import ./scenes {
  accept_flag, confirm_flag, logged_in, new_engineer, new_scheduler, report, report_june,
  with_server,
}

with scenarios

// Gives backup a flag on each of June 4 to 6.
fn three_flags(cron: TestClient, root: TestClient) -> List<Reply> {
  report_june(cron, root, "backup", [59_000, 60_000, 61_000, 84_000, 300_000, 86_000])[3..]
}

// Oldest start first.
fn statuses(client: TestClient) -> List<Text> {
  flags = client.get("/flags?include_cleared=true")
  List.filled_by(flags.int_at("flags.size"), i => flags.text_at("flags.{i}.status")).reversed()
}

test "an incident that was confirmed just as its range was accepted is confirmed after a restore" {
  with_server(() => {
    (cron, ann, root) = (new_scheduler(), new_engineer("ann"), logged_in("root"))
    flags = three_flags(cron, root)
    take_backup()
    since = checkpoint()
    replies = simulate(only: [], () => tasks.map_index(3, i => match i {
      0 => report(cron, "etl", 1, 1_000)
      1 => confirm_flag(ann, flags[1])
      else => accept_flag(root, flags[0], flags[2])
    }))

    log = since.log_lines()
    start_on_backup()
    repeat_settlements(root, log)
    if replies[1].status() == 200 {
      expect statuses(root) == ["accepted", "confirmed", "accepted"]
      expect root.get("/job?name=backup").json_at("baseline")
        == `{"runs":2,"median_ms":85000,"mad_ms":1000}`
    } else {
      expect statuses(root) == ["accepted", "accepted", "accepted"]
    }
  })
}

test "of two acceptances that were made at once, the same one decides baseline_from after a restore" {
  with_server(() => {
    (cron, ann, root) = (new_scheduler(), new_engineer("ann"), logged_in("root"))
    flags = three_flags(cron, root)
    take_backup()
    since = checkpoint()
    replies = simulate(only: [], () => tasks.map_index(3, i => match i {
      0 => report(cron, "etl", 1, 1_000)
      1 => accept_flag(ann, flags[1], flags[2])
      else => accept_flag(root, flags[0], flags[2])
    }))

    change = if replies[1].text_at("cleared_by") == "ann" { flags[1] } else { flags[0] }
    expect root.get("/job?name=backup").text_at("baseline_from") == change.text_at("started_at")

    log = since.log_lines()
    start_on_backup()
    repeat_settlements(root, log)
    expect statuses(root) == ["accepted", "accepted", "accepted"]
    expect root.get("/job?name=backup").text_at("baseline_from") == change.text_at("started_at")
  })
}
