import tasks
import server/scenarios
import ./scenes { logged_in, new_scheduler, report, report_at, report_june, warm_up, with_server }

with scenarios

test "the reply to a report has its verdict and the numbers behind it" {
  with_server(() => {
    cron = new_scheduler()
    warm_up(cron, "backup")
    slow = report(cron, "backup", 4, 1_051)
    expect slow.status() == 201 and slow.text_at("status") == "flagged"
    expect slow.json_at("baseline") == `{"runs":3,"median_ms":1000,"mad_ms":10}`
    expect slow.json_at("threshold") == "5.00" and slow.json_at("mads_from_median") == "5.10"
    expect report(cron, "backup", 5, 949).text_at("status") == "flagged"
    expect report(cron, "backup", 6, 1_050).text_at("status") == "normal"
  })
}

test "a repeated report is saved once, and one that disagrees is refused" {
  with_server(() => {
    cron = new_scheduler()
    first = report(cron, "backup", 1, 500)
    again = report_at(new_scheduler("spare"), "backup", "2027-01-01T03:00:00+01:00", 500)
    expect again.status() == 200 and again.body == first.body
    expect report(cron, "backup", 1, 501).status() == 409
    expect report(cron, "etl", 1, 501).status() == 201
  })
}

test "starts in the same microsecond are one run, and a second duration for it isn't scored" {
  with_server(() => {
    (cron, root) = (new_scheduler(), logged_in("root"))
    _ = report_june(cron, root, "backup", [59_000, 60_000, 61_000])
    first = report_at(cron, "backup", "2026-06-04T02:00:00.0000019Z", 60_000)
    expect first.status() == 201 and first.text_at("started_at") == "2026-06-04T02:00:00.000001Z"

    again = report_at(cron, "backup", "2026-06-04T02:00:00.0000011Z", 60_000)
    expect again.status() == 200 and again.body == first.body
    slow = report_at(cron, "backup", "2026-06-04T02:00:00.0000011Z", 900_000)
    expect slow.status() == 409 and slow.text_at("error") == "already_reported"
    expect root.get("/job?name=backup").int_at("runs") == 4
    expect root.get("/events?after=0").int_at("events.size") == 0
  })
}

test "a report that makes no sense is refused" {
  with_server(() => {
    cron = new_scheduler()
    for duration in [-1, 1_000_000_000_001] {
      expect report(cron, "backup", 1, duration).status() == 400
    }

    for job in ["", "a\nb", "x".repeat(201)] { expect report(cron, job, 1, 5).status() == 400 }

    for start in [
      "yesterday", "2027-02-30T00:00:00Z", "2027-03-02T10:00:00Z", "9999-01-01T00:00:00Z",
    ] {
      expect report_at(cron, "backup", start, 5).status() == 400
    }

    // It's now just after 09:00 on March 1.
    expect report_at(cron, "backup", "2027-03-02T09:00:00Z", 0).status() == 201
    expect report_at(cron, "backup", "0000-01-01T00:00:00Z", 0).status() == 201
  })
}

test "slow runs that are reported at once are all flagged, and twins are saved once" {
  with_server(() => {
    cron = new_scheduler()
    warm_up(cron, "backup")
    replies =
      simulate(only: [], () => tasks.map_index(6, i => report(cron, "backup", 4 + i / 2, 9_000)))
    expect replies.all(reply => reply.text_at("status") == "flagged")
    expect replies.count(reply => reply.status() == 201) == 3
  })
}

test "whatever fails, an acknowledged run is kept and a retry doesn't count twice" {
  with_server(() => {
    cron = new_scheduler()
    warm_up(cron, "backup")
    replies = simulate(() => tasks.map_index(2, i => report(cron, "backup", 4 + i, 1_000)))
    for i, reply in replies {
      retry = report(cron, "backup", 4 + i, 1_000)
      expect retry.text_at("status") == "normal"
      if reply.end is :status(201) { expect retry.status() == 200 and retry.body == reply.body }
    }

    expect report(cron, "backup", 6, 1_000).int_at("baseline.runs") == 5
  })
}

test "a start that its offset puts before the year 0 is refused, since no sheet could show it" {
  with_server(() => {
    cron = new_scheduler()
    warm_up(cron, "backup")
    expect report_at(cron, "backup", "0000-01-01T00:59:59.999999+01:00", 9_000).status() == 400
    expect report_at(cron, "backup", "0000-01-01T01:00:00+01:00", 9_000).status() == 201
  })
}
