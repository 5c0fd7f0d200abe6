import tasks
import server/scenarios { Reply, TestClient, anonymous }
import /test/sheet { Sheet }
import ./scenes {
  clear_flag, configure, confirm_flag, logged_in, new_engineer, new_scheduler, report, report_at,
  warm_up, with_server,
}

with scenarios

const week: Str = "/flags.csv?from=2027-01-04&to=2027-01-10"

test "the sheet has open and cleared flags, with the numbers behind each" {
  with_server(() => {
    (cron, root) = (new_scheduler(), logged_in("root"))
    warm_up(cron, "backup")
    (fast, slow) = (report(cron, "backup", 6, 15), report(cron, "backup", 5, 9_000))
    expect report(cron, "backup", 7, 1_000).text_at("status") == "normal"
    cleared_at = clear_flag(root, slow).text_at("cleared_at")

    reply = root.get(week)
    expect reply.header("content-type") == "text/csv; charset=utf-8"
    expect reply.header("content-disposition").contains("flags-2027-01-04-to-2027-01-10.csv")
    sheet = Sheet(reply.body)
    expect sheet.header.join("|")
      == "job|started_at|status|duration_ms|median_ms|mad_ms|mads_from_median|threshold|baseline_runs|cleared_by|cleared_at|run_id|confirmed_by|confirmed_at|reason"
    expect sheet.rows.map(row => row.join("|")) == [
      "backup|2027-01-05T02:00:00.000Z|cleared|9000|1000|10|800.00|5.00|3|root|{cleared_at}|'{slow.text_at("id")}|||",
      "backup|2027-01-06T02:00:00.000Z|flagged|15|1000|10|98.50|5.00|3|||'{fast.text_at("id")}|||",
    ]
  })
}

test "a period covers both of its days in full, and every job that starts at the same moment" {
  with_server(() => {
    (cron, root) = (new_scheduler(), logged_in("root"))
    (first, last) = ("2027-01-04T00:00:00.000Z", "2027-01-10T23:59:59.999999Z")
    for job in ["backup", "etl"] {
      warm_up(cron, job)
      for start in ["2027-01-11T00:00:00Z", last, first, "2027-01-03T23:59:59.999999Z"] {
        expect report_at(cron, job, start, 1).text_at("status") == "flagged"
      }
    }

    expect Sheet(root.get(week).body).column("started_at") == [first, first, last, last]
    expect Sheet(root.get("/flags.csv?from=2027-01-11&to=2027-01-11").body).rows.size == 2
    expect Sheet(root.get("/flags.csv?from=2027-01-12&to=2027-01-18").body).rows.size == 0
    expect Sheet(root.get("/flags.csv?from=0000-01-01&to=9999-12-31").body).rows.size == 8
  })
}

// Gives three jobs a flag at each of so many moments, and returns the cells of their ids in order.
fn add_tied_flags(cron: TestClient, moments: Int) -> List<Text> {
  (jobs, start) = (["backup", "etl", "vacuum"], time.Date { year: 2027, month: 1, day: 4 })
  for job in jobs { warm_up(cron, job) }
  List.filled_by(3 * moments, i => {
    "'" + report_at(cron, jobs[i % 3], "{start.start_of_day() + (i / 3) * 1m}", 1).text_at("id")
  })
}

fn ids_in(download: Reply) -> List<Text> { Sheet(download.body).column("run_id") }

test "a sheet has each flag once, though its pieces end in ties and flags arrive meanwhile" {
  set_time_limit(5m)
  with_server(() => {
    (cron, root) = (new_scheduler(), logged_in("root"))
    ids = add_tied_flags(cron, rows_at_once - 100)
    sheet = root.get(week)
    expect ids_in(sheet) == ids
    expect sheet.body.starts_with("\u{feff}job,") and sheet.body.count("\u{feff}") == 1

    // The new flag comes early in the sheet, so it moves the rest along.
    (during, added) = simulate(
      only: [],
      () => tasks.all(
        () => ids_in(root.get(week)),
        () => {
          _ = root.post("/flags/{ids[rows_at_once].trim_prefix("'")}/clear", "")
          "'" + report_at(cron, "etl", "2027-01-04T00:00:30Z", 1).text_at("id")
        },
      ),
    )

    expect during.filter(id => id != added) == ids and during.count(id => id == added) <= 1
  })
}

// Returns the id of the new job's one flagged run.
fn add_flagged_job(cron: TestClient, engineer: TestClient, job: Str, started_at: Str) -> Text {
  expect configure(engineer, job, min_history: 1).status() == 200
  expect report_at(cron, job, "2026-06-01T02:00:00Z", 1_000).text_at("status") == "unscored"
  run = report_at(cron, job, started_at, 9_000)
  expect run.text_at("status") == "flagged"
  run.text_at("id")
}

test "a day's sheet has just that day's flags, when they fill its pieces or spill over" {
  set_time_limit(5m)
  with_server(() => {
    (cron, root) = (new_scheduler(), logged_in("root"))
    _ = add_flagged_job(cron, root, "before", "2026-06-02T23:59:59.999999Z")
    _ = add_flagged_job(cron, root, "after", "2026-06-04T00:00:00Z")
    var ids = List<Text>()
    for jobs in [500, 501, 1_000] {
      for i in ids.size..jobs {
        ids.push("'" + add_flagged_job(cron, root, "job {i}", "2026-06-03T02:00:00Z"))
      }

      expect ids_in(root.get("/flags.csv?from=2026-06-03&to=2026-06-03")) == ids
    }
  })
}

test "a job's name can't run as a formula, and a MAD of zero leaves the ratio blank" {
  with_server(() => {
    (cron, job) = (new_scheduler(), `=HYPERLINK("x", "y")`)
    for day in 1..=10 { _ = report(cron, job, day, 60) }
    _ = report(cron, job, 11, 61)
    sheet = Sheet(logged_in("root").get("/flags.csv?from=2027-01-01&to=2027-01-31").body)
    expect sheet.column("job") == ["'{job}"]
    expect sheet.columns(["duration_ms", "median_ms", "mad_ms", "mads_from_median"]) == ["61|60|0|"]
  })
}

test "a reason and its engineer's name are guarded as a job's name is" {
  with_server(() => {
    (cron, text) = (new_scheduler(), each("=1+1", "007"))
    engineer = new_engineer("007")
    warm_up(cron, text)
    confirmed = confirm_flag(engineer, report(cron, text, 4, 9_000), text)
    sheet = Sheet(engineer.get(week).body)
    expect sheet.column("job") == ["'{text}"]
    expect sheet.columns(["confirmed_by", "confirmed_at", "reason"])
      == ["'007|{confirmed.text_at("confirmed_at")}|'{text}"]
  })
}

test "an export needs an engineer and a real period" {
  with_server(() => {
    expect each(anonymous(), new_scheduler()).get(week).status() == 401
    root = logged_in("root")
    for query in [
      "from=2027-01-04", "from=2027-02-30&to=2027-03-01", "from=2027-01-05&to=2027-01-04",
    ] {
      expect root.get("/flags.csv?{query}").status() == 400
    }
  })
}
