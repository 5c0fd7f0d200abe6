// What a restored server is like, once its operator has followed README.md.
import json { Json }
import random
import tasks
import server/scenarios { Reply, TestClient, checkpoint }
import /test/redo
import ./operator { repeat_settlements, start_on_backup, take_backup }
import ./scenes {
  accept_flag, configure, confirm_flag, listed, logged_in, new_engineer, new_scheduler, report,
  three_flags, with_server,
}

with scenarios

// Oldest start first.
fn statuses(client: TestClient) -> List<Text> {
  listed(client.get("/flags?include_cleared=true"), "flags", ["status"]).reversed()
}

test "an incident that was confirmed just as its range was accepted is confirmed after a restore" {
  with_server(() => {
    (cron, ann, root) = (new_scheduler(), new_engineer("ann"), logged_in("root"))
    flags = three_flags(cron, root)
    take_backup()
    since = checkpoint()
    replies = simulate(only: [], () => tasks.map_index(3, i => match i {
      0 => report(cron, "etl", 1, 1_000)
      1 => confirm_flag(ann, flags[1])
      else => accept_flag(root, flags[0], flags[2])
    }))

    log = since.log_lines()
    start_on_backup()
    repeat_settlements(root, log)
    if replies[1].status() == 200 {
      expect statuses(root) == ["accepted", "confirmed", "accepted"]
      expect root.get("/job?name=backup").json_at("baseline")
        == `{"runs":2,"median_ms":85000,"mad_ms":1000}`
    } else {
      expect statuses(root) == ["accepted", "accepted", "accepted"]
    }
  })
}

test "of two acceptances that were made at once, the same one decides baseline_from after a restore" {
  with_server(() => {
    (cron, ann, root) = (new_scheduler(), new_engineer("ann"), logged_in("root"))
    flags = three_flags(cron, root)
    take_backup()
    since = checkpoint()
    replies = simulate(only: [], () => tasks.map_index(3, i => match i {
      0 => report(cron, "etl", 1, 1_000)
      1 => accept_flag(ann, flags[1], flags[2])
      else => accept_flag(root, flags[0], flags[2])
    }))

    change = if replies[1].text_at("cleared_by") == "ann" { flags[1] } else { flags[0] }
    expect root.get("/job?name=backup").text_at("baseline_from") == change.text_at("started_at")

    log = since.log_lines()
    start_on_backup()
    repeat_settlements(root, log)
    expect statuses(root) == ["accepted", "accepted", "accepted"]
    expect root.get("/job?name=backup").text_at("baseline_from") == change.text_at("started_at")
  })
}

data Run is Json { id: Text, status: Text }

fn runs_of(client: TestClient, job: Str) -> List<Run> {
  json.decode<List<Run>>(client.get("/runs?job={job}&limit=200").json_at("runs")).reversed()
}

fn baseline_from(client: TestClient, job: Str) -> Text {
  client.get("/job?name={job}").json_at("baseline_from")
}

// Reports a run on any day of the month, or tries to settle one. Returns the ids that an acceptance
// named, if one was made.
fn random_step(
  edit rng: random.Rng,
  cron: TestClient,
  root: TestClient,
  job: Str,
  percent_reports: Int,
) -> List<Text> {
  if rng.below(100) < percent_reports {
    _ = report(cron, job, 2 + rng.below(30), 1 + rng.below(1_000))
    return []
  }

  runs = runs_of(root, job)
  at = rng.below(runs.size)
  (flag, through) = (runs[at].id, runs[at + rng.below(runs.size - at)].id)
  action = ["clear", "confirm", "accept", "accept"][rng.below(4)]
  request = redo.Request { flag, action, through: if action == "accept" { through } else { none } }
  _ = root.post("/flags/{flag}/{action}", request.body())
  if action == "accept" and runs[at].status == "flagged" { [flag, through] } else { [] }
}

// What a job had before the restore, and whether the backup has every run that its acceptances
// named.
data Lost { job: Text, runs: List<Run>, baseline_from: Text, is_all_backed_up: Bool }

test "whatever order the log is in, a restore gives back each settlement whose runs the backup has" (
  seed: u32,
) {
  set_time_limit(5m)
  with_server(() => {
    (cron, root, since) = (new_scheduler(), logged_in("root"), checkpoint())
    var rng = random.new(seed)
    jobs = List.filled_by(12, i => "job{i}")
    for job in jobs {
      // With a window of one run, nearly every report is flagged.
      expect configure(root, job, window: 1, min_history: 1).status() == 200
      _ = report(cron, job, 1, 0)
      for _ in 0..12 {
        _ = random_step(edit rng, cron, root, job, percent_reports: 90)
      }
    }

    take_backup()
    var lost = List<Lost>()
    for job in jobs {
      backed_up = runs_of(root, job).map(run => run.id)
      var named = List<Text>()
      for _ in 0..12 {
        named += random_step(edit rng, cron, root, job, percent_reports: 15)
      }

      lost.push(Lost {
        job,
        runs: runs_of(root, job).filter(run => backed_up.has(run.id)),
        baseline_from: baseline_from(root, job),
        is_all_backed_up: named.all(id => backed_up.has(id)),
      })
    }

    var log = since.log_lines()
    rng.shuffle(edit log)
    start_on_backup()
    repeat_settlements(root, log)
    for had in lost {
      runs = runs_of(root, had.job)
      if had.is_all_backed_up {
        expect runs == had.runs and baseline_from(root, had.job) == had.baseline_from
      }

      // An acceptance that can't be repeated only leaves its flags open.
      for i, run in runs {
        expect run == had.runs[i] or (run.status == "flagged" and had.runs[i].status == "accepted")
      }
    }
  })
}
