// An acceptance at its limit, in races and through crashes. settling.tests has its everyday use.
import tasks
import server/scenarios { Reply, TestClient, power_loss, start }
import ./scenes {
  accept_flag, clear_flag, configure, confirm_flag, june, listed, logged_in, new_engineer,
  new_scheduler, report_at, three_flags, with_server,
}

with scenarios

// The events since `ready`, as the start and status of each one's run.
fn events_since(client: TestClient, ready: Reply) -> List<Text> {
  var events = List<Text>(), position = ready.text_at("next")
  while position != client.get("/events").text_at("next") {
    batch = client.get("/events?after={position}")
    events += listed(batch, "events", ["run.started_at", "run.status"])
    position = batch.text_at("next")
  }

  events
}

fn event_for(run: Reply, status: Str) -> Text { "{run.text_at("started_at")} {status}" }

test "an acceptance takes 1,000 open flags, and no more" {
  set_time_limit(5m)
  with_server(() => {
    (cron, root) = (new_scheduler(), logged_in("root"))
    expect configure(root, "poll", min_history: 1).status() == 200
    _ = report_at(cron, "poll", "{Moment.epoch()}", 1_000)

    // They're reported latest first, so that their ids aren't in the order of their starts.
    flags = List
      .filled_by(1_001, i => {
        report_at(cron, "poll", "{Moment.epoch() + (1_001 - i) * 1m}", 2_000)
      })
      .reversed()
    expect flags.all(flag => flag.text_at("status") == "flagged")

    ready = root.get("/events")
    expect accept_flag(root, flags[0], flags[1_000]).status() == 409
    expect events_since(root, ready).is_empty()
    expect root.get("/job?name=poll").json_at("baseline_from") == "null"

    expect accept_flag(root, flags[0], flags[999]).status() == 200
    expect events_since(root, ready) == flags[..1_000].map(flag => event_for(flag, "accepted"))
    expect root.get("/flags").json_at("flags") == "[{flags[1_000].body}]"
  })
}

test "an acceptance needs a reason and a run to go through, even when it's repeated" {
  with_server(() => {
    root = logged_in("root")
    flags = three_flags(new_scheduler(), root)
    id = flags[1].text_at("id")
    if each(false, true) { expect accept_flag(root, flags[1], flags[1]).status() == 200 }
    ready = root.get("/events")
    for reason in ["", "a\nb", "x".repeat(201)] {
      expect accept_flag(root, flags[1], flags[2], reason).status() == 400
    }

    for through in ["null", "1", `""`, "\"{"f".repeat(60_000)}\"", flags[0].json_at("id")] {
      body = "\{\"reason\":\"x\",\"through\":{through}}"
      expect root.post("/flags/{id}/accept", body).status() == 400
    }

    expect root.post("/flags/{id}/accept", `{"reason":"x"}`).status() == 400
    expect root.post("/flags/nothing/accept", `{"reason":"x","through":"nothing"}`).status() == 404
    expect events_since(root, ready).is_empty()
  })
}

test "whatever fails, an acceptance is saved whole or not at all" {
  with_server(() => {
    root = logged_in("root")
    flags = three_flags(new_scheduler(), root)
    ready = root.get("/events")
    reply = simulate(() => accept_flag(root, flags[0], flags[2]))
    whole = flags.map(flag => event_for(flag, "accepted"))
    from = root.get("/job?name=backup").json_at("baseline_from")
    if from == "null" {
      expect reply.end is not :status(200)
      expect events_since(root, ready).is_empty() and root.get("/flags").int_at("flags.size") == 3
    } else {
      expect from == flags[0].json_at("started_at") and events_since(root, ready) == whole
    }

    expect accept_flag(root, flags[0], flags[2]).status() == 200
    power_loss()
    start([])
    expect events_since(root, ready) == whole
    expect root.get("/job?name=backup").json_at("baseline_from") == flags[0].json_at("started_at")
  })
}

test "when engineers settle the same flags at once, each is settled once" {
  with_server(() => {
    (cron, ann, root) = (new_scheduler(), new_engineer("ann"), logged_in("root"))
    flags = three_flags(cron, root)
    ready = root.get("/events")
    replies = simulate(only: [], () => tasks.map_index(5, i => match i {
      0 => accept_flag(root, flags[0], flags[2])
      1 => clear_flag(ann, flags[1])
      2 => confirm_flag(ann, flags[1])
      3 => accept_flag(ann, flags[2], flags[2], "mine")
      else => report_at(cron, "backup", june(7), 60_000)
    }))

    (runs, job) = (root.get("/runs?job=backup"), root.get("/job?name=backup"))
    middle = runs.text_at("runs.2.status")
    expect replies.map(reply => reply.status()) == [
      200,
      if middle == "cleared" { 200 } else { 409 },
      if middle == "confirmed" { 200 } else { 409 },
      200,
      201,
    ]

    last = if replies[3].text_at("reason") == "mine" { flags[2] } else { flags[0] }
    expect job.json_at("baseline_from") == last.json_at("started_at")
    expect events_since(root, ready).filter(event => not event.ends_with("flagged")).sorted() == [
      event_for(flags[0], "accepted"),
      event_for(flags[1], middle),
      event_for(flags[2], "accepted"),
    ]

    // The report meets the old baseline, the new one, or one that is still too short.
    match replies[4].text_at("status") {
      "normal" => expect replies[4].int_at("baseline.runs") == 3
        or (replies[4].int_at("baseline.runs") == 4 and middle == "cleared")
      "flagged" =>
        expect replies[4].json_at("baseline") == `{"runs":3,"median_ms":86000,"mad_ms":2000}`
      else => expect replies[4].text_at("status") == "unscored"
    }
  })
}
