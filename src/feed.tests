import tasks
import server/scenarios { OpenStream, Reply, TestClient, anonymous, kill, move_clock, start }
import ./scenes {
  clear_flag, logged_in, new_engineer, new_scheduler, report, report_at, warm_up, with_server,
}

with scenarios

fn resume(client: TestClient, last_seen: Reply) -> OpenStream {
  client.with_header("last-event-id", last_seen.header("id")).stream("/events")
}

// Connects and disconnects, and returns the event to resume from.
fn starting_point(client: TestClient) -> Reply {
  live = client.stream("/events")
  ready = live.next(1s)
  expect ready.header("event") == "ready"
  live.close()
  ready
}

fn summary(events: [Reply]) -> List<Text> {
  events.map(sent => "{sent.header("event")} {sent.body}")
}

test "new flags and clearances are pushed as they happen, and nothing else is" {
  with_server(() => {
    (cron, root) = (new_scheduler(), logged_in("root"))
    warm_up(cron, "backup")
    _ = report(cron, "backup", 4, 9_000)
    live = root.stream("/events")
    expect summary(live.read_for(1s)) == ["ready \{}"]

    slow = report(cron, "backup", 5, 9_000)
    expect summary(live.read_for(1s)) == ["flagged {slow.body}"]
    cleared = clear_flag(root, slow)
    expect summary(live.read_for(1s)) == ["cleared {cleared.body}"]

    expect clear_flag(root, slow).status() == 200
    expect report(cron, "backup", 5, 9_000).status() == 200
    expect report(cron, "backup", 6, 1_000).text_at("status") == "normal"
    expect live.read_for(1s).is_empty()
  })
}

test "a dashboard that reconnects gets what it missed in order, even if the clock went back" {
  with_server(() => {
    (cron, root) = (new_scheduler(), logged_in("root"))
    ready = starting_point(root)
    warm_up(cron, "backup")
    first = report(cron, "backup", 9, 9_000)
    kill()
    move_clock(-1h)
    start([])
    second = report(cron, "backup", 4, 9_000)
    cleared = clear_flag(root, first)

    expected = ["flagged {first.body}", "flagged {second.body}", "cleared {cleared.body}"]
    missed = resume(root, ready).read_for(1s)
    expect summary(missed) == expected
    for i, seen in missed {
      expect summary(resume(root, seen).read_for(1s)) == expected[i + 1..]
    }

    expect starting_point(root).header("id") == missed[2].header("id")
  })
}

test "a backlog of several batches is sent whole" {
  with_server(() => {
    (cron, root) = (new_scheduler(), logged_in("root"))
    ready = starting_point(root)
    warm_up(cron, "backup")
    var expected = List<Text>()
    for year in 1900..2001 {
      expected.push("flagged {report_at(cron, "backup", "{year}-01-01T00:00:00Z", 1).body}")
    }

    expect summary(resume(root, ready).read_for(1s)) == expected
  })
}

test "flags and clearances that are saved at once each reach the feed once" {
  with_server(() => {
    (cron, root) = (new_scheduler(), logged_in("root"))
    warm_up(cron, "backup")
    live = root.stream("/events")
    _ = live.next(1s)
    cleared = simulate(only: [], () => {
      tasks.map_index(3, i => clear_flag(root, report(cron, "backup", 4 + i, 9_000)))
    })

    events = live.read_for(1s)
    expect events.size == 6
    for run in cleared {
      own = events.filter(sent => sent.text_at("id") == run.text_at("id"))
      expect own.map(sent => sent.header("event")) == ["flagged", "cleared"]
    }
  })
}

test "the feed refuses strangers and unknown positions, and ends when its engineer is removed" {
  with_server(() => {
    (cron, ann, root) = (new_scheduler(), new_engineer("ann"), logged_in("root"))
    expect each(anonymous(), cron).get("/events").status() == 401
    expect ann.with_header("last-event-id", "ffff").get("/events").status() == 410

    warm_up(cron, "backup")
    live = ann.stream("/events")
    _ = live.next(1s)
    _ = root.delete("/engineers/{root.get("/engineers").text_at("engineers.1.id")}")
    _ = report(cron, "backup", 4, 9_000)
    expect live.next(5s).end is :truncated
  })
}
