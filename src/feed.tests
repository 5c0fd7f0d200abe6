import tasks
import server/scenarios { Reply, TestClient, anonymous, checkpoint, kill, move_clock, start, wait }
import ./scenes {
  clear_flag, listed, logged_in, new_engineer, new_scheduler, report, report_at, warm_up,
  with_server,
}

with scenarios

fn resume(client: TestClient, batch: Reply) -> Reply {
  client.get("/events?after={batch.text_at("next")}")
}

fn runs_in(batch: Reply) -> List<Text> { listed(batch, "events", ["run"]) }

// Takes the step while the client is waiting for news. Returns the batch and the step's reply.
fn while_waiting(
  client: TestClient,
  batch: Reply,
  step: concurrent fn() -> Reply,
) -> (Reply, Reply) {
  tasks.all(
    () => resume(client, batch),
    () => {
      wait(2s)
      step()
    },
  )
}

test "a flag and its clearance are sent as they happen, and a repeat or a normal run isn't" {
  with_server(() => {
    (cron, root) = (new_scheduler(), logged_in("root"))
    warm_up(cron, "backup")
    _ = report(cron, "backup", 4, 9_000)
    began = checkpoint().at
    ready = root.get("/events")
    expect runs_in(ready).is_empty()

    (first, slow) = while_waiting(root, ready, () => report(cron, "backup", 5, 9_000))
    expect runs_in(first) == [slow.body]
    (second, cleared) = while_waiting(root, first, () => clear_flag(root, slow))
    expect runs_in(second) == [cleared.body]
    expect checkpoint().at - began < 4_500  // That's the two waits, and hardly any delay.

    expect clear_flag(root, slow).status() == 200
    expect report(cron, "backup", 5, 9_000).status() == 200
    expect report(cron, "backup", 6, 1_000).text_at("status") == "normal"
    quiet = resume(root, second)
    expect runs_in(quiet).is_empty() and quiet.text_at("next") == second.text_at("next")
  })
}

test "a dashboard that comes back gets what it missed in order, even if the clock went back" {
  with_server(() => {
    (cron, root) = (new_scheduler(), logged_in("root"))
    ready = root.get("/events")
    warm_up(cron, "backup")
    first = report(cron, "backup", 9, 9_000)
    kill()
    move_clock(-1h)
    start([])
    second = report(cron, "backup", 4, 9_000)
    expected = [first.body, second.body, clear_flag(root, first).body]

    missed = resume(root, ready)
    expect runs_in(missed) == expected
    for i in 0..3 {
      expect runs_in(root.get("/events?after={missed.text_at("events.{i}.id")}"))
        == expected[i + 1..]
    }

    expect root.get("/events").text_at("next") == missed.text_at("next")
  })
}

test "a backlog of several batches is sent whole" {
  with_server(() => {
    (cron, root) = (new_scheduler(), logged_in("root"))
    ready = root.get("/events")
    warm_up(cron, "backup")
    var expected = List<Text>()
    for year in 1900..2001 {
      expected.push(report_at(cron, "backup", "{year}-01-01T00:00:00Z", 1).body)
    }

    first = resume(root, ready)
    expect runs_in(first).size == 100 and runs_in(first) + runs_in(resume(root, first)) == expected
  })
}

// Follows the feed until it goes quiet.
fn follow(client: TestClient, ready: Reply) -> List<Text> {
  var batch = resume(client, ready), runs = List<Text>()
  while not runs_in(batch).is_empty() {
    runs += runs_in(batch)
    batch = resume(client, batch)
  }

  runs
}

test "flags and clearances that are saved at once each reach the feed once" {
  with_server(() => {
    (cron, root) = (new_scheduler(), logged_in("root"))
    warm_up(cron, "backup")
    ready = root.get("/events")
    (sent, cleared) = simulate(
      only: [],
      () => tasks.all(
        () => follow(root, ready),
        () => tasks.map_index(3, i => clear_flag(root, report(cron, "backup", 4 + i, 9_000))),
      ),
    )

    expect sent.size == 6
    for run in cleared {
      own = sent.filter(body => body.contains(run.text_at("id")))
      expect own.size == 2 and own[0].contains(`"status":"flagged"`) and own[1] == run.body
    }
  })
}

test "the feed refuses strangers, unknown positions, and an engineer who's removed as they wait" {
  with_server(() => {
    (cron, ann, root) = (new_scheduler(), new_engineer("ann"), logged_in("root"))
    expect each(anonymous(), cron).get("/events").status() == 401
    expect ann.get("/events?after=ffff").status() == 410

    warm_up(cron, "backup")
    (batch, _) = while_waiting(ann, ann.get("/events"), () => {
      _ = root.delete("/engineers/{root.get("/engineers").text_at("engineers.1.id")}")
      report(cron, "backup", 4, 9_000)
    })

    expect batch.status() == 401
  })
}
