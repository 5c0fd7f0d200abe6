// Clearing, confirming and accepting flags. log.tests has the lines that they leave in the log.
import json
import tasks
import server/scenarios { Reply, TestClient, anonymous, checkpoint, kill, power_loss, start }
import /test/sheet { Sheet }
import ./scenes {
  Login, accept_flag, clear_flag, configure, confirm_flag, june, listed, logged_in, new_engineer,
  new_scheduler, report, report_at, report_june, three_flags, warm_up, with_server,
}

with scenarios

fn baseline(runs: Int, median_ms: Int, mad_ms: Int) -> Text {
  "\{\"runs\":{runs},\"median_ms\":{median_ms},\"mad_ms\":{mad_ms}}"
}

// The events since `ready`, as the start and status of each one's run.
fn events_since(client: TestClient, ready: Reply) -> List<Text> {
  var events = List<Text>(), position = ready.text_at("next")
  while position != client.get("/events").text_at("next") {
    batch = client.get("/events?after={position}")
    events += listed(batch, "events", ["run.started_at", "run.status"])
    position = batch.text_at("next")
  }

  events
}

fn event_for(run: Reply, status: Str) -> Text { "{run.text_at("started_at")} {status}" }

// One job's story, from an incident and a lasting change to the weekly review.

// `backup` has the replies to that job's reports, by their day of June.
data Story { root: TestClient, cron: TestClient, backup: Map<Int, Reply> = Map() }

fn Story.report(edit self, day: Int, duration_ms: Int) -> Text {
  @backup[day] = report_at(@cron, "backup", june(day), duration_ms)
  @backup[day].text_at("status")
}

fn Story.position(self) -> Text { @root.get("/events").text_at("next") }

fn Story.confirm_an_incident(edit self) {
  expect configure(@root, "backup", window: 5).status() == 200
  for day in 1..=3 { expect @report(day, 58_000 + day * 1_000) == "unscored" }
  for i, duration_ms in [84_000, 300_000, 86_000, 85_000] {
    expect @report(4 + i, duration_ms) == "flagged"
  }

  confirmed = confirm_flag(@root, @backup[5], "=disk full")
  expect confirmed.status() == 200 and confirmed.text_at("status") == "confirmed"
  expect confirmed.text_at("confirmed_by") == "root" and confirmed.json_at("cleared_by") == "null"
  expect listed(@root.get("/flags"), "flags", ["started_at"]) == [june(7), june(6), june(4)]

  job = @root.get("/job?name=backup")
  expect job.json_at("baseline") == baseline(3, 60_000, 1_000)
  expect job.json_at("baseline_from") == "null"
}

fn Story.repeat_and_get_refused(self) {
  position = @position()
  again = confirm_flag(@root, @backup[5], "another")
  expect again.status() == 200 and again.text_at("reason") == "=disk full"

  expect clear_flag(@root, @backup[5]).status() == 409
  expect accept_flag(@root, @backup[5], @backup[7]).status() == 409
  expect confirm_flag(@root, @backup[3]).status() == 409

  expect accept_flag(@root, @backup[6], @backup[4]).status() == 400
  unknown = `{"reason":"new index","through":"nothing"}`
  expect @root.post("/flags/{@backup[4].text_at("id")}/accept", unknown).status() == 400
  expect confirm_flag(@root, @backup[4], "").status() == 400

  expect confirm_flag(@cron, @backup[4]).status() == 401
  expect accept_flag(@cron, @backup[4], @backup[4]).status() == 401
  expect @position() == position
}

fn Story.accept_a_change(self) {
  position = @position()
  accepted = accept_flag(@root, @backup[4], @backup[6], "new index")
  expect accepted.status() == 200 and accepted.text_at("started_at") == june(4)
  runs = @root.get("/runs?job=backup&limit=4")
  expect listed(runs, "runs", ["status", "reason", "cleared_by"]) == [
    "flagged null null",
    "accepted new index root",
    "confirmed =disk full null",
    "accepted new index root",
  ]

  expect listed(@root.get("/events?after={position}"), "events", ["run.started_at", "run.status"])
    == ["{june(4)} accepted", "{june(6)} accepted"]
  job = @root.get("/job?name=backup")
  expect job.int_at("runs") == 7 and job.text_at("baseline_from") == june(4)
  expect job.json_at("baseline") == baseline(2, 85_000, 1_000)

  again = accept_flag(@root, @backup[4], @backup[7], "another")
  expect again.status() == 200 and again.body == accepted.body
  expect @root.get("/runs?job=backup&limit=4").body == runs.body
}

fn Story.score_later_runs(edit self) {
  expect @report(8, 87_000) == "unscored" and @report(9, 60_000) == "flagged"
  expect @backup[9].json_at("baseline") == baseline(3, 86_000, 1_000)
  expect report_at(@cron, "backup", "2026-05-31T02:00:00Z", 60_000).text_at("status") == "unscored"
  expect @root.get("/job?name=backup").json_at("baseline") == baseline(3, 86_000, 1_000)
  expect clear_flag(@root, @backup[7]).status() == 200
  expect @root.get("/job?name=backup").json_at("baseline") == baseline(4, 85_500, 1_000)
}

fn Story.accept_an_earlier_change(self) {
  expect configure(@root, "etl", window: 5, min_history: 1).status() == 200
  etl = [1, 2, 3].map(day => report_at(@cron, "etl", june(day), day * 1_000))
  expect etl.map(run => run.text_at("status")) == ["unscored", "flagged", "flagged"]
  expect accept_flag(@root, etl[1], @backup[9]).status() == 400
  expect accept_flag(@root, etl[2], etl[2], "b").status() == 200
  expect accept_flag(@root, etl[1], etl[2], "a").status() == 200
  expect listed(@root.get("/runs?job=etl"), "runs", ["status", "reason"])
    == ["accepted b", "accepted a", "unscored null"]

  job = @root.get("/job?name=etl")
  expect job.text_at("baseline_from") == june(3)
    and job.json_at("baseline") == baseline(1, 3_000, 0)
}

fn Story.review_after_a_restart(self) {
  kill()
  start([])
  sheet = Sheet(@root.get("/flags.csv?from=2026-06-04&to=2026-06-09").body)
  expect sheet.column("status") == ["accepted", "confirmed", "accepted", "cleared", "flagged"]
  expect sheet.column("reason") == ["new index", "'=disk full", "new index", "", ""]

  events =
    listed(@root.get("/events?after=0"), "events", ["run.started_at", "run.status", "run.reason"])
  expect events.filter(event => event.starts_with(june(5)))
    == ["{june(5)} flagged null", "{june(5)} confirmed =disk full"]
}

test "an incident and a lasting change are settled, and the review tells them apart" {
  with_server(() => {
    var story = Story { root: logged_in("root"), cron: new_scheduler() }
    story.confirm_an_incident()
    story.repeat_and_get_refused()
    story.accept_a_change()
    story.score_later_runs()
    story.accept_an_earlier_change()
    story.review_after_a_restart()
  })
}

// Clearing and confirming.

test "a cleared run enters the baseline and an open flag doesn't, even across a power loss" {
  with_server(() => {
    (cron, ann) = (new_scheduler(), new_engineer("ann"))
    warm_up(cron, "backup", window: 3)
    slow = [4, 5, 6].map(day => report(cron, "backup", day, 9_000))
    expect ann.get("/job?name=backup").int_at("baseline.median_ms") == 1_000

    cleared = clear_flag(ann, slow[0])
    expect cleared.text_at("status") == "cleared" and cleared.text_at("cleared_by") == "ann"
    expect ann.get("/job?name=backup").int_at("baseline.median_ms") == 1_010
    _ = clear_flag(ann, slow[1])

    power_loss()
    start([])
    expect report(cron, "backup", 7, 9_000).text_at("status") == "normal"
    expect ann.get("/flags").json_at("flags") == "[{slow[2].body}]"
  })
}

test "only an engineer can clear a run, and only one that was flagged" {
  with_server(() => {
    (cron, root) = (new_scheduler(), logged_in("root"))
    warm_up(cron, "backup")
    expect clear_flag(each(anonymous(), cron), report(cron, "backup", 4, 9_000)).status() == 401
    expect clear_flag(root, report(cron, "backup", 5, 1_000)).status() == 409
    expect clear_flag(root, report(cron, "etl", 5, 1_000)).status() == 409
    expect root.post("/flags/nothing/clear", "").status() == 404
    expect root.get("/flags").int_at("flags.size") == 1
  })
}

test "when two engineers clear a flag at once, both see the same clearance" {
  with_server(() => {
    (cron, engineers) = (new_scheduler(), [new_engineer("ann"), new_engineer("bo")])
    warm_up(cron, "backup")
    slow = report(cron, "backup", 4, 9_000)
    replies = simulate(only: [], () => tasks.map_index(2, i => clear_flag(engineers[i], slow)))
    expect replies[0].text_at("status") == "cleared" and replies[0].body == replies[1].body
    expect engineers[0].get("/job?name=backup").int_at("baseline.runs") == 4
  })
}

test "a confirmed run leaves the open list and stays out of the baseline, even after a power loss" {
  with_server(() => {
    (cron, ann) = (new_scheduler(), new_engineer("ann"))
    warm_up(cron, "backup")
    slow = report(cron, "backup", 4, 9_000)
    confirmed = confirm_flag(ann, slow)
    expect confirmed.text_at("status") == "confirmed" and confirmed.text_at("confirmed_by") == "ann"

    power_loss()
    start([])
    expect clear_flag(ann, slow).status() == 409
    expect ann.get("/flags").int_at("flags.size") == 0
    expect ann.get("/flags?include_cleared=true").json_at("flags") == "[{confirmed.body}]"
    expect report(cron, "backup", 5, 9_000).json_at("baseline") == slow.json_at("baseline")
  })
}

// Accepting: at its limit, through crashes and in races.

test "an acceptance takes 1,000 open flags, and no more" {
  set_time_limit(5m)
  with_server(() => {
    (cron, root) = (new_scheduler(), logged_in("root"))
    expect configure(root, "poll", min_history: 1).status() == 200
    _ = report_at(cron, "poll", "{Moment.epoch()}", 1_000)

    // They're reported latest first, so that their ids aren't in the order of their starts.
    flags = List
      .filled_by(1_001, i => {
        report_at(cron, "poll", "{Moment.epoch() + (1_001 - i) * 1m}", 2_000)
      })
      .reversed()
    expect flags.all(flag => flag.text_at("status") == "flagged")

    ready = root.get("/events")
    expect accept_flag(root, flags[0], flags[1_000]).status() == 409
    expect events_since(root, ready).is_empty()
    expect root.get("/job?name=poll").json_at("baseline_from") == "null"

    expect accept_flag(root, flags[0], flags[999]).status() == 200
    expect events_since(root, ready) == flags[..1_000].map(flag => event_for(flag, "accepted"))
    expect root.get("/flags").json_at("flags") == "[{flags[1_000].body}]"
  })
}

test "whatever fails, an acceptance is saved whole or not at all" {
  with_server(() => {
    root = logged_in("root")
    flags = three_flags(new_scheduler(), root)
    ready = root.get("/events")
    reply = simulate(() => accept_flag(root, flags[0], flags[2]))
    whole = flags.map(flag => event_for(flag, "accepted"))
    from = root.get("/job?name=backup").json_at("baseline_from")
    if from == "null" {
      expect reply.end is not :status(200)
      expect events_since(root, ready).is_empty() and root.get("/flags").int_at("flags.size") == 3
    } else {
      expect from == flags[0].json_at("started_at") and events_since(root, ready) == whole
    }

    expect accept_flag(root, flags[0], flags[2]).status() == 200
    power_loss()
    start([])
    expect events_since(root, ready) == whole
    expect root.get("/job?name=backup").json_at("baseline_from") == flags[0].json_at("started_at")
  })
}

test "when engineers settle the same flags at once, each is settled once" {
  with_server(() => {
    (cron, ann, root) = (new_scheduler(), new_engineer("ann"), logged_in("root"))
    flags = three_flags(cron, root)
    ready = root.get("/events")
    replies = simulate(only: [], () => tasks.map_index(5, i => match i {
      0 => accept_flag(root, flags[0], flags[2])
      1 => clear_flag(ann, flags[1])
      2 => confirm_flag(ann, flags[1])
      3 => accept_flag(ann, flags[2], flags[2], "mine")
      else => report_at(cron, "backup", june(7), 60_000)
    }))

    (runs, job) = (root.get("/runs?job=backup"), root.get("/job?name=backup"))
    middle = runs.text_at("runs.2.status")
    expect replies.map(reply => reply.status()) == [
      200,
      if middle == "cleared" { 200 } else { 409 },
      if middle == "confirmed" { 200 } else { 409 },
      200,
      201,
    ]

    last = if replies[3].text_at("reason") == "mine" { flags[2] } else { flags[0] }
    expect job.json_at("baseline_from") == last.json_at("started_at")
    expect events_since(root, ready).filter(event => not event.ends_with("flagged")).sorted() == [
      event_for(flags[0], "accepted"),
      event_for(flags[1], middle),
      event_for(flags[2], "accepted"),
    ]

    // The report meets the old baseline, the new one, or one that is still too short.
    match replies[4].text_at("status") {
      "normal" => expect replies[4].int_at("baseline.runs") == 3
        or (replies[4].int_at("baseline.runs") == 4 and middle == "cleared")
      "flagged" =>
        expect replies[4].json_at("baseline") == `{"runs":3,"median_ms":86000,"mad_ms":2000}`
      else => expect replies[4].text_at("status") == "unscored"
    }
  })
}

// Repeats and refusals.

fn refusal(reply: Reply) -> Text { "{reply.status()} {reply.text_at("error")}" }

test "a refusal says why, and a bad through comes before a conflict" {
  with_server(() => {
    (cron, root) = (new_scheduler(), logged_in("root"))
    [_, june_2, unscored, open, confirmed] = report_june(cron, root, "backup", [
      59_000, 60_000, 61_000, 84_000, 300_000,
    ]) else panic("there are five runs")
    expect confirm_flag(root, confirmed).status() == 200

    expect refusal(clear_flag(root, unscored)) == "409 not_flagged"
    expect refusal(confirm_flag(root, unscored)) == "409 not_flagged"
    expect refusal(accept_flag(root, unscored, open)) == "409 not_flagged"
    expect refusal(clear_flag(root, confirmed)) == "409 already_settled"
    expect refusal(accept_flag(root, confirmed, confirmed)) == "409 already_settled"
    expect refusal(accept_flag(root, unscored, june_2)) == "400 bad_through"
    expect refusal(accept_flag(root, confirmed, june_2)) == "400 bad_through"
    expect root.get("/flags").json_at("flags") == "[{open.body}]"
  })
}

test "a second clearance gets the first one's reply, and adds no event and no line to the log" {
  with_server(() => {
    (cron, ann, root) = (new_scheduler(), new_engineer("ann"), logged_in("root"))
    since = checkpoint()
    flag = report_june(cron, root, "backup", [59_000, 60_000, 61_000, 70_000])[3]
    (first, second) = (clear_flag(root, flag), clear_flag(ann, flag))
    expect second.status() == 200 and second.body == first.body
    expect second.text_at("cleared_by") == "root"
    expect confirm_flag(ann, flag).status() == 409
    expect listed(root.get("/events?after=0"), "events", ["run.status"]) == ["flagged", "cleared"]

    (id, roots_id) = (flag.text_at("id"), Login("root").send().text_at("id"))
    lines = since.log_lines().filter(line => line.contains(id))
    expect lines.size == 1 and lines[0].ends_with("flag {id} cleared by {roots_id}")
  })
}

test "a repeated acceptance doesn't take a flag that arrived later, or move baseline_from" {
  with_server(() => {
    (cron, root) = (new_scheduler(), logged_in("root"))
    runs = report_june(cron, root, "backup", [59_000, 60_000, 61_000, 84_000, 85_000])
    june_7 = report_at(cron, "backup", june(7), 86_000)
    expect accept_flag(root, runs[3], june_7, "grew").status() == 200
    late = report_at(cron, "backup", june(6), 300_000)
    expect late.text_at("status") == "flagged"
    expect late.json_at("baseline") == baseline(3, 85_000, 1_000)

    again = accept_flag(root, runs[4], june_7, "again")
    expect again.status() == 200 and again.text_at("reason") == "grew"
    expect root.get("/flags").json_at("flags") == "[{late.body}]"
    expect root.get("/job?name=backup").text_at("baseline_from") == june(4)
  })
}

// The bodies that each route takes.

test "a reason is 1 to 200 bytes of printable text" {
  with_server(() => {
    (cron, root) = (new_scheduler(), logged_in("root"))
    warm_up(cron, "backup")
    (slow, longest) = (report(cron, "backup", 4, 9_000), "é".repeat(100))
    for reason in ["", "a\nb", "\u{202e}", longest + "x"] {
      expect confirm_flag(root, slow, reason).status() == 400
    }

    expect root.post("/flags/{slow.text_at("id")}/confirm", "\{}").status() == 400
    expect root.post("/flags/nothing/confirm", `{"reason":"x"}`).status() == 404
    expect confirm_flag(root, slow, longest).text_at("reason") == longest
    expect confirm_flag(root, slow, "").status() == 400
  })
}

test "an acceptance needs a reason and a run to go through, even when it's repeated" {
  with_server(() => {
    root = logged_in("root")
    flags = three_flags(new_scheduler(), root)
    id = flags[1].text_at("id")
    if each(false, true) { expect accept_flag(root, flags[1], flags[1]).status() == 200 }
    ready = root.get("/events")
    for reason in ["", "a\nb", "x".repeat(201)] {
      expect accept_flag(root, flags[1], flags[2], reason).status() == 400
    }

    for through in ["null", "1", `""`, "\"{"f".repeat(60_000)}\"", flags[0].json_at("id")] {
      body = "\{\"reason\":\"x\",\"through\":{through}}"
      expect root.post("/flags/{id}/accept", body).status() == 400
    }

    expect root.post("/flags/{id}/accept", `{"reason":"x"}`).status() == 400
    expect root.post("/flags/nothing/accept", `{"reason":"x","through":"nothing"}`).status() == 404
    expect events_since(root, ready).is_empty()
  })
}

fn clear_with(client: TestClient, reported: Reply, body: Str) -> Reply {
  client.post("/flags/{reported.text_at("id")}/clear", body)
}

test "a clearance takes no body or an empty object, so it can't be mistaken for a confirmation" {
  with_server(() => {
    (cron, root) = (new_scheduler(), logged_in("root"))
    flags =
      report_june(cron, root, "backup", [59_000, 60_000, 61_000, 300_000, 70_000, 71_000])[3..]
    expect flags.all(flag => flag.text_at("status") == "flagged")
    position = root.get("/events").text_at("next")
    for body in [`{"reason": "disk was full"}`, `{{{`, "null", "[]"] {
      expect clear_with(root, flags[0], body).status() == 400
    }

    expect root.get("/flags").json_at("flags.2") == flags[0].body
    expect root.get("/events").text_at("next") == position
    expect root.get("/job?name=backup").json_at("baseline")
      == `{"runs":3,"median_ms":60000,"mad_ms":1000}`
    expect confirm_flag(root, flags[0], "disk was full").status() == 200

    for (flag, body) in [(flags[1], ""), (flags[2], `{}`), (flags[1], ""), (flags[1], `{ } `)] {
      cleared = clear_with(root, flag, body)
      expect cleared.status() == 200 and cleared.text_at("status") == "cleared"
    }

    expect clear_with(root, flags[1], `{{{`).status() == 400
    expect root.post("/flags/nothing/clear", "").status() == 404
    expect root.post("/flags/nothing/clear", `{"reason": "x"}`).status() == 400
    for body in ["", `{}`, `{{{`] { expect clear_with(cron, flags[1], body).status() == 401 }
  })
}

type Field = reason | through | other
type Fields = List<Field> where it.size <= 3
type NoObject = Text where not it.contains("}")
type Body = object(Fields) | in_list(Fields) | cut_off(Fields) | twice(Fields) | raw(NoObject)
type Bodies = List<Body> where it.size <= 10

fn object_with(fields: [Field], value: Str) -> Text {
  members = fields.map(field => "{json.quote(field.name)}:{json.quote(value)}")
  "\{{members.join(",")}}"
}

// Each field has this value.
fn Body.text(self, value: Str) -> Text {
  match self {
    :object(fields) => object_with(fields, value)
    :in_list(fields) => "[{object_with(fields, value)}]"
    :cut_off(fields) => object_with(fields, value).trim_suffix("}")
    :twice(fields) => object_with(fields, value).repeat(2)
    :raw(text) => text
  }
}

fn Body.suits(self, route: Str) -> Bool {
  match route {
    "/flags/:id/clear" => self == :raw("") or self == :object([])
    "/flags/:id/confirm" => self == :object([:reason])
    "/flags/:id/accept" =>
      self == :object([:reason, :through]) or self == :object([:through, :reason])
    else => panic("say which bodies a new way of settling takes")
  }
}

test "every route that settles a flag takes just its own bodies, and any other changes nothing" (
  bodies: Bodies,
) {
  set_time_limit(5m)
  with_server(() => {
    (cron, root) = (new_scheduler(), logged_in("root"))
    for (method, route) in scenarios.served_routes() {
      if method == "GET" or not route.starts_with("/flags") { continue }
      id = report_june(cron, root, route, [59_000, 60_000, 61_000, 300_000])[3].text_at("id")
      for body in bodies {
        before = saved_flags(root)
        statuses = [id, "nothing"].map(flag => {
          root.call(method, route.replace(":id", flag), body.text(id)).status()
        })

        if body.suits(route) {
          expect statuses == [200, 404]
        } else {
          expect statuses == [400, 400] and saved_flags(root) == before
        }
      }
    }
  })
}

fn saved_flags(client: TestClient) -> List<Text> {
  ["/events", "/flags?include_cleared=true", "/jobs"].map(path => client.get(path).body)
}
