import json
import tasks
import server/scenarios { Reply, TestClient, anonymous, power_loss, start }
import ./scenes {
  clear_flag, confirm_flag, logged_in, new_engineer, new_scheduler, report, report_june, warm_up,
  with_server,
}

with scenarios

test "a flagged run enters the baseline only once it's cleared, even across a power loss" {
  with_server(() => {
    (cron, ann) = (new_scheduler(), new_engineer("ann"))
    warm_up(cron, "backup", window: 3)
    slow = [4, 5, 6].map(day => report(cron, "backup", day, 9_000))
    expect ann.get("/job?name=backup").int_at("baseline.median_ms") == 1_000

    cleared = clear_flag(ann, slow[0])
    expect cleared.text_at("status") == "cleared" and cleared.text_at("cleared_by") == "ann"
    expect ann.get("/job?name=backup").int_at("baseline.median_ms") == 1_010
    _ = clear_flag(ann, slow[1])

    power_loss()
    start([])
    expect report(cron, "backup", 7, 9_000).text_at("status") == "normal"
    expect ann.get("/flags").json_at("flags") == "[{slow[2].body}]"
  })
}

test "only an engineer can clear a run, and only one that was flagged" {
  with_server(() => {
    (cron, root) = (new_scheduler(), logged_in("root"))
    warm_up(cron, "backup")
    expect clear_flag(each(anonymous(), cron), report(cron, "backup", 4, 9_000)).status() == 401
    expect clear_flag(root, report(cron, "backup", 5, 1_000)).status() == 409
    expect clear_flag(root, report(cron, "etl", 5, 1_000)).status() == 409
    expect root.post("/flags/nothing/clear", "").status() == 404
    expect root.get("/flags").int_at("flags.size") == 1
  })
}

test "flags are listed with the latest start first, and cleared ones only on request" {
  with_server(() => {
    (cron, root) = (new_scheduler(), logged_in("root"))
    for job in ["backup", "etl"] { warm_up(cron, job) }
    (latest, earliest) = (report(cron, "etl", 9, 1), report(cron, "etl", 4, 1))
    cleared = clear_flag(root, report(cron, "backup", 6, 1))
    expect root.get("/flags").json_at("flags") == "[{latest.body},{earliest.body}]"

    first = root.get("/flags?include_cleared=true&limit=2")
    expect first.json_at("flags") == "[{latest.body},{cleared.body}]"
    second = root.get("/flags?include_cleared=true&cursor={first.text_at("next")}")
    expect second.json_at("flags") == "[{earliest.body}]"
  })
}

test "when two engineers clear a flag at once, both see the same clearance" {
  with_server(() => {
    (cron, engineers) = (new_scheduler(), [new_engineer("ann"), new_engineer("bo")])
    warm_up(cron, "backup")
    slow = report(cron, "backup", 4, 9_000)
    replies = simulate(only: [], () => tasks.map_index(2, i => clear_flag(engineers[i], slow)))
    expect replies[0].text_at("status") == "cleared" and replies[0].body == replies[1].body
    expect engineers[0].get("/job?name=backup").int_at("baseline.runs") == 4
  })
}

test "a confirmed run leaves the open list and stays out of the baseline, even after a power loss" {
  with_server(() => {
    (cron, ann) = (new_scheduler(), new_engineer("ann"))
    warm_up(cron, "backup")
    slow = report(cron, "backup", 4, 9_000)
    confirmed = confirm_flag(ann, slow)
    expect confirmed.text_at("status") == "confirmed" and confirmed.text_at("confirmed_by") == "ann"

    power_loss()
    start([])
    expect clear_flag(ann, slow).status() == 409
    expect ann.get("/flags").int_at("flags.size") == 0
    expect ann.get("/flags?include_cleared=true").json_at("flags") == "[{confirmed.body}]"
    expect report(cron, "backup", 5, 9_000).json_at("baseline") == slow.json_at("baseline")
  })
}

test "a reason is 1 to 200 bytes of printable text" {
  with_server(() => {
    (cron, root) = (new_scheduler(), logged_in("root"))
    warm_up(cron, "backup")
    (slow, longest) = (report(cron, "backup", 4, 9_000), "é".repeat(100))
    for reason in ["", "a\nb", "\u{202e}", longest + "x"] {
      expect confirm_flag(root, slow, reason).status() == 400
    }

    expect root.post("/flags/{slow.text_at("id")}/confirm", "\{}").status() == 400
    expect root.post("/flags/nothing/confirm", `{"reason":"x"}`).status() == 404
    expect confirm_flag(root, slow, longest).text_at("reason") == longest
    expect confirm_flag(root, slow, "").status() == 400
  })
}

fn clear_with(client: TestClient, reported: Reply, body: Str) -> Reply {
  client.post("/flags/{reported.text_at("id")}/clear", body)
}

test "a clearance takes no body or an empty object, so it can't be mistaken for a confirmation" {
  with_server(() => {
    (cron, root) = (new_scheduler(), logged_in("root"))
    flags =
      report_june(cron, root, "backup", [59_000, 60_000, 61_000, 300_000, 70_000, 71_000])[3..]
    expect flags.all(flag => flag.text_at("status") == "flagged")
    position = root.get("/events").text_at("next")
    for body in [`{"reason": "disk was full"}`, `{{{`, "null", "[]"] {
      expect clear_with(root, flags[0], body).status() == 400
    }

    expect root.get("/flags").json_at("flags.2") == flags[0].body
    expect root.get("/events").text_at("next") == position
    expect root.get("/job?name=backup").json_at("baseline")
      == `{"runs":3,"median_ms":60000,"mad_ms":1000}`
    expect confirm_flag(root, flags[0], "disk was full").status() == 200

    for (flag, body) in [(flags[1], ""), (flags[2], `{}`), (flags[1], ""), (flags[1], `{ } `)] {
      cleared = clear_with(root, flag, body)
      expect cleared.status() == 200 and cleared.text_at("status") == "cleared"
    }

    expect clear_with(root, flags[1], `{{{`).status() == 400
    expect root.post("/flags/nothing/clear", "").status() == 404
    expect root.post("/flags/nothing/clear", `{"reason": "x"}`).status() == 400
    for body in ["", `{}`, `{{{`] { expect clear_with(cron, flags[1], body).status() == 401 }
  })
}

type Field = reason | through | other
type Fields = List<Field> where it.size <= 3
type NoObject = Text where not it.contains("}")
type Body = object(Fields) | in_list(Fields) | cut_off(Fields) | twice(Fields) | raw(NoObject)
type Bodies = List<Body> where it.size <= 10

fn object_with(fields: [Field], value: Str) -> Text {
  members = fields.map(field => "{json.quote(field.name)}:{json.quote(value)}")
  "\{{members.join(",")}}"
}

// Each field has this value.
fn Body.text(self, value: Str) -> Text {
  match self {
    :object(fields) => object_with(fields, value)
    :in_list(fields) => "[{object_with(fields, value)}]"
    :cut_off(fields) => object_with(fields, value).trim_suffix("}")
    :twice(fields) => object_with(fields, value).repeat(2)
    :raw(text) => text
  }
}

fn Body.suits(self, route: Str) -> Bool {
  match route {
    "/flags/:id/clear" => self == :raw("") or self == :object([])
    "/flags/:id/confirm" => self == :object([:reason])
    "/flags/:id/accept" =>
      self == :object([:reason, :through]) or self == :object([:through, :reason])
    else => panic("say which bodies a new way of settling takes")
  }
}

test "every route that settles a flag takes just its own bodies, and any other changes nothing" (
  bodies: Bodies,
) {
  set_time_limit(5m)
  with_server(() => {
    (cron, root) = (new_scheduler(), logged_in("root"))
    for (method, route) in scenarios.served_routes() {
      if method == "GET" or not route.starts_with("/flags") { continue }
      id = report_june(cron, root, route, [59_000, 60_000, 61_000, 300_000])[3].text_at("id")
      for body in bodies {
        before = saved_flags(root)
        statuses = [id, "nothing"].map(flag => {
          root.call(method, route.replace(":id", flag), body.text(id)).status()
        })

        if body.suits(route) {
          expect statuses == [200, 404]
        } else {
          expect statuses == [400, 400] and saved_flags(root) == before
        }
      }
    }
  })
}

fn saved_flags(client: TestClient) -> List<Text> {
  ["/events", "/flags?include_cleared=true", "/jobs"].map(path => client.get(path).body)
}
