// Plays generated histories on the real server and on the plain model, and compares all that a
// client is sent: each reply, every page of every list, the feed and the spreadsheet.
import json { Json }
import random
import server/scenarios { Reply, TestClient, move_clock, power_loss, start }
import /test/sheet { Sheet }
import ./model { Model, Run }
import ./scenes { configure, logged_in, new_engineer, new_scheduler, report_at, with_server }

with scenarios

type Job = backup | backup2 | etl
type Engineer = ann | root
type Small = Int where 1 <= it <= 5
type Day = Int where 0 <= it <= 40
type TimeOfDay = midnight | noon | last_moment
type ShortRun = Int where 0 <= it <= 12

type Step =
  | finish(job: Job, day: Day, at: TimeOfDay, duration_ms: ShortRun)
  | clear(by: Engineer, pick: u8)
  | confirm(by: Engineer, pick: u8)
  | accept(by: Engineer, pick: u8, through: u8)
  | configure(job: Job, half_mads: Small, window: Small, min_history: Small)
  | tolerate(job: Job, tolerance_ms: ShortRun)
  | lose_power(sets_clock_back: Bool)
  | poll
  | list(limit: Small)
  | export(first: Day, days: Small)

// The clients, the model, and the events that a dashboard has been sent up to its `position`.
data World {
  cron: TestClient,
  engineers: List<TestClient>,
  position: Text,
  events: List<Run> = [],
  plain: Model = Model {},
}

fn World.new() -> World {
  engineers: List<TestClient> = [new_engineer("ann"), logged_in("root")]
  World { cron: new_scheduler(), engineers, position: engineers[0].get("/events").text_at("next") }
}

fn World.get(self, path: Str) -> Reply { @engineers[0].get(path) }

fn moment_of(day: Int, at: TimeOfDay) -> Moment {
  Moment.epoch() + day * 24h + match at {
    :midnight => 0s
    :noon => 12h
    :last_moment => 24h - 1us
  }
}

fn run_in(reply: Reply) -> Run { json.decode_strict<Run>(reply.body) }

fn World.finish(edit self, job: Str, started_at: Moment, duration_ms: Int) {
  reply = report_at(@cron, job, "{started_at}", duration_ms)
  match @plain.find(job, started_at) {
    none => {
      due = @plain.report(Run { id: reply.text_at("id"), job, started_at, duration_ms })
      expect reply.status() == 201 and run_in(reply) == due
    }
    some(saved) if saved.duration_ms == duration_ms =>
      expect reply.status() == 200 and run_in(reply) == saved
    some(_) => expect reply.status() == 409
  }
}

// Generated numbers lean small, and the first runs are never flagged, so count from the latest.
fn World.pick(self, pick: Int) -> Run { @plain.runs.reversed()[pick % @plain.runs.size] }

// The model has no clock, so it takes the server's time for a new settlement, if that's about now.
fn time_settled(run: Run, reply: Reply) -> Moment {
  if run.status is not :flagged or reply.status() != 200 { return Moment.epoch() }
  settled = run_in(reply)
  field = if settled.status is :confirmed { "confirmed_at" } else { "cleared_at" }
  expect reply.is_time_near(field, 0s)
  settled.confirmed_at else settled.cleared_at else panic("the run wasn't settled")
}

fn World.expect_reply(self, reply: Reply, status: Int, id: Str) {
  expect reply.status() == status
  if status == 200 { expect run_in(reply) == @plain.run(id) }
}

fn World.clear(edit self, by: Engineer, run: Run) {
  reply = @engineers[Int(by)].post("/flags/{run.id}/clear", "")
  due = @plain.settle(run.id, :cleared, none, by.name, time_settled(run, reply))
  @expect_reply(reply, due, run.id)
}

fn World.confirm(edit self, by: Engineer, run: Run) {
  reason = "incident {@plain.events.size}"
  body = json.object().put("reason", reason).finish()
  reply = @engineers[Int(by)].post("/flags/{run.id}/confirm", body)
  due = @plain.settle(run.id, :confirmed, reason, by.name, time_settled(run, reply))
  @expect_reply(reply, due, run.id)
}

// Half of the time, `through` is one of the runs that are allowed.
fn World.accept(edit self, by: Engineer, run: Run, through: Int) {
  later = @plain.runs_where(other => other.job == run.job and other.started_at >= run.started_at)
  last = if through % 2 == 0 { later[(through / 2) % later.size] } else { @pick(through / 2) }
  reason = "change {@plain.events.size}"
  body = json.object().put("reason", reason).put("through", last.id).finish()
  reply = @engineers[Int(by)].post("/flags/{run.id}/accept", body)
  due = @plain.accept(run.id, last.id, reason, by.name, time_settled(run, reply))
  @expect_reply(reply, due, run.id)
}

data Event is Json { id: Text, run: Run }

// Asks for one batch, which has to be the next 100 events, or all that there are.
fn World.poll(edit self) {
  batch = @get("/events?after={@position}")
  runs = json.decode_strict<List<Event>>(batch.json_at("events")).map(event => event.run)
  expect runs == @plain.events[@events.size..].first_items(100)
  @events += runs
  @position = batch.text_at("next")

  // A new dashboard starts where one that has caught up is.
  if @events == @plain.events {
    fresh = @get("/events")
    expect fresh.text_at("next") == @position and fresh.int_at("events.size") == 0
  }
}

// Reads every page of a list. All but the last have to be full.
fn World.all_pages<T: Json + Owned>(self, path: Str, field: Str, limit: Int) -> List<T> {
  var items = List<T>(), cursor = ""
  loop {
    page = @get("{path}limit={limit}&cursor={cursor}")
    items.append(json.decode_strict<List<T>>(page.json_at(field)))
    if page.json_at("next") == "null" { return items }
    expect page.int_at("{field}.size") == limit
    cursor = page.text_at("next")
  }
}

fn World.list(self, limit: Int) {
  expect @all_pages<Run>("/flags?", "flags", limit)
    == @plain.runs_where(run => run.status is :flagged).reversed()
  expect @all_pages<Run>("/flags?include_cleared=true&", "flags", limit)
    == @plain.runs_where(run => run.status is not :unscored | :normal).reversed()

  names = @plain.settings.keys().sorted()
  expect @all_pages<model.Job>("/jobs?", "jobs", limit) == names.map(name => @plain.job(name))
  for name in names {
    expect json.decode_strict<model.Job>(@get("/job?name={name}").body) == @plain.job(name)
    expect @all_pages<Run>("/runs?job={name}&", "runs", limit)
      == @plain.runs_where(run => run.job == name).reversed()
  }
}

fn row_for(run: Run) -> Text {
  usual = run.baseline else panic("a flagged run has a baseline")
  threshold = run.threshold else panic("a flagged run has a threshold")
  mads = run.mads_from_median.map(ratio => "{ratio}") else ""
  cleared = "{run.cleared_by else ""}|{run.cleared_at.map(at => "{at}") else ""}"
  confirmed = "{run.confirmed_by else ""}|{run.confirmed_at.map(at => "{at}") else ""}"
  "{run.job}|{run.started_at}|{run.status.name}|{run.duration_ms}|{usual.median_ms}|{usual.mad_ms}|"
    + "{mads}|{threshold}|{usual.runs}|{cleared}|'{run.id}|{confirmed}|{run.reason else ""}"
}

fn date_of(moment: Moment) -> Text { "{moment}".first_bytes(10) }

fn World.export(self, first: Int, days: Int) {
  (from, to) = (date_of(moment_of(first, :noon)), date_of(moment_of(first + days - 1, :noon)))
  sheet = Sheet(@get("/flags.csv?from={from}&to={to}").body)
  due = @plain.runs_where(run => {
    run.status is not :unscored | :normal and from <= date_of(run.started_at) <= to
  })

  expect sheet.rows.map(row => row.join("|")) == due.map(run => row_for(run))
}

fn World.take_step(edit self, step: Step) {
  match step {
    :finish(job, day, at, duration_ms) => @finish(job.name, moment_of(day, at), duration_ms)
    :clear(by, pick) => @clear(by, @pick(pick))
    :confirm(by, pick) => @confirm(by, @pick(pick))
    :accept(by, pick, through) => @accept(by, @pick(pick), through)
    :configure(job, half_mads, window, min_history) => {
      settings = model.Settings.of(half_mads, window, min_history)
      @plain.configure(job.name, settings)
      reply = configure(@engineers[0], job.name, "{settings.threshold}", window, min_history)
      expect json.decode_strict<model.Job>(reply.body) == @plain.job(job.name)
    }
    :tolerate(job, tolerance_ms) => {
      @plain.tolerate(job.name, tolerance_ms)
      due = @plain.job(job.name)
      reply = @engineers[0].put("/job?name={job.name}", json.encode(due.settings))
      expect json.decode_strict<model.Job>(reply.body) == due
    }
    :lose_power(sets_clock_back) => {
      power_loss()
      if sets_clock_back { move_clock(-1h) }
      start([])
    }
    :poll => @poll()
    :list(limit) => @list(limit)
    :export(first, days) => @export(first, days)
  }
}

// Two jobs start with enough history for their next runs to be scored. The third has the default
// settings until a step changes them.
fn play(steps: [Step]) -> World {
  var world = World()
  for job in [Job.backup, :backup2] {
    world.take_step(:configure(job, 2, 3, 2))
    for day in [1, 2] { world.take_step(:finish(job, day, :noon, 2 + 2 * day)) }
  }

  for step in steps { world.take_step(step) }

  // In the end, no flag is missing from the feed, the lists or the spreadsheet.
  while world.events.size < world.plain.events.size { world.poll() }
  world.poll()
  world.list(50)
  world.export(0, 41)
  world
}

type Steps = List<Step> where it.size <= 30

test "all that the server sends agrees with a plain model" (steps: Steps) {
  set_time_limit(5m)
  with_server(() => _ = play(steps))
}

// Mostly reports and settlements, with never a poll, so that the feed has a backlog.
fn busy_step(edit rng: random.Rng) -> Step {
  (job, day, small) = (Job.all[rng.below(3)], rng.below(41), 1 + rng.below(5))
  match rng.below(110) {
    0..=64 => :finish(job, day, TimeOfDay.all[rng.below(3)], rng.below(13))
    65..=89 => :clear(Engineer.all[rng.below(2)], u8(rng.below(256)))
    90..=93 => :configure(job, 1 + rng.below(2), small, 1 + rng.below(5))
    94 => :lose_power(rng.below(2) == 0)
    95..=104 => :confirm(Engineer.all[rng.below(2)], u8(rng.below(256)))
    else => :export(day, small)
  }
}

// Generated lists are too short to fill a page or a batch.
test "a long history agrees with the model too" {
  set_time_limit(5m)
  var rng = random.new(each(1, 2, 3))
  steps = List.filled_by(440, _ => busy_step(edit rng))
  with_server(() => {
    world = play(steps)
    expect world.events.size > 100 and world.events.count(run => run.status is :cleared) > 20
    expect world.events.count(run => run.status is :confirmed) > 5
  })
}

// An acceptance leaves most of a job's days before its change, so it has a history of its own, in
// which the days move on and engineers settle recent runs.
test "a long history of lasting changes agrees with the model" {
  set_time_limit(5m)
  var rng = random.new(each(1, 2, 3))
  steps = List.filled_by(300, i => {
    (by, pick, day) = (Engineer.all[rng.below(2)], u8(rng.below(12)), i / 9 + rng.below(7))
    step: Step = match rng.below(100) {
      0..=59 => :finish(Job.all[rng.below(2)], day, TimeOfDay.all[rng.below(3)], rng.below(13))
      60..=81 => :accept(by, pick, u8(rng.below(24)))
      82..=86 => :confirm(by, pick)
      87..=91 => :clear(by, pick)
      92..=95 => :configure(Job.all[rng.below(2)], 1, 1 + rng.below(3), 1 + rng.below(4))
      96 => :lose_power(rng.below(2) == 0)
      else => :list(5)
    }

    step
  })

  with_server(() => {
    expect play(steps).events.count(run => run.status is :accepted) > 10
  })
}

// With low thresholds, it's often the tolerance that decides.
test "a long history of tolerances agrees with the model" {
  set_time_limit(5m)
  var rng = random.new(each(1, 2, 3))
  steps = List.filled_by(300, i => {
    (job, pick, day) = (Job.all[rng.below(2)], u8(rng.below(12)), i / 9 + rng.below(7))
    step: Step = match rng.below(100) {
      0..=69 => :finish(job, day, TimeOfDay.all[rng.below(3)], rng.below(13))
      70..=79 => :tolerate(job, rng.below(8))
      80..=84 => :configure(job, 1 + rng.below(2), 4 + rng.below(2), 1 + rng.below(4))
      85..=94 => :clear(:ann, pick)
      95..=96 => :confirm(:ann, pick)
      97..=98 => :accept(:ann, pick, u8(rng.below(24)))
      else => :lose_power(false)
    }

    step
  })

  with_server(() => {
    runs = play(steps).plain.runs
    expect runs.count(run => run.status is :normal and is_past_threshold(run)) > 10
    expect runs.count(run => run.status is :flagged and run.tolerance_ms != 0) > 10
  })
}

fn is_past_threshold(run: Run) -> Bool {
  run.mads_from_median is some(mads) and run.threshold is some(threshold) and mads > threshold
}
