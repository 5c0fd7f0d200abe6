// The dashboard's live feed of flags and settlements, as a long poll. The events are read from the
// stored runs, so a client that was away is sent the ones that it missed.
import error
import json { Json }
import server/http { Request, SignedIn }
import server/updates
import server/verbs { Verbs }
import ./state { database, Run, State }
import ./views { RunView }

pub fn add_routes(edit router: http.Router<Text>) { router.stream("GET /events", poll) }

// The position before the first event, which sorts before every id.
const beginning: Str = "0"

const batch_size = 100

// `after` is the `next` of the client's last batch. A new client leaves it out, and is told at once
// where to start.
data Position is http.Query { after: Text? }

// `run` is as it was just after it was flagged or settled.
data Event is Json { id: Text, run: RunView }
data Batch is Json { events: List<Event>, next: Text }

fn poll(caller: SignedIn<Text>, edit out: http.Stream, request: Request, position: Position) {
  if position.after is some(seen) {
    _ = updates.long_poll(request, caller.id, updates.PollOptions {}, edit out, () => {
      latest_id(database.state()) != seen
    })
  }

  batch = database.read(request, state => batch_after(state, position.after else latest_id(state)))
  out.send(http.json_of(200, batch))
}

fn batch_after(state: State, seen: Str) -> Batch {
  // The client's position never moves past an event that it isn't sent.
  claim if succeeds { has_every_event(result.events, state, seen, result.next) }

  // It isn't sent an event that it's had, or one that it will be sent next time.
  claim if succeeds {
    every event in result.events { seen < event.id <= result.next }
  }

  // The beginning and the ids of saved events are never refused.
  claim if seen == beginning { succeeds }
  claim every id: Text {
    if state.runs.row(id) is some(run) and has_event(id, run, seen) { succeeds }
  }

  // After a restore from a backup, the client may be showing flags that no longer exist.
  if seen != beginning and state.runs.count_by(it => it.events, seen) == 0 {
    fail error.new(410, "that event isn't known, so start again", code: "unknown_event")
  }

  waiting = state.runs.all_by(it => it.events).after(seen).limit(batch_size)
  next = waiting.map(row => row.walk_key()).last() else seen
  Batch { events: in_order(events_between(state, seen, next)), next }
}

// The events after `seen`, up to and including `last`. A run that was both flagged and settled in
// that time is found twice, so its events are repeated.
fn events_between(state: State, seen: Str, last: Str) -> List<Event> {
  claim has_every_event(result, state, seen, last)
  claim every event in result { seen < event.id <= last }

  var events = List<Event>()
  runs = state.runs.all_by(it => it.events).after(seen).through(last).to_list()
  for at, (id, run) in runs {
    invariant every i in 0..at { has_events_of(events, runs[i].0, runs[i].1, seen, last) }

    if seen < id <= last {
      events.push(Event { id, run: RunView.of(id, Run { ..run, settlement: none }) })
    }

    if run.settlement is some(settlement) and seen < settlement.id <= last {
      events.push(Event { id: settlement.id, run: RunView.of(id, run) })
    }
  }

  events
}

// Sorts the events, and drops repeats.
fn in_order(take events: List<Event>) -> List<Event> {
  claim every event in old events { result.has(event) }
  claim every event in result { (old events).has(event) }

  events.sort_by(event => event.id[..])
  events.dedup()
  events
}

spec fn has_every_event(events: [Event], state: State, seen: Str, last: Str) -> Bool {
  every id: Text {
    if state.runs.row(id) is some(run) { has_events_of(events, id, run, seen, last) }
  }
}

spec fn has_events_of(events: [Event], id: Str, run: Run, seen: Str, last: Str) -> Bool {
  is_flag_due = run.verdict is :flagged(_) and seen < id <= last
  is_settlement_due = run.settlement is some(settlement) and seen < settlement.id <= last
  (not is_flag_due or events.any(event => event.run.id == id and event.run.status is :flagged))
    and (not is_settlement_due
      or events.any(
        event => event.run.id == id and event.run.status is :cleared | :confirmed | :accepted
      ))
}

spec fn has_event(id: Str, run: Run, event_id: Str) -> Bool {
  (run.verdict is :flagged(_) and id == event_id)
    or (run.settlement is some(settlement) and settlement.id == event_id)
}

fn latest_id(state: State) -> Text {
  latest = state.runs.all_by(it => it.events).reversed().limit(1).to_list()
  [(id, run)] = latest else return beginning
  run.settlement?.id else id
}
