// The dashboard's live feed of flags and clearances, as server-sent events. The events are read
// from the stored runs, so a client that reconnects is sent the ones that it missed.
import error
import json
import sse
import server/http { Request, SignedIn }
import server/rules
import server/updates
import server/verbs { Verbs }
import ./state { database, Run, State }
import ./views { RunView }

pub fn add_routes(edit router: http.Router<Text>) { router.stream("GET /events", watch) }

// The position before the first event, which sorts before every id.
const beginning: Str = "0"

const batch_size = 100

fn watch(caller: SignedIn<Text>, edit out: http.Stream, request: Request) {
  last_seen: Text? = request.header("last-event-id")
  updates.stream(
    request,
    rules.caller(caller),
    updates.Options {},
    edit out,
    last_seen,
    () => (database.state(), database.members()),
    (state, position, events) => next_events(state, edit position, edit events),
  )
}

// `position` is the id of the last event that the client has had, or none for a new client.
fn next_events(state: State, edit position: Text?, edit events: List<sse.Event>) -> updates.Next {
  seen = position else {
    // This gives the client an id to resume from, even if it's cut off before the next flag.
    latest = latest_id(state)
    events.push(sse.Event { id: latest, name: "ready", data: "\{}" })
    position = latest
    return :wait
  }

  // After a restore from a backup, the client may be showing flags that no longer exist.
  if seen != beginning and state.runs.count_by(it => it.events, seen) == 0 {
    fail error.new(410, "that event isn't known, so connect without it", code: "unknown_event")
  }

  batch = state.runs.all_by(it => it.events).after(seen).limit(batch_size).to_list()
  var last_id = seen
  for (id, run) in batch {
    // A cleared run is in the index twice, and its flag comes first.
    if id > last_id {
      last_id = id
      events.push(event(last_id, "flagged", RunView.of(id, Run { ..run, clearance: none })))
    } else {
      last_id = run.clearance?.id else panic("only a clearance indexes a run a second time")
      events.push(event(last_id, "cleared", RunView.of(id, run)))
    }
  }

  position = last_id
  if batch.size == batch_size { :more } else { :wait }
}

fn latest_id(state: State) -> Text {
  [(id, run)] =
    state.runs.all_by(it => it.events).reversed().limit(1).to_list() else return beginning
  run.clearance?.id else id
}

fn event(id: Str, name: Str, run: RunView) -> sse.Event {
  sse.Event { id, name, data: json.encode(run) }
}
