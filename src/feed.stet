// The dashboard's live feed of flags and clearances, as a long poll. The events are read from the
// stored runs, so a client that was away is sent the ones that it missed.
import error
import json { Json }
import server/http { Request, SignedIn }
import server/updates
import server/verbs { Verbs }
import ./state { database, Run, State }
import ./views { RunView }

pub fn add_routes(edit router: http.Router<Text>) { router.stream("GET /events", poll) }

// The position before the first event, which sorts before every id.
const beginning: Str = "0"

const batch_size = 100

// `after` is the `next` of the client's last batch. A new client leaves it out, and is told at once
// where to start.
data Position is http.Query { after: Text? }

// `run` is as it was just after it was flagged or cleared.
data Event is Json { id: Text, run: RunView }
data Batch is Json { events: List<Event>, next: Text }

fn poll(caller: SignedIn<Text>, edit out: http.Stream, request: Request, position: Position) {
  if position.after is some(seen) {
    _ = updates.long_poll(request, caller.id, updates.PollOptions {}, edit out, () => {
      latest_id(database.state()) != seen
    })
  }

  batch = database.read(request, state => batch_after(state, position.after else latest_id(state)))
  out.send(http.json_of(200, batch))
}

fn batch_after(state: State, seen: Str) -> Batch {
  // After a restore from a backup, the client may be showing flags that no longer exist.
  if seen != beginning and state.runs.count_by(it => it.events, seen) == 0 {
    fail error.new(410, "that event isn't known, so start again", code: "unknown_event")
  }

  var batch = Batch { events: [], next: seen }
  for (id, run) in state.runs.all_by(it => it.events).after(seen).limit(batch_size).to_list() {
    // A cleared run is in the index twice, and its flag comes first.
    event = if id > batch.next {
      Event { id, run: RunView.of(id, Run { ..run, clearance: none }) }
    } else {
      clearance = run.clearance else panic("only a clearance indexes a run a second time")
      Event { id: clearance.id, run: RunView.of(id, run) }
    }

    batch.next = event.id
    batch.events.push(event)
  }

  batch
}

fn latest_id(state: State) -> Text {
  latest = state.runs.all_by(it => it.events).reversed().limit(1).to_list()
  [(id, run)] = latest else return beginning
  run.clearance?.id else id
}
