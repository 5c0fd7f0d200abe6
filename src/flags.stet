// The routes that list flags for the dashboard, and settle them.
import json { Json }
import server/http { Request, Response, SignedIn }
import server/verbs { Verbs }
import ./settling
import ./state { database, Reason, Settlement }
import ./views { PageSize, RunView }

pub fn add_routes(edit router: http.Router<Text>) {
  router.read("GET /flags", list)
  router.write("POST /flags/:id/clear", clear)
  router.write("POST /flags/:id/confirm", confirm)
  router.write("POST /flags/:id/accept", accept)
}

data Wanted is http.Query { include_cleared: Bool = false, cursor: Text = "", limit: PageSize = 50 }

data FlagPage { flags: List<RunView>, next: Text? }
FlagPage is Json { writes_null = true }

fn list(_: SignedIn<Text>, request: Request, wanted: Wanted) -> FlagPage {
  database.read(request, state => {
    Wanted { include_cleared, cursor, limit } = wanted
    page = if include_cleared {
      state.runs.all_by(it => it.flags).reversed().page(cursor, limit, RunView.of)
    } else {
      state.runs.all_by(it => it.open_flags).reversed().page(cursor, limit, RunView.of)
    }

    FlagPage { flags: page.items, next: page.next }
  })
}

data NoFields is Json {}

// A body with anything in it was probably meant for another route, and a clearance can't be undone.
fn clear(
  caller: SignedIn<Text>,
  request: Request,
  id: Str,
  body: http.Body,
  fields: http.Later<NoFields>,
) -> Response {
  if not body.bytes.is_empty() { _ = fields.read() }
  database.write(request, caller, (state, tx) => {
    settlement = Settlement.by_caller(edit tx, :cleared)
    run = settling.clear_or_confirm(edit state, id, settlement)
    if run.settlement == settlement { tx.log_after_commit("flag {id} cleared by {tx.user_id}") }
    http.json_of(200, RunView.of(id, run))
  })
}

data Incident is Json { reason: Reason }

fn confirm(caller: SignedIn<Text>, request: Request, id: Str, incident: Incident) -> Response {
  database.write(request, caller, (state, tx) => {
    settlement = Settlement.by_caller(edit tx, :confirmed(incident.reason))
    run = settling.clear_or_confirm(edit state, id, settlement)
    if run.settlement == settlement { tx.log_after_commit("flag {id} confirmed by {tx.user_id}") }
    http.json_of(200, RunView.of(id, run))
  })
}

// `through` is the id of the last run that the engineer has looked at.
data LastingChange is Json { reason: Reason, through: Text }

// It's all one change to the store, so it's saved whole or not at all.
fn accept(caller: SignedIn<Text>, request: Request, id: Str, change: LastingChange) -> Response {
  database.write(request, caller, (state, tx) => {
    was_open = state.runs.get(id) is some(run) and run.has_open_flag()
    accepted = settling.accept(edit state, edit tx, id, change.through, change.reason)
    if was_open {
      tx.log_after_commit("flag {id} accepted through {change.through} by {tx.user_id}")
    }

    http.json_of(200, RunView.of(id, accepted))
  })
}
