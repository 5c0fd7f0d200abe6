// The routes that list flags for the dashboard, and settle them.
import json { Json }
import server/http { Request, Response, SignedIn }
import server/verbs { Verbs }
import ./settling
import ./state { database, Reason, Settlement }
import ./views { PageSize, RunView }

pub fn add_routes(edit router: http.Router<Text>) {
  router.read("GET /flags", list)
  router.write("POST /flags/:id/clear", clear)
  router.write("POST /flags/:id/confirm", confirm)
  router.write("POST /flags/:id/accept", accept)
}

data Wanted is http.Query { include_cleared: Bool = false, cursor: Text = "", limit: PageSize = 50 }

data FlagPage { flags: List<RunView>, next: Text? }
FlagPage is Json { writes_null = true }

fn list(_: SignedIn<Text>, request: Request, wanted: Wanted) -> FlagPage {
  database.read(request, state => {
    Wanted { include_cleared, cursor, limit } = wanted
    page = if include_cleared {
      state.runs.all_by(it => it.flags).reversed().page(cursor, limit, RunView.of)
    } else {
      state.runs.all_by(it => it.open_flags).reversed().page(cursor, limit, RunView.of)
    }

    FlagPage { flags: page.items, next: page.next }
  })
}

data NoFields is Json {}
data Incident is Json { reason: Reason }

// `through` is the id of the last run that the engineer has looked at.
data LastingChange is Json { reason: Reason, through: Text }

// How an engineer asks for a flag to be settled.
type Decision = clear | confirm(Incident) | accept(LastingChange)

// A body with anything in it was probably meant for another route, and a clearance can't be undone.
fn clear(
  caller: SignedIn<Text>,
  request: Request,
  id: Str,
  body: http.Body,
  fields: http.Later<NoFields>,
) -> Response {
  if not body.bytes.is_empty() { _ = fields.read() }
  settle(caller, request, id, :clear)
}

fn confirm(caller: SignedIn<Text>, request: Request, id: Str, incident: Incident) -> Response {
  settle(caller, request, id, :confirm(incident))
}

fn accept(caller: SignedIn<Text>, request: Request, id: Str, change: LastingChange) -> Response {
  settle(caller, request, id, :accept(change))
}

// It's all one change to the store, so an acceptance is saved whole or not at all.
fn settle(caller: SignedIn<Text>, request: Request, id: Str, decision: Decision) -> Response {
  database.write(request, caller, (state, tx) => {
    was_open = state.runs.get(id) is some(run) and run.has_open_flag()
    settled = match decision {
      :clear => settling.clear_or_confirm(edit state, id, Settlement.by_caller(edit tx, :cleared))
      :confirm(incident) => {
        settlement = Settlement.by_caller(edit tx, :confirmed(incident.reason))
        settling.clear_or_confirm(edit state, id, settlement)
      }
      :accept(change) => settling.accept(edit state, edit tx, id, change.through, change.reason)
    }

    // A repeat succeeds too, but changes nothing. If it were logged, an operator would carry it out
    // after a restore, when it could accept more flags or move `baseline_from`.
    if was_open { tx.log_after_commit(log_line(id, decision, tx.user_id)) }
    http.json_of(200, RunView.of(id, settled))
  })
}

// Don't reword these. README.md's steps for a restore look for them, in older logs too.
fn log_line(id: Str, decision: Decision, engineer_id: Str) -> LogLine {
  match decision {
    :clear => "flag {id} cleared by {engineer_id}"
    :confirm(_) => "flag {id} confirmed by {engineer_id}"
    :accept(change) => "flag {id} accepted through {change.through} by {engineer_id}"
  }
}
