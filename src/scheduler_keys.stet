// The keys that schedulers report runs with. Only an admin manages them.
import json { Json }
import server/account
import server/api_keys
import server/http { Request, Response, Staff }
import server/members
import server/verbs { Verbs }
import ./state { database }

// The keys belong to a team and not to whoever made them, so that reports don't stop when that
// person leaves or changes their password.
const team: Str = "schedulers"

// Routes under these options accept a scheduler's key, and nothing else. No other route takes one.
pub const only_schedulers = http.Options { caller_kinds: ["team_key"] }

pub fn add_routes(edit router: http.Router<Text>) {
  router.read("GET /keys", list)
  router.write("DELETE /keys/:id", revoke)
  router.with(members.slow, group => group.write("POST /keys", create))
}

data NewKey is Json { label: Text, password: account.Password }

// This needs the password, so that a stolen session can't create a key. The key is added to the
// response as "key", and that's the only time it's shown.
fn create(admin: Staff<Text>, request: Request, new: NewKey) -> Response {
  api_keys.create(
    request,
    http.caller_of_staff(admin),
    new.password,
    new.label,
    database,
    password_grace: 0s,
    rights: :team(team),
    max_keys: 10_000,
    (_, _, key) => http.json_of(201, key),
  )
}

data KeyList is Json { keys: List<api_keys.Key> }

fn list(_: Staff<Text>) -> KeyList {
  KeyList { keys: api_keys.list(database.members(), :team(team)) }
}

fn revoke(admin: Staff<Text>, request: Request, id: Str) -> Response {
  database.write(request, admin, (_, tx) => {
    api_keys.revoke(edit tx, :team(team), id)

    // Don't reword this. README.md's steps for a restore look for it, in older logs too.
    tx.log_after_commit("key {id} revoked by {tx.user_id}")
    http.empty(204)
  })
}
