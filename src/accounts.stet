// Engineers' accounts. Nobody can sign up, since every engineer sees and changes the same data.
import json { Json }
import settings
import server/account
import server/http { Anyone, NoLimit, Request, Response, SignedIn, Staff }
import server/members
import server/verbs { Verbs }
import ./state { database }

// The first admin's role. Each later admin has a higher one, and may only remove those below them.
pub const admin_role = 1

// Adds the admin that the settings name, unless that name has been used before. Call it before
// serving, so that the accounts can't change between its steps.
pub fn add_admin() {
  accounts = database.members()

  // The library would warn of any admin whose role is below the one that a new admin gets.
  if settings.text("ADMIN_NAME") is some(name)
      and accounts.by_name(name) is some(named)
      and named.role >= admin_role {
    return
  }

  role = role_above(accounts.list().items)
  members.add_admin_from_env("ADMIN_NAME", "ADMIN_PASSWORD", database, role: role)
}

fn role_above(accounts: [members.Member]) -> Int {
  claim result >= admin_role
  claim every member in accounts { member.role < result }

  var role = admin_role
  for member in accounts { role = max(role, member.role + 1) }
  role
}

pub fn add_routes(edit router: http.Router<Text>) {
  router.write("POST /logout", log_out)
  router.read("GET /engineers", list)
  router.write("DELETE /engineers/:id", remove)

  // These hash a password, so they get a longer time limit.
  router.with(members.slow, group => {
    group.write("POST /login", log_in)
    group.write("POST /password", change_password)
    group.write("POST /engineers", add)
  })
}

// server/members limits wrong guesses itself.
fn log_in(_: Anyone<NoLimit>, request: Request) -> Response {
  members.log_in_by_name(request, database)
}

// README.md's steps for a restore look for the library's line "POST /logout caller ID" in the log.
fn log_out(caller: SignedIn<Text>, request: Request) -> Response {
  members.log_out(request, caller, database)
}

data PasswordChange is Json { password: account.Password, new_password: account.Password }

// This ends all of the caller's sessions, and the response has the token of a new one.
// README.md's steps for a restore look for the library's line "ID has a new password" in the log.
fn change_password(caller: SignedIn<Text>, request: Request, change: PasswordChange) -> Response {
  members.new_password(
    request,
    caller,
    change.password,
    change.new_password,
    database,
    (_, member) => { member.to_response() },
  )
}

data Engineer is Json { id: Text, name: Text, is_admin: Bool }
data Engineers is Json { engineers: List<Engineer> }

fn Engineer.of(member: members.Member) -> Engineer {
  Engineer { id: member.id, name: member.name, is_admin: member.role >= admin_role }
}

fn list(_: Staff<Text>) -> Engineers {
  Engineers { engineers: database.members().list().items.map(member => Engineer.of(member)) }
}

data NewEngineer is Json { name: Text, password: Text }

fn add(admin: Staff<Text>, request: Request, new: NewEngineer) -> Response {
  password = members.hash_password(new.password, database)
  database.write(request, admin, (_, tx) => {
    added = members.add_account(edit tx, new.name, password, database)
    http.json_of(201, Engineer.of(added.to_member()))
  })
}

// This gets 403 unless the caller's role is higher than that of the account.
fn remove(admin: Staff<Text>, request: Request, id: Str) -> Response {
  database.write(request, admin, (_, tx) => {
    members.remove_account(edit tx, id, members.as_staff(admin), database)

    // Don't reword this. README.md's steps for a restore look for it, in older logs too.
    tx.log_after_commit("engineer {id} removed by {tx.user_id}")
    http.empty(204)
  })
}
