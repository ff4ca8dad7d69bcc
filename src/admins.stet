// Storage administrators and their sessions. They're all peers, and nobody else has an account.
import error
import json { Json }
import server/account { Password }
import server/db
import server/http { Anyone, NoLimit, Request, Response, Staff }
import server/idempotency_sql
import server/members
import server/members_sql
import server/rules
import server/verbs { Verbs }
import ./access
import ./endings

pub type Admin = Staff<Text>

pub const role = 1

pub const accounts = members_sql.Accounts {
  options: members.Options { lifetime: 168h, idle_timeout: 12h },
}

// The library uses each name from the settings only once, but it would add back someone who was
// first added by a colleague. A refusal is logged, and the server still starts.
pub fn add_from_settings() {
  members.add_admin_from_env_with("ADMIN_NAME", "ADMIN_PASSWORD", accounts, role, (tx, added) => {
    if access.was_removed(edit tx, added.name) {
      fail error.conflict("That administrator was removed.", code: "removed")
    }
  })
}

pub fn add_routes(edit router: http.Router<Text>) {
  router.with(members.slow, group => {
    group.write("POST /login", log_in)
    group.write("PUT /password", change_password)
    group.write("POST /admins", add_colleague)
    group.write("POST /admins/:id/remove", remove_colleague)
    group.write("POST /admins/:id/end-sessions", end_sessions)
  })

  router.write("POST /logout", log_out)
  router.read("GET /admins", list)
}

data Colleague is Json { id: Text, name: Text }
data Colleagues is Json { items: List<Colleague> }

fn Colleague.new(member: members.Member) -> Colleague {
  Colleague { id: member.id, name: member.name }
}

fn reply_with(status: u16, member: members.Member) -> Response {
  http.json(status, json.encode(Colleague(member)))
}

fn log_in(_: Anyone<NoLimit>, request: Request) -> Response {
  login = members.login_in(request, "name")
  response = members.log_in(request, login, accounts, (_, member) => reply_with(200, member))

  // That may have ended their least recently used session, without waiting for its changes.
  if members_sql.by_name(login.name) is some(member) { endings.wait_for_admin(member.id) }
  response
}

fn log_out(admin: Admin, request: Request) -> Response {
  endings.wait_for_admin(admin.id)
  members.log_out(request, http.caller_of_staff(admin), accounts)
}

// Fails with 403 if it isn't the caller's, or with 401 if their session has ended.
pub fn confirm_password(admin: Admin, request: Request, password: Password) {
  caller = http.caller_of_staff(admin)
  unless_session_ended(
    admin,
    request,
    () => members.confirm_password(request, caller, password, accounts),
  )
}

// The library takes any password for a wrong guess once its session has ended, and counts it. So
// the session is checked before `attempt`, and again if that refuses the password.
inline fn unless_session_ended<R>(
  admin: Admin,
  request: Request,
  attempt: fn() -> R fails error.Error,
) -> R {
  // A transaction fails with 401 once its caller's session has ended. Unlike a read, it waits for
  // an ending that's under way, which would otherwise often land before the library looks.
  _ = db.transaction(tx => tx.one<Int>("select 1"))
  attempt() catch refusal {
    if refusal.status is 403 | 429 and not has_session(admin, request) {
      fail error.new(401, "session_ended", code: "session_ended")
    }

    fail refusal
  }
}

fn has_session(admin: Admin, request: Request) -> Bool {
  sessions = members_sql.list_sessions(request, rules.staff(admin), accounts)
  sessions.any(session => session.is_current)
}

data PasswordChange is Json { password: Password, new_password: Password }

// The caller's sessions all end, and the reply has the token of a new one.
fn change_password(admin: Admin, request: Request, change: PasswordChange) -> Response {
  caller = http.caller_of_staff(admin)
  endings.wait_for_admin(caller.id)
  unless_session_ended(
    admin,
    request,
    () => members.new_password(
      request,
      caller,
      change.password,
      change.new_password,
      accounts,
      (_, member) => reply_with(200, member),
    ),
  )
}

data NewColleague is Json { name: Text, initial_password: Text, password: Password }

// This asks for the caller's own password, so that a stolen session can't leave an account behind.
fn add_colleague(admin: Admin, request: Request, new: NewColleague) -> Response {
  caller = http.caller_of_staff(admin)
  confirm_password(admin, request, new.password)
  hash = members.hash_password(new.initial_password, accounts)
  idempotency_sql.write(request, caller, tx => {
    added = members.add_account(edit tx, new.name, hash, accounts)
    members.set_role(edit tx, added.id, role, members.as_staff(admin), accounts)
    reply_with(201, added.to_member())
  })
}

data OwnPassword is Json { password: Password }

// The transaction holds the caller's own account, so of two who remove each other, one remains.
fn remove_colleague(admin: Admin, request: Request, id: Str, own: OwnPassword) -> Response {
  claim before members.remove_account(_, removed, _, _) {
    any members.confirm_password(_, by, _, _) returned _ { by.id != removed }
  }

  caller = http.caller_of_staff(admin)
  confirm_password(admin, request, own.password)
  if id == caller.id {
    fail error.conflict("You can't remove yourself.", code: "own_account")
  }

  colleague = error.found(members_sql.get(id))
  endings.wait_for_admin(id)
  idempotency_sql.write(request, caller, tx => {
    members.remove_account(edit tx, id, members.allowed_by_app(), accounts)
    access.remember_removed(edit tx, admin, colleague.name)
    http.empty(204)
  })
}

fn list(_: Admin) -> Colleagues {
  Colleagues { items: members_sql.list().items.map(member => Colleague(member)) }
}

// This ignores an idempotency key, since the colleague may have signed in since the first time.
// `members.as_staff` wouldn't cover a peer.
fn end_sessions(admin: Admin, request: Request, id: Str, own: OwnPassword) {
  confirm_password(admin, request, own.password)
  endings.wait_for_admin(id)
  db.transaction(tx => members.end_sessions(edit tx, id, members.allowed_by_app(), accounts))
}
