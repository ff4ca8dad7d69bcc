// Administrators register hosts, and hand out the keys that hosts sign in with.
import error
import json { Json }
import sql { Row }
import server/account { Password }
import server/api_keys_sql { Key }
import server/auth
import server/db { Page, Tx }
import server/http { Created, Request, Response }
import server/idempotency_sql
import server/members
import server/owned
import server/row_ids { Id }
import server/verbs { Verbs }
import ./access { Hosts }
import ./admins { Admin }
import ./endings
import ./keyless
import ./names { Name }

pub fn add_routes(edit router: http.Router<Text>) {
  router.change("POST /hosts", add)
  router.read("GET /hosts", list)
  router.with(members.slow, group => group.write("POST /hosts/:id/keys", add_key))
  router.read("GET /hosts/:id/keys", list_keys)
  router.write("DELETE /hosts/:id/keys/:key_id", revoke_key)
}

data NewHost is Json { name: Name }
data Host is Json, Row { id: Id<Hosts>, name: Text }

fn add(admin: Admin, edit tx: Tx, new: NewHost) -> Created<Host> {
  added = tx.execute_one<Host>("""
    insert into {access.hosts(admin)} (name) values ({new.name})
    on conflict (name) do nothing returning *
    """)
  Created(added else fail error.conflict("A host already has that name.", code: "name_taken"))
}

fn list(admin: Admin, paging: owned.Wanted<100>) -> Page<Host> {
  db.page<Host>(access.hosts(admin), "id", paging.page())
}

// A key shares its idempotency keys with the one that it `replaces`, so a host can change over
// between two tries of a request. The old one works until it's revoked.
data NewKey is Json { label: Text = "", replaces: Text? = none, password: Password }

// A key outlasts the session that made it, so this asks for the administrator's password.
fn add_key(admin: Admin, request: Request, id: Int, new: NewKey) -> Response {
  caller = http.caller_of_staff(admin)
  admins.confirm_password(admin, request, new.password)
  idempotency_sql.write(request, caller, tx => {
    _ = error.found(tx.find<Host>(access.hosts(admin), id))
    keyless.count_key(edit tx, admin, id)
    token = auth.new_prefixed_token(access.key_prefix)
    options = api_keys_sql.Options { sessions: admins.accounts.sessions() }
    rights = api_keys_sql.device_key_rights("{id}")
    replaces = new.replaces.map(old_id => auth.Replaces { id: old_id, overlap: forever })
    key = api_keys_sql.add(edit tx, caller, new.label, token, options, rights, replaces: replaces)
    http.json(201, json.encode(key)).with_token("key", token)
  })
}

data Keys is Json { items: List<Key> }

fn list_keys(admin: Admin, id: Int) -> Keys {
  _ = error.found(db.find<Host>(access.hosts(admin), id))
  Keys { items: api_keys_sql.list_device_keys("{id}") }
}

// A mistyped id gets 404, so that nobody takes a key for revoked while it still works.
fn revoke_key(admin: Admin, id: Int, key_id: Str) {
  if not list_keys(admin, id).items.any(key => key.id == key_id) { fail error.not_found() }
  endings.revoke_key(id, key_id)
}
