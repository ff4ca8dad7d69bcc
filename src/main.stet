// The multipath drain scheduler. Any number of copies can share one database. NOTES.md lists the
// rules that must always hold, and README.md says what checks each.

import cores
import settings
import system
import tasks
import server/api_keys_sql
import server/config
import server/db { Db }
import server/http
import server/idempotency_sql
import server/members
import server/session
import server/session_sql
import server/slots
import ./access
import ./admins
import ./database
import ./decay
import ./host_routes
import ./hosts
import ./keyless
import ./storage
import ./turns
import ./volume_routes

// Once a volume has been added, only `storage.apply` changes it. Keep that true of this list.
claim never uses Db.write except [
  storage.apply,
  volume_routes.add,
  hosts.add,
  keyless.count_key,
  access.remember_removed,
]

// A change in a host's name is only made after that host's key was locked, and it was found to be
// attached to that volume, in the same transaction. Pinning, disabling, enabling and setting paths
// take an administrator. So does clearing a host, which also has to be found to have no key.
claim before storage.apply(_, key, change) inside db.change, decay.decay {
  match change {
    :submit(host_id, _) | :dispatch(host_id, _) | :report(host_id, _) | :probe(host_id, _) =>
      is_let_in(host_id, key)
    :clear(host_id) => is_keyless(host_id, key)
    :pin(_) | :disable(_) | :enable(_) | :set_paths(_) => is_administered(key)
    :decay => true
  }
}

// Clearing a host goes by this count, so no key is made without it.
claim before api_keys_sql.add(_, _, _, _, _, _) inside idempotency_sql.write {
  keyless.count_key returned _
}

// No other permission reaches a colleague's sessions or account, so a session alone can't.
claim before members.allowed_by_app() { members.confirm_password returned _ }

// These two need no permission. The first is only called to wait, and names no session.
claim before members.end_session(_, _, session_id, _) { session_id.is_empty() }
claim before session.end_all(_) { false }

// A change holds a connection while it tries its volume's lock, so it has to wait for a slot first,
// and in a line, which tries again if the volume is stuck. The decay job passes over a locked one.
claim before storage.apply(_, _, _) inside slots.run_when_free, decay.decay { true }
claim before storage.apply(_, _, _) inside turns.wait_in, decay.decay { true }

spec fn is_let_in(host_id: Int, key: access.VolumeKey) -> Bool {
  any access.host_for_change(_, _, _) returned host { host.id == host_id and host.key.id == key.id }
}

spec fn is_administered(key: access.VolumeKey) -> Bool {
  any access.volume(_, _) returned admins_key { admins_key.id == key.id }
}

spec fn is_keyless(host_id: Int, key: access.VolumeKey) -> Bool {
  any keyless.confirm(_, _, _) returned host { host.id == host_id and host.key.id == key.id }
}

fn add_routes(edit router: http.Router<Text>) {
  admins.add_routes(edit router)
  hosts.add_routes(edit router)
  volume_routes.add_routes(edit router)
  host_routes.add_routes(edit router)
  router.background(decay.run)
  router.health("/healthz", () => is_database_up())
}

// This reads no table and begins no transaction, so it waits for no volume's lock, and can use the
// connections that are kept from transactions. A database that has gone silent runs out its time.
fn is_database_up() -> Bool {
  tasks.limit_waits(2s, () => db.one<Int>("select 1") is not none) catch _ { false }
}

fn main() {
  system.private_file_modes()
  host = settings.host("HOST") else "127.0.0.1"
  port = settings.port("PORT") else 8080
  http_config = http.Config { max_body: 65_536, staff_role: admins.role }

  // Check the settings first, since a migration can't be undone.
  http_config.validate(host)
  session.bearer_only()

  // A volume's writers wait for its lock. At serializable, they'd keep failing and starting again.
  var opened = db.open_from_settings(db.all_read_committed())
  opened.migrate<database.Migrations>()

  with Db = opened, session.Sessions = session_sql.in_db(), slots.Slots = slots.SlotTable.new() {
    admins.add_from_settings()
    cores.each(config.core_count(port), _ => {
      http.serve(
        host,
        port,
        http_config,
        request => access.sign_in(request),
        http.json_errors,
        add_routes,
      )
    })
  }
}
