// Who is calling, and which rows they may reach. A statement takes each table from a function here.
import error
import sql
import unicode
import server/api_keys_sql
import server/auth
import server/db { Tx }
import server/http
import server/jobs_sql
import server/members_sql
import server/row_ids
import server/tables

import ./admins { Admin }

// ## Callers

pub const key_prefix = "host_"

// Only these routes accept a host's key, and they don't accept an administrator's session. Their
// limits leave room for a batch that's as large as a full queue.
pub const host_routes = http.Options { caller_kinds: ["device"], max_body: 262_144, cpu: 1s }

pub fn sign_in(request: http.SignInRequest) -> auth.SignIn<Text> {
  by_session = members_sql.identify_caller(request, admins.accounts)
  if by_session is not :unknown { return by_session }
  api_keys_sql.by_api_key(request.bearer(), members_sql.account_of)
}

// ## Tables

pub type RemovedAdmins {}
RemovedAdmins is tables.Shared { name = "removed_admin" }

pub fn remember_removed(edit tx: Tx, _: Admin, name: Str) {
  key = unicode.name_key(name)
  tx.execute("insert into {RemovedAdmins.rows()} (name_key) values ({key}) on conflict do nothing")
}

pub fn was_removed(edit tx: Tx, name: Str) -> Bool {
  key = unicode.name_key(name)
  tx.one<Text>("select name_key from {RemovedAdmins.rows()} where name_key = {key}") is not none
}

pub type Hosts {}
Hosts is tables.Shared { name = "host" }

pub Hosts is row_ids.Table {
  Key = Int
  fn column() -> row_ids.Column { Hosts.whole().ids_in("id") }
}

pub fn hosts(_: Admin) -> sql.Writable<Hosts, sql.Everyone> { Hosts.rows() }

pub type Volumes {}
Volumes is tables.Shared { name = "volume" }

pub Volumes is row_ids.Table {
  Key = Int
  fn column() -> row_ids.Column { Volumes.whole().ids_in("id") }
}

pub type Paths {}
Paths is tables.Shared { name = "path" }

pub type Attachments {}
Attachments is tables.Shared { name = "attachment" }

pub type Commands {}
Commands is tables.Shared { name = "command" }

pub fn volumes(_: Admin) -> sql.Writable<Volumes, sql.Everyone> { Volumes.rows() }
pub fn paths(_: Admin) -> sql.Writable<Paths, sql.Everyone> { Paths.rows() }
pub fn attachments(_: Admin) -> sql.Writable<Attachments, sql.Everyone> { Attachments.rows() }
pub fn commands(_: Admin) -> sql.Rows<Commands> { Commands.rows().read_only() }

pub fn decay_times() -> jobs_sql.Times<Volumes, tables.Nobody> {
  jobs_sql.times(Volumes.whole(), "decays_at", key: "id")
}

// ## One volume

// The right to reach one volume. Only this module can make one.
pub type VolumeKey { pub readonly id: Int }

pub fn volume(_: Admin, id: Int) -> VolumeKey { VolumeKey { id } }

// package.stet lets only the decay job call this.
pub fn volume_for_job(id: Int) -> VolumeKey { VolumeKey { id } }

// A host, and a volume that it's attached to.
pub type AttachedHost { pub readonly id: Int, pub readonly key: VolumeKey }

// Revoking the host's key waits until `tx` has ended.
pub fn host_for_change(edit tx: Tx, caller: http.SignedIn<Text>, volume_id: Int) -> AttachedHost {
  claim if succeeds {
    result.key.id == volume_id
      and any api_keys_sql.lock_device(_, _) returned device { device.to_int() == some(result.id) }
  }

  claim if succeeds {
    any attached(_, _, volume) returned host { volume == volume_id and host.id == result.id }
  }

  device = api_keys_sql.lock_device(edit tx, caller)
  attached(edit tx, host_id_of(device), volume_id)
}

pub fn host_for_read(caller: http.SignedIn<Text>, volume_id: Int) -> AttachedHost {
  device = api_keys_sql.device_of(caller)
  db.snapshot(tx => attached(edit tx, host_id_of(device), volume_id))
}

pub fn host_for_admin(edit tx: Tx, _: Admin, volume_id: Int, id: Int) -> AttachedHost {
  claim if succeeds { result.id == id and result.key.id == volume_id }
  claim if succeeds { attached returned _ }

  attached(edit tx, id, volume_id)
}

fn host_id_of(device: Str) -> Int { device.to_int() else panic("a key's device is a host's id") }

// To a host that isn't attached, the volume doesn't exist.
fn attached(edit tx: Tx, id: Int, volume_id: Int) -> AttachedHost {
  _ = error.found(
    tx.one<Int>(
      "select host_id from {Attachments.rows()} where volume_id = {volume_id} and host_id = {id}"
    )
  )
  AttachedHost { id, key: VolumeKey { id: volume_id } }
}

pub fn VolumeKey.header(self) -> sql.Writable<Volumes, sql.Everyone> {
  Volumes.rows().where("id = {@id}")
}

pub fn VolumeKey.paths(self) -> sql.Rows<Paths> {
  Paths.rows().where("volume_id = {@id}").read_only()
}

pub fn VolumeKey.commands(self) -> sql.Rows<Commands> {
  Commands.rows().where("volume_id = {@id}").read_only()
}
