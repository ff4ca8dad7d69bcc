// A host can only be cleared while it has no key that works. The library can't list keys inside a
// transaction, so the rule has three parts:
//
// 1. Making a key adds one to the host's count of keys made (`count_key`).
// 2. Before a clear waits for its turn, it reads that count and finds no working key (`find`).
// 3. In its transaction, an unchanged count shows that the host still has none (`confirm`).
import error
import server/api_keys_sql
import server/db { Tx }
import ./access { AttachedHost }
import ./admins { Admin }

// A host that had no working key when its count was `keys_made`.
pub type KeylessHost { host: AttachedHost, keys_made: Int }

pub fn count_key(edit tx: Tx, admin: Admin, id: Int) {
  tx.must_change("update {access.hosts(admin)} set keys_made = keys_made + 1 where id = {id}")
}

// Returns none if the host has a key that works.
pub fn find(admin: Admin, volume_id: Int, id: Int) -> KeylessHost? {
  claim if succeeds and result is some(keyless) {
    keyless.host.id == id and keyless.host.key.id == volume_id
  }

  claim if succeeds { access.host_for_admin returned _ }
  claim if succeeds and result is not none {
    any api_keys_sql.list_device_keys(_) returned keys { keys.all(key => not key.active) }
  }

  // The count is read first, so a key that the list misses has changed it.
  found = db.snapshot(tx => KeylessHost {
    host: access.host_for_admin(edit tx, admin, volume_id, id),
    keys_made: error.found(
      tx.one<Int>("select keys_made from {access.hosts(admin)} where id = {id}")
    ),
  })

  if api_keys_sql.list_device_keys("{id}").any(key => key.active) { return none }
  found
}

// Making a key for the host waits until `tx` has ended.
pub fn confirm(edit tx: Tx, admin: Admin, keyless: KeylessHost) -> AttachedHost {
  id = keyless.host.id
  keys_made = tx.one<Int>("select keys_made from {access.hosts(admin)} where id = {id} for share")
  if keys_made != some(keyless.keys_made) { fail host_has_keys() }
  keyless.host
}

pub fn host_has_keys() -> error.Error {
  error.conflict("The host has a key that works.", code: "host_has_keys")
}
