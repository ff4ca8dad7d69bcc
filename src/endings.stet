// Ending a key or a session has to wait for its caller's transactions that are under way, so that
// none is saved afterward. This is how it waits, without holding up anyone else.
import error
import tasks
import server/api_keys_sql
import server/db { Tx }
import server/marks
import server/members
import ./admins
import ./locks

// A try waits this long for its lock, plus a tenth of the time that has gone by since the first.
const first_lock_timeout = 200ms

// Between tries, the caller's changes that had queued behind the last one go through.
const pause = 200ms

// After this the ending gets 503, while its request still has some of its usual 30 seconds.
const give_up_after = 25s

pub fn revoke_key(host_id: Int, key_id: Str) {
  keep_stepping_aside(tx => api_keys_sql.revoke_device_keys(edit tx, "{host_id}", key_id))
}

// Returns once the administrator's transactions that are under way have ended, since ending a
// session waits for those even if there's no such session. Call it before ending any of their
// sessions, since the library's own wait never steps aside.
pub fn wait_for_admin(id: Str) {
  db.beside_the_request(() => db.skip_caller_check(() => {
    keep_stepping_aside(tx => members.end_session(edit tx, id, "", admins.accounts))
  })) catch error.Error { status: 404, .. } {}  // Someone who has been removed has none.
}

// Runs `f`, which waits for a caller's changes to end, as a transaction. While it waits, their new
// changes queue behind it, and each holds a connection. So if a frozen copy of the server keeps it
// waiting, it keeps stepping aside. It grows more patient, so that a busy caller can't hold it off.
inline fn keep_stepping_aside(f: pure fn(edit Tx) fails error.Error allowing marks.InTx) {
  began = Clock.monotonic()
  loop {
    waited = Clock.monotonic() - began
    timeout = "{(first_lock_timeout + waited / 10).ms()}ms"
    done = locks.unless_locked(() => db.transaction(tx => {
      _ = tx.one<Text>("select set_config('lock_timeout', {timeout}, true)")
      f(edit tx)
    }))

    if done is not none { return }
    if waited > give_up_after or tasks.sleep(pause) != :woke { fail locks.busy() }
  }
}
