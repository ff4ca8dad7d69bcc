// Keeps each volume's row, paths and queue in the database, as one group.
import error
import sql { Row }
import server/db { Tx }
import server/db_group
import ./access { VolumeKey }
import ./locks
import ./queues { Command }
import ./turns
import ./volumes { Change, Header, Path, Volume }

fn tables_of(edit volume: Volume, edit tables: db_group.Tables) {
  tables.required_row("volume (id)", edit volume.header)
  tables.rows_by_text("path (volume_id, controller)", edit volume.paths)
  tables.rows("command (volume_id, id)", edit volume.queue)
}

// Returns what `Volume.apply` does, and the volume as it's now stored. A volume's changes take
// turns, across all copies of the server.
pub fn apply(edit tx: Tx, key: VolumeKey, change: Change) -> (List<Int>, Volume) {
  // The decay job has locked the volume's row by now. So everyone takes that before the group's
  // lock, or they could deadlock with it.
  now = lock(edit tx, key)
  empty = Volume { header: Header { active_path: "" } }
  db_group.update(
    edit tx,
    db_group.key(["{key.id}"]),
    empty,
    tables_of,
    Volume.is_sound,
    volume => {
      // Nothing checks this as it's saved, so no other edit here may break it.
      claim if succeeds and (old volume).is_well_planned() { volume.is_well_planned() }

      if not volume.is_sound() { fail error.other("a stored volume breaks its rules") }
      volume.apply(change, now)
    },
  )
}

// Like `apply`, but first returns the volume as it was just before the change.
pub fn apply_with_before(
  edit tx: Tx,
  key: VolumeKey,
  change: Change,
) -> (Volume, List<Int>, Volume) {
  _ = lock(edit tx, key)
  before = load(edit tx, key)
  (ids, after) = apply(edit tx, key, change)
  (before, ids, after)
}

// As Postgres reads it.
const lock_timeout = "{turns.lock_timeout.ms()}ms"

// Keeps others from changing the volume until `tx` has ended, and returns the database's time.
//
// A transaction that waits holds a connection and its caller's session or key. So this fails if the
// volume is stuck, and `turns` tries again later. It does wait briefly behind other changes, in the
// queue for an advisory lock, so that a busy volume serves every copy of the server in turn.
fn lock(edit tx: Tx, key: VolumeKey) -> Moment {
  // The `case` runs before the row is locked, and sets the timeout before it waits.
  now = tx.one<Moment>("""
    select now() from {key.header()}
    where case when set_config('lock_timeout', {lock_timeout}, true) is not null then
      pg_advisory_xact_lock(hashtextextended(current_schema() || ' volume', {key.id})) is not null end
    for no key update skip locked
    """)
  now else {
    _ = error.found(tx.one<Int>("select id from {key.header()}"))
    fail locks.stuck()
  }
}

data PathRow is Row { controller: Text, path: Path }
data CommandRow is Row { id: Int, command: Command }

// Reads a volume without locking it, so `tx` has to be a snapshot, or have called `lock`.
pub fn load(edit tx: Tx, key: VolumeKey) -> Volume {
  header = error.found(tx.one<Header>("select * from {key.header()}"))
  paths = tx.all<PathRow>("select * from {key.paths()} order by controller")
  commands = tx.all<CommandRow>("select * from {key.commands()} order by id")
  Volume {
    header,
    paths: Map.of(paths, row => (copy row.controller, copy row.path)),
    queue: Map.of(commands, row => (row.id, copy row.command)),
  }
}
