// Keeps each volume's row, paths and queue in the database, as one group.
import error
import sql { Row }
import server/db { Tx }
import ./access { VolumeKey }
import ./queues { Command }
import ./volumes { Header, Path, Volume }

data PathRow is Row { controller: Text, path: Path }
data CommandRow is Row { id: Int, command: Command }

// Reads a volume without locking it, so `tx` has to be a snapshot.
pub fn load(edit tx: Tx, key: VolumeKey) -> Volume {
  header = error.found(tx.one<Header>("select * from {key.header()}"))
  paths = tx.all<PathRow>("select * from {key.paths()} order by controller")
  commands = tx.all<CommandRow>("select * from {key.commands()} order by id")
  Volume {
    header,
    paths: Map.of(paths, row => (copy row.controller, row.path)),
    queue: Map.of(commands, row => (row.id, copy row.command)),
  }
}
