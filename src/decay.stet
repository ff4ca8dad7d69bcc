// Decays each volume's scores on time, by the database's clock, unless another change does it
// first. A volume whose scores are all zero has no time set, so it costs nothing.
import server/db { Tx }
import ./access
import ./storage

pub fn run() { access.decay_times().when_due(decay) }

fn decay(_: Text, edit tx: Tx, id: Str) {
  volume_id = id.to_int() else panic("a volume's id is a number")
  _ = storage.apply(edit tx, access.volume_for_job(volume_id), :decay)
}
