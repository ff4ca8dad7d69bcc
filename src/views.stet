// How a volume is shown, to administrators and to hosts.
import json { Json }
import server/row_ids { Id }
import ./access { Volumes }
import ./ordering { Operation }
import ./volumes { Volume }

pub data Routing { id: Id<Volumes>, active_path: Text, pinned_path: Text?, draining_to: Text? }
pub Routing is Json { writes_null = true }

pub fn routing(id: Int, volume: Volume) -> Routing {
  Routing {
    id: Id<Volumes>(id),
    active_path: volume.header.active_path,
    pinned_path: volume.header.pinned_path,
    draining_to: volume.draining_to(),
  }
}

pub type State = queued | in_flight

pub data CommandView is Json {
  id: Int,
  host_id: Int,
  operation: Operation,
  state: State,
  attempt: Int,
}

pub fn commands(volume: Volume, ids: [Int]) -> List<CommandView> {
  ids.map(id => {
    command = volume.queue[id]
    CommandView {
      id,
      host_id: command.host_id,
      operation: command.operation.value,
      state: if command.in_flight_on is none { :queued } else { :in_flight },
      attempt: command.attempts,
    }
  })
}
