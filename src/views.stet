// How a volume is shown, to administrators and to hosts.
import json { Json }
import server/row_ids { Id }
import ./access { Volumes }
import ./ordering { Operation }
import ./queues
import ./volumes { PathState, Volume }

pub data Routing { id: Id<Volumes>, active_path: Text, pinned_path: Text?, draining_to: Text? }
pub Routing is Json { writes_null = true }

pub fn routing(id: Int, volume: Volume) -> Routing {
  Routing {
    id: Id<Volumes>(id),
    active_path: volume.header.active_path,
    pinned_path: volume.header.pinned_path,
    draining_to: volume.draining_to(),
  }
}

pub data PathView is Json { name: Text, score: Int, state: PathState, down_for: List<Int> }

// The paths as an administrator sees them.
pub fn paths(volume: Volume) -> List<PathView> {
  volume.paths.map((name, path) => PathView {
    name,
    score: path.score,
    state: path.state(),
    down_for: path.marks.value.down_for.keys().sorted(),
  })
}

pub data ProbedPath is Json { name: Text, score: Int, state: PathState }

// The paths as a host sees them. It isn't told which other hosts have marked one.
pub fn probed_paths(volume: Volume) -> List<ProbedPath> {
  volume.paths.map((name, path) => ProbedPath { name, score: path.score, state: path.state() })
}

pub type State = queued | in_flight | cleared

pub data CommandView is Json {
  id: Int,
  host_id: Int,
  operation: Operation,
  state: State,
  attempt: Int,
}

spec fn is_true_of(view: CommandView, volume: Volume) -> Bool {
  volume.queue.get(view.id) is some(command)
    and view.host_id == command.host_id
    and view.operation == command.operation.value
    and view.attempt == command.attempts
    and (view.state == :in_flight) == (command.in_flight_on is not none)
    and (view.state == :cleared) == (command.is_cleared and command.in_flight_on is none)
}

fn state_of(command: queues.Command) -> State {
  if command.in_flight_on is not none { return :in_flight }
  if command.is_cleared { :cleared } else { :queued }
}

// No command is listed twice, or ahead of an earlier barrier or overlapping write.
spec fn is_in_order(shown: [CommandView]) -> Bool {
  every later in 0..shown.size {
    every earlier in 0..later {
      shown[earlier].id != shown[later].id
        and if ordering.conflict(shown[earlier].operation, shown[later].operation) {
          shown[earlier].id < shown[later].id
        }
    }
  }
}

pub fn commands(volume: Volume, ids: [Int]) -> List<CommandView> {
  claim result.size == ids.size
  claim every at, view in result { view.id == ids[at] and is_true_of(view, volume) }

  ids.map(id => {
    command = volume.queue[id]
    CommandView {
      id,
      host_id: command.host_id,
      operation: command.operation.value,
      state: state_of(command),
      attempt: command.attempts,
    }
  })
}

// The whole queue, in the planned order.
pub fn queue(volume: Volume) -> List<CommandView> {
  claim every view in result { is_true_of(view, volume) }
  claim every id, _ in volume.queue {
    any view in result { view.id == id }
  }

  claim if volume.is_well_planned() { is_in_order(result) }

  commands(volume, queues.planned_ids(volume.queue))
}

// One host's part of that.
pub fn queue_of_host(volume: Volume, host_id: Int) -> List<CommandView> {
  claim every view in result { view.host_id == host_id and is_true_of(view, volume) }
  claim every id, command in volume.queue {
    if command.host_id == host_id {
      any view in result { view.id == id }
    }
  }

  claim if volume.is_well_planned() { is_in_order(result) }

  ids = queues.planned_ids(volume.queue).filter(id => volume.queue[id].host_id == host_id)
  commands(volume, ids)
}

pub data Cleared is Json { volume: Routing, cleared: List<CommandView> }

// The cleared commands are shown as they were before, which tells which writes are in doubt.
pub fn cleared(id: Int, before: Volume, cleared_ids: [Int], after: Volume) -> Cleared {
  Cleared { volume: routing(id, after), cleared: commands(before, cleared_ids) }
}
