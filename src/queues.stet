// A volume's unfinished commands. Each is queued or in flight, and is removed once it's finished
// or its host is cleared.
import json
import sql { Row }
import ./ordering { Entry, Operation, conflict }

pub data Command {
  host_id: Int,
  operation: json.AsText<Operation>,
  position: Int,               // Of the commands that are ready, the lowest is sent first.
  attempts: Size = 0,          // How many times it has been sent.
  in_flight_on: Text? = none,  // The path that it was sent on, or none while it's queued.
  is_cleared: Bool = false,    // A barrier that's only kept to hold back what follows it.
}

pub Command is Row

// The keys are the commands' ids, which rise in the order that they were submitted.
pub type Queue = Map<Int, Command>

pub fn is_drained(queue: Queue) -> Bool {
  every _, command in queue { command.in_flight_on is none }
}

// This goes by ids and not by positions, so no plan can make it unsafe.
fn is_clear_to_send(queue: Queue, id: Int, operation: Operation) -> Bool {
  every other_id, other in queue {
    other_id >= id or not conflict(other.operation.value, operation)
  }
}

// No command is in flight while an earlier one that it conflicts with is unfinished.
pub fn is_in_order(queue: Queue) -> Bool {
  every id, command in queue {
    command.in_flight_on is none or is_clear_to_send(queue, id, command.operation.value)
  }
}

pub fn is_ready(queue: Queue, id: Int, host_id: Int) -> Bool {
  queue.get(id) is some(command)
    and command.host_id == host_id
    and command.in_flight_on is none
    and not command.is_cleared
    and is_clear_to_send(queue, id, command.operation.value)
}

// No two commands share a position, and those that conflict are planned in the order that they were
// submitted. A barrier conflicts with everything, so each command is in its own segment.
pub spec fn is_well_planned(queue: Queue) -> Bool {
  every id, command in queue {
    every later_id, later in queue {
      if id < later_id {
        command.position != later.position
          and if conflict(command.operation.value, later.operation.value) {
            command.position < later.position
          }
      }
    }
  }
}

// Each command is planned at no lower a block than the one before it, unless the two conflict.
pub spec fn is_sorted_by_block(queue: Queue) -> Bool {
  every _, command in queue {
    every _, next in queue {
      if next.position == command.position + 1 {
        ordering.is_sweep(command.operation.value, next.operation.value)
      }
    }
  }
}

pub fn planned_ids(queue: Queue) -> List<Int> {
  claim is_permutation(result, queue.keys())
  claim every id in result { queue.has(id) and result.count_of(id) == 1 }
  claim every later in 0..result.size {
    every earlier in 0..later {
      result[earlier] != result[later]
        and queue[result[earlier]].position <= queue[result[later]].position
    }
  }

  queue.keys().sorted_by(id => queue[id].position)
}

fn next_ready(queue: Queue, host_id: Int, limit: Size) -> List<Int> {
  claim result.size <= limit
  claim every id in result { is_ready(queue, id, host_id) and result.count_of(id) == 1 }
  claim if result.size < limit {
    every id, _ in queue {
      if is_ready(queue, id, host_id) { result.has(id) }
    }
  }

  var ids = planned_ids(queue).filter(id => is_ready(queue, id, host_id))
  ids.truncate(limit)
  ids
}

pub fn Command.sent_on(self, path: Str) -> Command {
  Command { ..self, attempts: @attempts + 1, in_flight_on: path }
}

// Puts up to `limit` of a host's ready commands in flight, and returns their ids.
pub fn send(edit queue: Queue, host_id: Int, path: Str, limit: Size) -> List<Int> {
  claim result.size <= limit
  claim every id in result {
    is_ready(old queue, id, host_id) and result.count_of(id) == 1
  }

  claim every id: Int {
    queue.get(id)
      == if result.has(id) { some((old queue)[id].sent_on(path)) } else { (old queue).get(id) }
  }

  // Only the limit holds a ready command back.
  claim if result.size < limit {
    every id, _ in old queue {
      if is_ready(old queue, id, host_id) { result.has(id) }
    }
  }

  ids = next_ready(queue, host_id, limit)
  for at, id in ids {
    invariant every key: Int {
      queue.get(key)
        == if ids[..at].has(key) {
          some((old queue)[key].sent_on(path))
        } else {
          (old queue).get(key)
        }
    }

    prove not ids[..at].has(id)
    prove every key: Int { ids[..at + 1].has(key) == (ids[..at].has(key) or key == id) }
    queue[id] = queue[id].sent_on(path)
  }

  ids
}

// These are just the host's commands that haven't been cleared, once each, in the planned order.
pub spec fn lists_uncleared(ids: [Int], queue: Queue, host_id: Int) -> Bool {
  (every id in ids {
    queue.get(id) is some(command) and command.host_id == host_id and not command.is_cleared
  })
    and (every id, command in queue {
      if command.host_id == host_id and not command.is_cleared { ids.has(id) }
    })
    and every later in 0..ids.size {
      every earlier in 0..later {
        ids[earlier] != ids[later] and queue[ids[earlier]].position <= queue[ids[later]].position
      }
    }
}

// Removes a host's commands, and returns their ids in the planned order. Other hosts may be relying
// on its queued barriers, so those are only marked, for `drop_spent_barriers`.
pub fn clear(edit queue: Queue, host_id: Int) -> List<Int> {
  claim lists_uncleared(result, old queue, host_id)
  claim every id, _ in queue { (old queue).has(id) }
  claim every id, command in old queue {
    if command.host_id != host_id {
      queue.get(id) == some(command)
    } else if command.is_queued_barrier() {
      queue.get(id) is some(kept) and kept == Command { ..command, is_cleared: true }
    } else {
      not queue.has(id)
    }
  }

  claim if is_in_order(old queue) { is_in_order(queue) }
  claim if is_well_planned(old queue) { is_well_planned(queue) }

  ids = planned_ids(queue).filter(id => queue[id].host_id == host_id and not queue[id].is_cleared)
  queue.retain((_, command) => command.host_id != host_id or command.is_queued_barrier())
  for _, edit command in queue {
    if command.host_id == host_id { command.is_cleared = true }
  }

  ids
}

pub fn Command.is_queued_barrier(self) -> Bool {
  @operation.value is :barrier and @in_flight_on is none
}

pub spec fn has_work_ahead(queue: Queue, id: Int) -> Bool {
  any earlier_id, earlier in queue { earlier_id < id and not earlier.is_cleared }
}

// Removes the cleared barriers that have nothing ahead of them but each other.
pub fn drop_spent_barriers(edit queue: Queue) {
  claim every id, command in queue { (old queue).get(id) == some(command) }
  claim every id, command in old queue { command.is_cleared or queue.get(id) == some(command) }
  claim every id, command in old queue {
    if command.is_cleared { queue.has(id) == has_work_ahead(queue, id) }
  }

  claim if is_in_order(old queue) { is_in_order(queue) }
  claim if is_well_planned(old queue) { is_well_planned(queue) }

  first = queue.keys().filter(id => not queue[id].is_cleared).min()
  queue.retain((id, _) => first is some(first_id) and first_id <= id)
}

pub fn replan(edit queue: Queue) {
  // Only positions change.
  claim every id: Int { queue.has(id) == (old queue).has(id) }
  claim every id, command in old queue {
    queue[id] == Command { ..command, position: queue[id].position }
  }

  claim queue.size == (old queue).size
  claim every _, command in queue { 0 <= command.position < queue.size }
  claim if is_well_planned(old queue) { is_well_planned(queue) }
  claim is_sorted_by_block(queue)

  entries = planned_ids(queue).map(id => Entry { id, operation: queue[id].operation.value })
  prove if is_well_planned(queue) { ordering.has_conflicts_in_order(entries) }
  prove entries.all_distinct(entry => entry.id)
  prove every id, _ in queue {
    any entry in entries { entry.id == id }
  }

  plan = ordering.replan(entries)
  proof permutation_distinct(plan, entries, entry => entry.id)
  proof permutation_has_same_items(plan, entries)
  prove plan.size == queue.size
  prove every entry in plan {
    queue.get(entry.id) is some(command) and command.operation.value == entry.operation
  }

  prove every id, _ in queue {
    any entry in plan { entry.id == id }
  }

  for position, entry in plan {
    invariant every id: Int { queue.has(id) == (old queue).has(id) }
    invariant every id, command in old queue {
      queue[id] == Command { ..command, position: queue[id].position }
    }

    invariant every at in 0..position { queue[plan[at].id].position == at }

    queue[entry.id].position = position
  }

  prove every id, command in queue {
    0 <= command.position < plan.size
      and plan[command.position].id == id
      and plan[command.position].operation == command.operation.value
  }
}
