import ./ordering { Block, Extent }

const host = 1

fn writing(block: Block) -> Operation { :write(Extent { block, count: 1 }) }

fn queue_of(operations: [Operation]) -> Queue {
  var queue = Queue()
  for at, operation in operations {
    queue[at + 1] = Command {
      host_id: host,
      operation: json.AsText(copy operation),
      position: at + 1,
    }
  }

  queue
}

test "a barrier waits for all that's before it, and holds back all that's after it" {
  var queue = queue_of([writing(1), writing(2), :barrier, writing(3)])
  expect send(edit queue, host, "a", 10) == [1, 2]
  _ = queue.swap_remove(2)
  expect send(edit queue, host, "a", 10).is_empty()
  _ = queue.swap_remove(1)
  expect send(edit queue, host, "a", 10) == [3]
  expect send(edit queue, host, "a", 10).is_empty()
  _ = queue.swap_remove(3)
  expect send(edit queue, host, "a", 10) == [4]
}

test "two writes to a block are never in flight together, even from different hosts" {
  var queue = queue_of([writing(1), writing(1), writing(2)])
  queue[1].host_id = host + 1
  expect send(edit queue, host, "a", 10) == [3]
  expect send(edit queue, host + 1, "a", 10) == [1]
  expect send(edit queue, host, "a", 10).is_empty()
}

test "commands are sent in the planned order, up to the limit" {
  var queue = queue_of([writing(9), writing(5), writing(1), :barrier, writing(0)])
  replan(edit queue)
  expect planned_ids(queue) == [3, 2, 1, 4, 5]
  expect is_drained(queue)
  expect send(edit queue, host, "a", 2) == [3, 2]
  expect not is_drained(queue) and is_in_order(queue)
}
