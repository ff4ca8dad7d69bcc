fn reading(block: Block, count: BlockCount = 1) -> Operation { :read(Extent { block, count }) }
fn writing(block: Block, count: BlockCount = 1) -> Operation { :write(Extent { block, count }) }

// Numbers the operations from 1, and returns those numbers as they're replanned.
fn planned(operations: [Operation]) -> List<Int> {
  queue = List.filled_by(operations.size, at => Entry { id: at + 1, operation: operations[at] })
  replan(queue).map(entry => entry.id)
}

expect conflict(writing(0, 8), reading(7))
expect not conflict(writing(0, 8), writing(8))
expect not conflict(reading(0, 8), reading(0, 8))

expect planned([]).is_empty()
expect planned([:barrier, :barrier]) == [1, 2]
expect planned([writing(9), reading(5), writing(1)]) == [3, 2, 1]
expect planned([reading(5), reading(5)]) == [1, 2]
expect planned([writing(9), writing(5), :barrier, writing(3), writing(1)]) == [2, 1, 3, 5, 4]

// The second write covers the first, so it has to land last.
expect planned([writing(9), writing(0, 10)]) == [1, 2]
expect planned([writing(9), reading(0, 10)]) == [1, 2]

type Small = Int where 0 <= it <= 5
type Step = reads(Small, Small) | writes(Small, Small) | flushes

// Runs the steps in this order on a small disk, where a write stores its own number. Returns what
// each read or flush saw, and under 0, the disk at the end.
fn run_on_disk(steps: [Step], order: [Int]) -> Map<Int, List<Int>> {
  var disk = List.filled(11, 0), seen = Map<Int, List<Int>>()
  for id in order {
    match steps[id - 1] {
      :reads(first, more) => seen[id] = copy disk[first..first + more + 1]
      :writes(first, more) => for block in first..=first + more { disk[block] = id }
      :flushes => seen[id] = copy disk
    }
  }

  seen[0] = disk
  seen
}

test "a replanned queue reads and writes the same data" (steps: List<Step>) {
  order = planned(steps.map(step => match step {
    :reads(first, more) => reading(first, more + 1)
    :writes(first, more) => writing(first, more + 1)
    :flushes => Operation.barrier
  }))

  expect run_on_disk(steps, order) == run_on_disk(steps, order.sorted())
}
