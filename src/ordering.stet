// Which commands have to keep their order, and how a queue is replanned for a new path.
import json { Json }

// The last block's number is still exact in a client that reads numbers as floats.
pub type Block = Int where 0 <= it < 1 << 52
pub type BlockCount = Int where 1 <= it <= 1 << 32
pub data Extent { block: Block, count: BlockCount }

// A barrier is a command too, which the host carries out as a cache flush.
pub type Operation = read(Extent) | write(Extent) | barrier

pub Operation is Json {
  tag = :member("kind")
  is_saved = true
}

// A volume numbers its commands in the order that they were submitted.
pub data Entry { id: Int, operation: Operation }

spec fn touches(extent: Extent, block: Int) -> Bool {
  extent.block <= block < extent.block + extent.count
}

fn overlap(a: Extent, b: Extent) -> Bool {
  claim result == any block: Int { touches(a, block) and touches(b, block) }

  spec first = max(a.block, b.block)
  prove if a.block < b.block + b.count and b.block < a.block + a.count {
    touches(a, first) and touches(b, first)
  }

  a.block < b.block + b.count and b.block < a.block + a.count
}

// Whether the later of two commands has to wait until the earlier has finished.
pub fn conflict(a: Operation, b: Operation) -> Bool {
  claim if a is :barrier or b is :barrier { result }

  // Whatever else touches a block that's written keeps its order with the write.
  claim if a is :write(x) and b is :read(y) | :write(y) { result == overlap(x, y) }
  claim if a is :read(x) and b is :write(y) { result == overlap(x, y) }
  claim if a is :read(_) and b is :read(_) { not result }

  match (a, b) {
    (:barrier, _) | (_, :barrier) => true
    (:read(_), :read(_)) => false
    (:read(x) | :write(x), :read(y) | :write(y)) => overlap(x, y)
  }
}

fn should_pass(later: Operation, earlier: Operation) -> Bool {
  (:read(x) | :write(x), :read(y) | :write(y)) = (later, earlier) else return false
  x.block < y.block and not conflict(earlier, later)
}

// Each barrier is where it was, with the same commands ahead of it. So the same commands are
// between any two barriers, too.
spec fn has_same_segments(plan: [Entry], queue: [Entry]) -> Bool {
  plan.size == queue.size and every at in 0..queue.size {
    if queue[at].operation is :barrier or plan[at].operation is :barrier {
      plan[at] == queue[at] and is_permutation(plan[..at], queue[..at])
    }
  }
}

pub spec fn has_conflicts_in_order(queue: [Entry]) -> Bool {
  every later in 0..queue.size {
    every earlier in 0..later {
      if conflict(queue[earlier].operation, queue[later].operation) {
        queue[earlier].id < queue[later].id
      }
    }
  }
}

// Whether these two can be neighbors in a sweep: the first starts no further on, or has to be
// first.
pub spec fn is_sweep(first: Operation, second: Operation) -> Bool {
  if first is :read(x) | :write(x) and second is :read(y) | :write(y) {
    x.block <= y.block or conflict(first, second)
  } else {
    true
  }
}

// Sorts each segment by block, as far as conflicts allow, so that the new controller gets the
// backlog as one sweep of the volume. It only swaps neighbors, which is why nothing can jump over a
// command that it conflicts with.
pub fn replan(queue: [Entry]) -> List<Entry> {
  claim is_permutation(result, queue)
  claim has_same_segments(result, queue)
  claim if has_conflicts_in_order(queue) { has_conflicts_in_order(result) }
  claim every at in 1..result.size { is_sweep(result[at - 1].operation, result[at].operation) }

  var plan = copy queue
  for next in 0..plan.size {
    var at = next
    while at > 0 and should_pass(plan[at].operation, plan[at - 1].operation) {
      // Each swap keeps the first three claims true.
      invariant is_permutation(plan, queue)
        and has_same_segments(plan, queue)
        and if has_conflicts_in_order(queue) { has_conflicts_in_order(plan) }

      // Apart from the command that's moving, what has been sorted is still a sweep.
      invariant every i in 1..=next {
        i == at or is_sweep(plan[i - 1].operation, plan[i].operation)
      }

      invariant if 0 < at < next { is_sweep(plan[at - 1].operation, plan[at + 1].operation) }

      proof swap_keeps_segments(plan, queue, at)
      plan.swap(at - 1, at)
      at -= 1
    }
  }

  plan
}

proof fn swap_keeps_segments(plan: [Entry], queue: [Entry], at: Int) {
  require 0 < at < plan.size, has_same_segments(plan, queue)
  require plan[at - 1].operation is not :barrier, plan[at].operation is not :barrier
  claim has_same_segments(plan.swapped(at - 1, at), queue)

  swapped = plan.swapped(at - 1, at)
  prove every end in 0..plan.size {
    if end != at { is_permutation(swapped[..end], plan[..end]) }
  }
}
