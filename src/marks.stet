// Which hosts have marked one path as down, going by their own probes of it.
import json { Json }

pub type ProbeOutcome = ok | error

// This many probes in a row make a mark, or lift one.
const in_a_row = 3

pub type Streak = Int where 1 <= it < in_a_row

// A host's streak is how many of its latest probes go against its verdict: errors if it hasn't
// marked the path, and `ok`s if it has. So a host that always agrees takes no room there.
pub data Marks { down_for: Set<Int> = Set(), streaks: Map<Int, Streak> = Map() }
pub Marks is Json { is_saved = true }

pub fn Marks.count(edit self, host_id: Int, outcome: ProbeOutcome) {
  has_failed = outcome == :error
  streak = (@streaks.swap_remove(host_id) else 0) + 1
  if has_failed == @down_for.has(host_id) { return }

  if streak < in_a_row {
    @streaks[host_id] = streak
  } else if has_failed {
    _ = @down_for.add(host_id)
  } else {
    _ = @down_for.swap_remove(host_id)
  }
}

pub fn Marks.forget(edit self, host_id: Int) {
  _ = @down_for.swap_remove(host_id)
  _ = @streaks.swap_remove(host_id)
}
