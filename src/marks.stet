// Which hosts have marked one path as down, going by their own probes of it.
import json { Json }

pub type ProbeOutcome = ok | error

// This many probes in a row make a mark, or lift one.
const in_a_row = 3

pub type Streak = Int where 1 <= it < in_a_row

// A host's streak is how many of its latest probes go against its verdict: errors if it hasn't
// marked the path, and `ok`s if it has. So a host that always agrees takes no room there.
pub data Marks { down_for: Set<Int> = Set(), streaks: Map<Int, Streak> = Map() }
pub Marks is Json { is_saved = true }

pub fn Marks.count(edit self, host_id: Int, outcome: ProbeOutcome) {
  claim @standing(host_id) == (old self).standing(host_id).next(outcome)
  claim every other: Int {
    other == host_id or @standing(other) == (old self).standing(other)
  }

  has_failed = outcome == :error
  streak = (@streaks.swap_remove(host_id) else 0) + 1
  if has_failed == @down_for.has(host_id) { return }

  if streak < in_a_row {
    @streaks[host_id] = streak
  } else if has_failed {
    _ = @down_for.add(host_id)
  } else {
    _ = @down_for.swap_remove(host_id)
  }
}

pub fn Marks.forget(edit self, host_id: Int) {
  claim @standing(host_id) == Standing {}
  claim every other: Int {
    other == host_id or @standing(other) == (old self).standing(other)
  }

  _ = @down_for.swap_remove(host_id)
  _ = @streaks.swap_remove(host_id)
}

// All that's kept of one host's probes.
pub spec data Standing { has_marked: Bool = false, streak: Int = 0 }

pub spec fn Marks.standing(self, host_id: Int) -> Standing {
  Standing { has_marked: @down_for.has(host_id), streak: @streaks.get(host_id) else 0 }
}

pub spec fn Standing.next(self, outcome: ProbeOutcome) -> Standing {
  if (outcome == :error) == @has_marked { return Standing { has_marked: @has_marked } }
  if @streak >= 2 { return Standing { has_marked: not @has_marked } }
  Standing { has_marked: @has_marked, streak: @streak + 1 }
}

pub spec fn Standing.after(self, outcomes: [ProbeOutcome]) -> Standing {
  last = outcomes.last() else return self
  @after(outcomes[..outcomes.size - 1]).next(last)
}

// The rule with no streaks in it: the latest three in a row that were alike decide.
spec fn is_marked_by(outcomes: [ProbeOutcome]) -> Bool {
  n = outcomes.size
  if n < 3 { return false }
  if outcomes[n - 1] == outcomes[n - 2] and outcomes[n - 2] == outcomes[n - 3] {
    outcomes[n - 1] == :error
  } else {
    is_marked_by(outcomes[..n - 1])
  }
}

// How many of the last two go against that verdict, counting back until one doesn't.
spec fn streak_in(outcomes: [ProbeOutcome]) -> Int {
  n = outcomes.size
  against: ProbeOutcome = if is_marked_by(outcomes) { :ok } else { :error }
  if n < 1 or outcomes[n - 1] != against { return 0 }
  if n < 2 or outcomes[n - 2] != against { 1 } else { 2 }
}

pub proof fn three_in_a_row_decide(outcomes: [ProbeOutcome]) {
  claim (Standing {}).after(outcomes)
    == Standing { has_marked: is_marked_by(outcomes), streak: streak_in(outcomes) }

  if outcomes.size > 0 { three_in_a_row_decide(outcomes[..outcomes.size - 1]) }
}

// It makes no difference how probes are split among requests.
pub proof fn requests_add_up(standing: Standing, first: [ProbeOutcome], second: [ProbeOutcome]) {
  claim standing.after(first).after(second) == standing.after(first + second)
}
