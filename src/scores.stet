// A path's score is a penalty, so lower is better. Reports raise it, and only time lowers it.

// A fixed-point number of milliseconds with three places, so a score of 1_500 stands for 1.5 ms.
pub type Score = Int where 0 <= it <= worst

pub const worst = 1_000_000_000
pub const error_penalty = 50_000

// How long a command took, in microseconds.
pub type Latency = Int where it >= 0

// A score loses an eighth in each period, which halves it in about 52 seconds.
pub const decay_period = 10s

// One period's decay. It has to round down, or a small score would never change.
fn decay_once(score: Score) -> Score { score * 7 / 8 }

pub spec fn decayed(score: Int, periods: Int) -> Int {
  claim if score >= 0 { 0 <= result <= score }

  if periods <= 0 { score } else { decayed(score, periods - 1) * 7 / 8 }
}

// Periods that are caught up at once decay a score as much as they would one at a time.
pub proof fn decay_adds_up(score: Int, first: Int, second: Int) {
  require first >= 0, second >= 0
  claim decayed(decayed(score, first), second) == decayed(score, first + second)
}

pub proof fn gone_in_time(score: Score, periods: Int) {
  claim if score == 0 or periods >= 150 { decayed(score, periods) == 0 }

  // No score lasts longer than the worst one.
  prove every n in 0..=150 { decayed(score, n) <= decayed(worst, n) }
}

pub fn decay(score: Score, periods: Size) -> Score {
  claim result <= score
  claim if score > 0 and periods > 0 { result < score }
  claim result == decayed(score, periods)

  // Even the worst score is gone in 25 minutes.
  claim if periods >= 150 { result == 0 }

  var left = score
  for done in 0..periods {
    invariant left <= decayed(worst, done)

    if left == 0 { break }
    left = decay_once(left)
  }

  left
}

// A slow command takes the score an eighth of the way up to its latency, so a busy path scores no
// worse than a quiet one that's as fast. A quick command leaves it alone, so that a path can't hide
// its errors among its successes.
pub fn after_completion(score: Score, latency: Latency) -> Score {
  claim score <= result <= max(score, latency)
  claim if score < worst and score < latency { result > score }

  if latency <= score { return score }
  min(score + (latency - score).ceil_div(8), worst)
}

pub fn after_error(score: Score, latency: Latency) -> Score {
  claim result >= min(score + error_penalty, worst)

  min(after_completion(score, latency) + error_penalty, worst)
}

// An idle path's score decays to zero, so without the margin a volume would keep leaving a healthy
// path for it.
pub fn is_clearly_better(candidate: Score, current: Score) -> Bool {
  claim if result { current - candidate >= 100_000 and candidate < current / 2 }
  claim result == (current - 100_000 >= candidate * 2)

  2 * candidate + 2 * error_penalty <= current
}
