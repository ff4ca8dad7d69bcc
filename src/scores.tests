expect decay(80_000, 0) == 80_000
expect decay(80_000, 1) == 70_000
expect decay(80_000, 2) == 61_250
expect decay(1, 1) == 0
expect decay(worst, 1 << 50) == 0

test "periods that are caught up at once decay as much as one at a time" (
  score: Score,
  a: u8,
  b: u8,
) {
  expect decay(decay(score, a), b) == decay(score, Int(a) + b)
}

expect after_completion(0, 8_000) == 1_000
expect after_completion(9_000, 8_000) == 9_000
expect after_completion(0, Int.max_value()) == worst
expect after_error(0, 8_000) == 51_000
expect after_error(worst, Int.max_value()) == worst

test "a healthy path is kept, however busy it is" {
  var score: Score = 0
  for _ in 0..10_000 { score = after_completion(score, 20_000) }
  expect score == 20_000 and not is_clearly_better(0, score)
}

test "one error is tolerated, and two aren't, even with successes between them" {
  var score = after_error(0, 500)
  for _ in 0..1_000 { score = after_completion(score, 500) }
  expect not is_clearly_better(0, score)
  expect is_clearly_better(0, after_error(score, 500))
}

expect is_clearly_better(30_000, 160_000)
expect not is_clearly_better(30_000, 159_999)
