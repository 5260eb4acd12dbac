fn is_jump(passed: Duration, moved: Duration) -> Bool {
  before = read()
  Reading { date: before.date + moved, steady: before.steady + passed }.has_jumped_since(before)
}

test is_jump {
  1h, 1h      => false
  1s, 3s      => false
  1s, -1s     => false
  1s, 3001ms  => true
  1s, -1001ms => true
  4s, 0s      => true
}

test "a stall in the middle of a reading isn't a jump" {
  before = read()
  Clock.monotonic.answer_next(before.steady - 4s)
  expect not read().has_jumped_since(before)
}
