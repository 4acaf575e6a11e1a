test "a hard blow turns a liquid grain solid in three ticks" {
  after_two = after_tick(after_tick(0, 500), 500)
  expect not is_solid(after_two)
  expect is_solid(after_tick(after_two, 500))
}

test "a grain at the very limit of what it can bear stays liquid" {
  expect after_tick(0, 100) == 0
  expect after_tick(0, 101) == 12
}

test "a middling stress holds a grain half hard, wherever it starts" (start: Hardness) {
  var hardness = start
  for _ in 0..100 { hardness = after_tick(hardness, 140) }
  expect hardness == 480
}
