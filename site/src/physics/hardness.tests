test "a hard blow turns a liquid grain solid in three ticks" {
  after_two = after_tick(after_tick(0, 500, starting_mix), 500, starting_mix)
  expect not is_solid(after_two)
  expect is_solid(after_tick(after_two, 500, starting_mix))
}

test "a grain at the very limit of what it can bear stays liquid" {
  expect after_tick(0, 100, starting_mix) == 0
  expect after_tick(0, 101, starting_mix) == 12
}

test "a middling stress holds a grain half hard, wherever it starts" (start: Hardness) {
  var hardness = start
  for _ in 0..100 { hardness = after_tick(hardness, 140, starting_mix) }
  expect hardness == 480
}

test "the starting mix gains 12 of hardness for each unit of stress over 100" (stress: u16) {
  expect sustained_by(stress, starting_mix) == ((Int(stress) - 100) * 12).clamp(0, 1000)
}

test "the wetter a grain is, the more stress it takes to jam" {
  (wetness, bearable) = each((0, 42), (250_000, 71), (750_000, 200), (950_000, 1000))
  expect after_tick(0, u16(bearable), wetness) == 0
  expect after_tick(0, u16(bearable + 1), wetness) > 0
}
