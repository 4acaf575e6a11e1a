test "commands that come within one frame are obeyed in order" {
  var engine = start(:small)
  place = Vector(41.0, 20.0)
  (press, release) = (Command.press(:finger, place), Command.release)
  advance(edit engine, [press, release], 60, place, 1.0)
  expect frame(engine, false).hand is none
  advance(edit engine, [release, press], 60, place, 1.0)
  expect frame(engine, false).hand?.position == place
}
