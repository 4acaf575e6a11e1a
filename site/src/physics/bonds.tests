fn scattered(offsets: [(i8, i8)]) -> List<Grain> {
  offsets.map(((x, y)) => Grain { position: Vector(F64(x), F64(y)) / 50.0 + 40.0 })
}

test "grains that stay neighbors keep their load, and new neighbors start with none" (
  moves: List<((i8, i8), (i8, i8))>,
) {
  (before, after) = (scattered(moves.map(move => move.0)), scattered(moves.map(move => move.1)))
  hardnesses: List<Hardness> = List.filled(moves.size, 1000)
  var earlier = relink([], before, hardnesses)
  for edit bond in earlier { bond.load = 1000.0 * F64(bond.a) + F64(bond.b) }

  var expected = List<(Int, Int, F64)>()
  for a in 0..moves.size {
    for b in a + 1..moves.size {
      if not after[a].position.is_within(reach, after[b].position) { continue }
      was_bonded = before[a].position.is_within(reach, before[b].position)
      expected.push((a, b, if was_bonded { 1000.0 * F64(a) + F64(b) } else { 0.0 }))
    }
  }

  found = relink(earlier, after, hardnesses).map(bond => (Int(bond.a), Int(bond.b), bond.load))
  expect found.sorted_by(it => (it.0, it.1)) == expected
}

test "a load dies away between grains that keep their distance, at any speed or hardness" (
  load: i16,
  speed: i8,
  hardness: Hardness,
) {
  pair =
    [40.0, 41.0].map(x => Grain { position: Vector(x, 40.0), velocity: Vector(F64(speed), 9.0) })
  var bonds: List<Bond> = [Bond { a: 0, b: 1, load: F64(load) }]

  // This is eight seconds.
  for _ in 0..960 {
    bonds = relink(bonds, pair, [hardness, hardness])
    for _ in 0..4 {
      var held = copy pair
      exert(edit bonds, edit held)
    }
  }

  expect bonds[0].load.abs() < 0.01
}

test "a broken bond heals once either of its grains is soft" {
  (a, b, is_broken) = each((300, 300, true), (299, 1000, false), (1000, 299, false))
  cracked = [Bond { a: 0, b: 1, is_broken: true }]
  expect relink(cracked, scattered([(0, 0), (50, 0)]), [a, b])[0].is_broken == is_broken
}
