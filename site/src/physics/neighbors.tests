test "the grid finds the same neighbors as trying every pair" (offsets: List<(i8, i8)>) {
  // The clusters are in the open, over the top left corner and over the bottom right one.
  center = each(Vector(40.0, 40.0), Vector(0.0, 0.0), Vector(150.0, 78.0))
  grains = offsets.map(((x, y)) => Grain { position: center + Vector(F64(x), F64(y)) / 30.0 })
  grid = Grid(grains)
  for grain in grains {
    var found = List<Int>(), expected = List<Int>()
    grid.each_near(grain.position, index => found.push(index))
    for index, other in grains {
      if (other.position - grain.position).length() < reach { expected.push(index) }
    }

    expect found.sorted() == expected
  }
}
