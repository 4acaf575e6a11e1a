// Finds the grains that are near each other, without trying every pair.
import ./grain { Grain }
import ./vector { Vector }

// Grains that are closer than this feel each other.
pub const reach = 1.85

// The grid covers the largest scene. Anything above it is counted in the top row.
const columns = 84
const rows = 44

data Entry { index: Int, position: Vector }

// The grains, sorted into square cells of side `reach`. Cell c has entries[starts[c]..starts[c +
// 1]].
pub type Grid { starts: List<Int>, entries: List<Entry> }

// A border of empty cells gives every cell that's used all eight of its neighbors.
fn cell_of(point: Vector) -> Int {
  column = (point.x / reach + 1.0).to_int_clamped(1, columns - 2)
  row = (point.y / reach + 1.0).to_int_clamped(1, rows - 2)
  row * columns + column
}

pub fn Grid.new(grains: [Grain]) -> Grid {
  var starts = List.filled(columns * rows + 1, 0)
  for grain in grains { starts[cell_of(grain.position)] += 1 }
  for cell in 1..starts.size { starts[cell] += starts[cell - 1] }

  var entries = List.filled(grains.size, Entry { index: 0, position: Vector {} })
  for index, grain in grains {
    cell = cell_of(grain.position)
    starts[cell] -= 1
    entries[starts[cell]] = Entry { index, position: grain.position }
  }

  Grid { starts, entries }
}

// Calls `visit` with the index of each grain that's within reach of the point.
pub fn Grid.each_near(self, point: Vector, visit: fn(Int)) {
  cell = cell_of(point)
  for middle in [cell - columns, cell, cell + columns] {
    for entry in @entries[@starts[middle - 1]..@starts[middle + 2]] {
      if entry.position.is_within(reach, point) { visit(entry.index) }
    }
  }
}
