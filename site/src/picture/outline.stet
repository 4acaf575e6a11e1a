// Traces the edge of the paste, which keeps it sharp at any size although its shading is coarse.
import ../physics/vector { Vector }
import ./field { Field, edge_density, place_of }

// A place where the edge passes between a sample in the paste and its neighbor at (dx, dy).
data Crossing { x: Int, y: Int, dx: Int, dy: Int }

// Returns a closed loop for each blob, and for each hole in one, which runs the other way round.
pub fn trace_loops(field: Field) -> List<List<Vector>> {
  var loops = List<List<Vector>>(), is_traced = List.filled(field.samples.size, false)
  for y in 0..field.height {
    for x in 0..field.width {
      if is_paste(field, x, y)
          and not is_paste(field, x - 1, y)
          and not is_traced[y * field.width + x] {
        loops.push(smoothed(follow(field, Crossing { x, y, dx: -1, dy: 0 }, edit is_traced)))
      }
    }
  }

  loops
}

// Irons out the bumps that single grains make. That would shrink a droplet, so those are left
// alone.
fn smoothed(points: [Vector]) -> List<Vector> {
  if points.size < 24 { return points }
  List.filled_by(points.size, i => {
    var sum = Vector {}
    for k, weight in [1.0, 2.0, 3.0, 3.0, 2.0, 1.0] {
      sum += points[(i + k) % points.size] * weight
    }

    sum / 12.0
  })
}

fn is_paste(field: Field, x: Int, y: Int) -> Bool { field.density(x, y) > edge_density }

fn follow(field: Field, start: Crossing, edit is_traced: [Bool]) -> List<Vector> {
  var points = List<Vector>(), crossing = start
  loop {
    if crossing.dx == -1 { is_traced[crossing.y * field.width + crossing.x] = true }
    points.push(crossing.place(field))
    crossing = crossing.next(field)
    if crossing == start { return points }
  }
}

fn Crossing.place(self, field: Field) -> Vector {
  (inside, outside) = (field.density(@x, @y), field.density(@x + @dx, @y + @dy))
  (from, to) = (place_of(@x, @y), place_of(@x + @dx, @y + @dy))
  from + (to - from) * ((inside - edge_density) / (inside - outside))
}

// The edge turns round this sample, goes straight on, or turns away from it.
fn Crossing.next(self, field: Field) -> Crossing {
  (x, y) = (@x - @dy, @y + @dx)
  if not is_paste(field, x, y) { return Crossing { ..self, dx: -@dy, dy: @dx } }
  if not is_paste(field, x + @dx, y + @dy) { return Crossing { ..self, x, y } }
  Crossing { x: x + @dx, y: y + @dy, dx: @dy, dy: -@dx }
}
