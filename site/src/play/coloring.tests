// Where a drop of coloring lands, and what it colors.
import ../physics/dish { Side }
import ../physics/dye { Dye }
import ../physics/paste { arranged }
import ../physics/vector { Vector }
import ./census { Census }
import ./helpers { Player }
import ./tray { Tray }

test "each drop of coloring is the next color" {
  var player = Player()
  for x in [20.0, 34.0, 48.0, 62.0] { player.tray.obey(:press(:dropper, Vector(x, 60.0))) }
  expect Dye.all.all(dye => player.tray.paste.dyes.has(dye))
}

// A large dish that has had over 100 grains flung onto the table at one side, and has settled.
fn with_spill(side: Side) -> Player {
  var player = Player(:large)
  (grab_x, throw_x) = if side == :left { (55.0, 20.0) } else { (92.0, 127.0) }
  while Census.of(player.tray.paste).spilled <= 100 {
    player.tray.obey(:press(:palm, Vector(grab_x, 20.0)))
    player.wait(0.8)
    player.drag(throw_x, 12.0, 0.15)
    player.tray.obey(:release)
    player.wait(1.5)
  }

  player.wait(3.0)
  player
}

// Adds a drop, and returns where the grains are that it colored.
fn Tray.colored_by_drop(edit self, x: F64, y: F64) -> List<Vector> {
  before = copy @paste.dyes
  @obey(:press(:dropper, Vector(x, y)))
  changed = List.filled_by(before.size, i => i).filter(i => @paste.dyes[i] != before[i])
  changed.map(i => @paste.grains[i].position)
}

test "a drop on a spill or above it colors only the spill, and one in the dish only the pool" {
  set_time_limit(120s)
  var tray = with_spill(:left).tray
  on = tray.colored_by_drop(5.0, 72.0)
  expect on.any(it => it.is_within(1.0, Vector(5.0, 72.0))) and on.all(it => it.x < 10.0)
  above = tray.colored_by_drop(5.0, 10.0)
  expect above.size > 20 and above.all(it => it.x < 10.0)
  inside = tray.colored_by_drop(12.0, 66.0)
  expect inside.size > 20 and inside.all(it => it.x > 11.0)
}

test "a drop on the bare table colors nothing, and one above the pool still colors that" {
  var tray = Player(:large).tray
  expect tray.colored_by_drop(5.0, 72.0).is_empty()
  colored = tray.colored_by_drop(70.0, 30.0)
  expect colored.size > 50 and colored.all(it => it.is_within(8.0, Vector(70.0, 54.0)))
}

fn is_in_path(place: Vector, x: F64, y: F64) -> Bool {
  (place.x - x).abs() < 1.0 and place.y > y - 1.0
}

// The large dish's walls run from x = 9.4 to 11 and from 136 to 137.6, and the table is at y = 76.
test "wherever a drop is let go, it colors the paste that it falls on, and none across the glass" {
  set_time_limit(120s)
  side = each(Side.left, Side.right)
  spilled = with_spill(side).tray
  for x in [0.0, 2.5, 5.0, 7.5, 9.0, 11.5, 14.0, 70.0, 133.0, 135.5, 138.0, 140.0, 144.5, 147.0] {
    for y in [0.0, 37.0, 55.0, 68.0, 80.0] {
      var tray = copy spilled
      colored = tray.colored_by_drop(x, y)
      expect colored.all(
        it => (11.0 < it.x < 136.0) == (11.0 < x < 136.0) and (it.x - x).abs() < 7.0
      )

      // The other side of the table may have caught a speck or two.
      is_over_paste = tray.paste.grains.any(it => is_in_path(it.position, x, y))
      expect if is_over_paste {
        colored.any(it => is_in_path(it, x, y))
      } else {
        colored.is_empty()
      }
    }
  }
}

test "a drop falls past a speck to the spill below, and beside a puddle it colors nothing" {
  places = [Vector(2.0, 30.0), Vector(2.0, 75.5), Vector(3.0, 75.5)]
  var tray = Tray(arranged(:small, places.map(place => (place, 0))))
  expect tray.colored_by_drop(6.0, 75.0).is_empty()
  expect tray.colored_by_drop(2.0, 10.0) == places[1..]
  expect tray.colored_by_drop(2.0, 30.0) == places[..1]
}
