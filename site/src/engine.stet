// The heavy work, which runs as Wasm. The paste stays in here, and the page gets a Frame to draw.
import ./physics/body { Body }
import ./physics/dish { Dish }
import ./physics/paste { Paste }
import ./physics/vector { Vector }
import ./picture/field { Field }
import ./picture/lighting
import ./picture/outline

pub unique type Engine { paste: Paste }

// The paste as a small picture of the whole scene, and the shape to cut out of it.
pub data Surface { pixels: List<u8>, width: Int, height: Int, outline: List<List<Vector>> }

pub data Frame { surface: Surface }

export fn start(dish: Dish) -> Engine { Engine { paste: Paste(dish) } }

export fn advance(edit engine: Engine, ticks: Int) {
  var bodies = List<Body>()
  for _ in 0..ticks { engine.paste.tick(edit bodies) }
}

export fn frame(engine: Engine) -> Frame { Frame { surface: surface_of(engine.paste) } }

fn surface_of(paste: Paste) -> Surface {
  field = Field(paste)
  Surface {
    pixels: lighting.shade(field),
    width: field.width,
    height: field.height,
    outline: outline.trace_loops(field),
  }
}
