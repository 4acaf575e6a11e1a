// Draws a whole frame, from back to front.
import browser
import ../engine { Frame, HandSight, Surface }
import ../physics/dish { Dish, scene_height, table_y }
import ../physics/vector { Vector }
import ../play/hand { Pose }
import ../play/marble
import ../play/mixer { Mixer }
import ../play/tray { Tool }
import ./glove
import ./kitchen
import ./marks
import ./mixers
import ./props
import ./pen { Pen, add_line, draw_at, fill_disc, stroke_with }

// A finer canvas than this costs more time than it's worth.
const most_pixels_across = 2000

// The canvas on the page, and a small one from which the paste's pixels are stretched over it.
pub type Easel { pen: Pen, swatch: OffscreenCanvasRenderingContext2D, dish: Dish }

pub fn Easel.of(canvas: HTMLCanvasElement, dish: Dish) -> Easel? {
  pen = try canvas.get_context("2d")
  swatch = try OffscreenCanvas(1, 1).get_context("2d")
  Easel { pen, swatch, dish }
}

pub fn Easel.draw(self, frame: Frame, tool: Tool, pointer: Vector) {
  @fit()
  kitchen.draw_backdrop(@pen, @dish)
  match frame.look {
    :smooth(surface) => @draw_smooth(surface, frame)
    :grainy(close_up) => {
      draw_bodies(@pen, frame)
      marks.draw_close_up(@pen, close_up)
    }
  }

  kitchen.draw_glass(@pen, @dish)
  if frame.mixer is some(mixer) { return draw_mixing(@pen, mixer) }
  match frame.hand {
    some(hand) => if hand.is_held_back { draw_tether(@pen, hand.pointer, hand.position) }
    none => @draw_waiting_tool(tool, pointer, frame)
  }
}

// Matches the canvas to the screen's pixels, and scales the pen to the scene's units.
fn Easel.fit(self) {
  canvas = @pen.canvas
  screen_pixels = F64(canvas.client_width) * window.device_pixel_ratio
  width = screen_pixels.to_int_clamped(1, most_pixels_across)
  scale = F64(width) / @dish.scene_width()
  height = (scene_height * scale).to_int_clamped(1, 2 * most_pixels_across)
  if canvas.width != width or canvas.height != height {
    canvas.width = width
    canvas.height = height
  }

  @pen.set_transform(scale, 0, 0, scale, 0, 0)
  @pen.line_cap = :round
  @pen.line_join = :round
}

fn Easel.draw_smooth(self, surface: Surface, frame: Frame) {
  @load_swatch(surface)
  @draw_paste(surface, 1.0)
  if frame.hand is none and frame.marbles.is_empty() { return }
  draw_bodies(@pen, frame)

  // A second, thinner coat veils whatever is under the surface. A palm is wholly behind the paste.
  @draw_paste(surface, if frame.hand?.pose == :palm { 1.0 } else { 0.55 })
}

fn Easel.load_swatch(self, surface: Surface) {
  if @swatch.canvas.width != surface.width {
    @swatch.canvas.width = surface.width
    @swatch.canvas.height = surface.height
  }

  @swatch.put_image_data(ImageData(Uint8ClampedArray(surface.pixels), surface.width), 0, 0)
}

fn Easel.draw_paste(self, surface: Surface, opacity: F64) {
  pen = @pen
  pen.save()
  pen.global_alpha = opacity
  pen.begin_path()
  for points in surface.outline { add_line(pen, points) }
  pen.clip()
  pen.draw_image(@swatch.canvas, 0, 0, @dish.scene_width(), scene_height)
  marks.draw_bubbles(pen, surface.bubbles)
  marks.draw_cracks(pen, surface.splits)
  pen.restore()
}

// A tool that isn't in use hovers in front of the glass.
fn Easel.draw_waiting_tool(self, tool: Tool, pointer: Vector, frame: Frame) {
  pen = @pen
  place = if tool == :marble { marble.drop_place(pointer, @dish) } else { pointer }
  if place != pointer { draw_tether(pen, pointer, place) }
  draw_at(pen, place, 0.0, () => match tool {
    :finger => draw_hand(pen, :finger)
    :fist => draw_hand(pen, :fist)
    :ladle => draw_hand(pen, :ladle)
    :palm => draw_hand(pen, :palm)
    :marble => props.draw_marble(pen, frame.next_marble_hue, 0.0)
    :dropper => props.draw_dropper(pen, frame.next_dye)
    :jug => mixers.draw_jug(pen)
    :sponge => mixers.draw_sponge(pen)
  })
}

// The jug pours from the pointer, and the sponge goes down to the paste.
fn draw_mixing(pen: Pen, mixer: Mixer) {
  (pointer, place, ticks) = (mixer.pointer, mixer.place, mixer.ticks_held)
  match mixer.kind {
    :jug => draw_at(pen, pointer, 0.0, () => mixers.draw_pouring(pen, place.y - pointer.y, ticks))
    :sponge => {
      draw_at(pen, place, 0.0, () => mixers.draw_soaking(pen, ticks))
      if not pointer.is_within(5.0, place) { draw_tether(pen, pointer, place) }
    }
  }
}

fn draw_bodies(pen: Pen, frame: Frame) {
  for it in frame.marbles {
    draw_at(pen, it.position, 0.0, () => props.draw_marble(pen, it.hue, it.angle))
  }

  if frame.hand is some(hand) {
    draw_at(pen, hand.position, -hand.tilt, () => draw_hand(pen, hand.pose))
  }
}

fn draw_hand(pen: Pen, pose: Pose) {
  match pose {
    :finger => glove.draw_pointing(pen)
    :fist => glove.draw_fist(pen)
    :ladle => props.draw_ladle(pen)
    :palm => glove.draw_open(pen)
  }
}

// Shows where the pointer is, when its tool is somewhere else.
fn draw_tether(pen: Pen, pointer: Vector, tool_place: Vector) {
  pen.begin_path()
  add_line(pen, [pointer, tool_place])
  pen.set_line_dash([0.01, 1.3])
  stroke_with(pen, "rgb(255 255 255 / 0.6)", 0.45)
  pen.set_line_dash(List<F64>())
  pen.fill_style = "white"
  fill_disc(pen, pointer, 0.9)
  stroke_with(pen, "#223052", 0.2)
}
