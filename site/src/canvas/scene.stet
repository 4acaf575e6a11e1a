// Draws a whole frame, from back to front.
import browser
import ../engine { Frame, Surface }
import ../physics/dish { Dish, scene_height, table_y }
import ./kitchen
import ./pen { Pen, add_line, downward_fade }

// A finer canvas than this costs more time than it's worth.
const most_pixels_across = 2000

// The canvas on the page, and a small one from which the paste's pixels are stretched over it.
pub type Easel { pen: Pen, swatch: OffscreenCanvasRenderingContext2D }

pub fn Easel.of(canvas: HTMLCanvasElement) -> Easel? {
  Easel { pen: try canvas.get_context("2d"), swatch: try OffscreenCanvas(1, 1).get_context("2d") }
}

pub fn Easel.draw(self, frame: Frame, dish: Dish) {
  @fit(dish)
  kitchen.draw_backdrop(@pen, dish)
  @draw_surface(frame.surface, dish)
  kitchen.draw_glass(@pen, dish)
}

// Matches the canvas to the screen's pixels, and scales the pen to the scene's units.
fn Easel.fit(self, dish: Dish) {
  canvas = @pen.canvas
  width =
    (F64(canvas.client_width) * window.device_pixel_ratio).to_int_clamped(1, most_pixels_across)
  scale = F64(width) / dish.scene_width()
  height = (scene_height * scale).to_int_clamped(1, 2 * most_pixels_across)
  if canvas.width != width or canvas.height != height {
    canvas.width = width
    canvas.height = height
  }

  @pen.set_transform(scale, 0, 0, scale, 0, 0)
  @pen.line_cap = :round
  @pen.line_join = :round
}

fn Easel.draw_surface(self, surface: Surface, dish: Dish) {
  if @swatch.canvas.width != surface.width {
    @swatch.canvas.width = surface.width
    @swatch.canvas.height = surface.height
  }

  @swatch.put_image_data(ImageData(Uint8ClampedArray(surface.pixels), surface.width), 0, 0)
  pen = @pen
  pen.save()
  pen.begin_path()
  for points in surface.outline { add_line(pen, points) }
  pen.clip()
  pen.draw_image(@swatch.canvas, 0, 0, dish.scene_width(), scene_height)

  // Less light reaches the bottom of the dish.
  pen.fill_style = downward_fade(pen, 52.0, table_y, ["rgb(8 50 70 / 0)", "rgb(8 50 70 / 0.28)"])
  pen.fill_rect(0, 52, dish.scene_width(), scene_height)
  pen.restore()
}
