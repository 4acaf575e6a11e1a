// Draws the jug and the sponge, each around the origin, which is where it works.
import browser
import math { tau }
import ../physics/vector { Vector }
import ./pen { Pen, add_line, draw_at, fill_disc, stroke_with }

const water = "#5ec2ff"
const spout = Vector { x: 0.0, y: -7.0 }

// A drop under the spout marks the pointer.
pub fn draw_jug(pen: Pen) {
  draw_at(pen, spout, -0.15, () => draw_vessel(pen))
  pen.fill_style = water
  fill_disc(pen, Vector {}, 1.0)
}

// The stream lands `fall` below the origin.
pub fn draw_pouring(pen: Pen, fall: F64, ticks: Int) {
  landing = Vector(0.0, max(0.0, fall))
  pen.begin_path()
  add_line(pen, [spout, landing])
  stroke_with(pen, water, 1.5)
  pen.set_line_dash([1.5, 4.0])
  pen.line_dash_offset = -0.4 * F64(ticks)
  stroke_with(pen, "#d9f1ff", 0.4)
  pen.set_line_dash(List<F64>())
  pen.line_dash_offset = 0

  for drop in 0..6 {
    age = age_of(drop, ticks)
    splash = Vector((F64(drop) - 2.5) * 2.0 * age, -12.0 * age * (1.0 - age))
    fill_drop(pen, landing + splash, 0.6 - 0.3 * age)
  }

  draw_at(pen, spout, -0.9, () => draw_vessel(pen))
}

// An enamel jug, with the tip of its spout at the origin.
fn draw_vessel(pen: Pen) {
  pen.begin_path()
  pen.move_to(11.5, 1.5)
  pen.bezier_curve_to(18, 0.5, 18, 9, 12.5, 9.5)
  stroke_with(pen, "#3f7fc9", 1.5)

  pen.begin_path()
  pen.move_to(0, 0)
  pen.line_to(12, -0.6)
  pen.bezier_curve_to(11, 4, 14.5, 9, 12.5, 13)
  pen.line_to(3, 13)
  pen.bezier_curve_to(0.5, 8, 4.5, 4, 0, 0)
  pen.fill_style = "#cfe3fb"
  pen.fill()
  stroke_with(pen, "#3f7fc9", 0.6)
}

pub fn draw_sponge(pen: Pen) { draw_foam(pen, "#f2a65a") }

// It darkens, and drops run into it from all round.
pub fn draw_soaking(pen: Pen, ticks: Int) {
  for drop in 0..10 {
    age = age_of(drop, ticks)
    heading = Vector.at_angle(tau * (0.06 * F64(drop) - 0.02))
    fill_drop(pen, heading * (11.0 - 7.0 * age), 0.25 + 0.5 * age)
  }

  draw_foam(pen, "#d9803a")
}

fn draw_foam(pen: Pen, color: Str) {
  pen.begin_path()
  pen.round_rect(-6.5, -4, 13, 8, 1.8)
  pen.fill_style = color
  pen.fill()
  stroke_with(pen, "#8a4a18", 0.3)

  pen.fill_style = "rgb(138 74 24 / 0.55)"
  for pore in 1..=13 {
    place = Vector(5.0 * (F64(pore) * 2.4).sin(), F64(pore - 7) * 0.45)
    fill_disc(pen, place, 0.35 + 0.15 * F64(pore % 3))
  }
}

// How far a drop is along its path, from 0 to 1. The drops set off in a scattered order.
fn age_of(drop: Int, ticks: Int) -> F64 { F64((ticks + drop * 19) % 50) / 50.0 }

fn fill_drop(pen: Pen, center: Vector, radius: F64) {
  pen.fill_style = water
  fill_disc(pen, center, radius)
}
