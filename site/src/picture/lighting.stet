// Colors the paste. Liquid is glossy, and jammed paste goes pale and matte, as the real thing does
// when its grains suck the water in from its surface.
import ./field { Color, Field, Sample, edge_density }

const chalk = Color { r: 1.08, g: 1.05, b: 0.96 }

// Dry paste fades toward this, which is far too dark to pass for chalk.
const putty = Color { r: 0.68, g: 0.68, b: 0.64 }

// The paste's edge is rounded off over about twice this many samples.
const bevel = 2

// The sheen is smoothed more from side to side, so that it doesn't break up over each small lump.
const sheen_strides = [1, 2]

// Returns red, green, blue and alpha for each sample.
pub fn shade(field: Field) -> List<u8> {
  heights = relief(field)
  var pixels = List.filled(field.samples.size * 4, u8(0))
  for i, sample in field.samples {
    if sample.density <= 0.0 { continue }
    slope_x = heights[min(i + 1, heights.size - 1)] - heights[max(i - 1, 0)]
    slope_y = heights[min(i + field.width, heights.size - 1)] - heights[max(i - field.width, 0)]

    // Less light reaches the bottom of the dish.
    daylight = min(1.0, 1.38 - 0.6 * F64(i) / F64(heights.size))
    color = lit(sample * (1.0 / sample.density), slope_x * 4.0, slope_y * 4.0) * daylight
    pixels[i * 4] = to_byte(color.r)
    pixels[i * 4 + 1] = to_byte(color.g)
    pixels[i * 4 + 2] = to_byte(color.b)
    pixels[i * 4 + 3] = 255
  }

  pixels
}

// Water darkens a color, and the lack of it dulls one.
pub fn dampened(color: Color, dampness: F64) -> Color {
  if dampness > 0.0 {
    color * (1.0 - 0.36 * dampness)
  } else {
    color + (color - putty) * (0.5 * dampness)
  }
}

// The light is above, to the left and in front.
fn lit(sample: Sample, slope_x: F64, slope_y: F64) -> Color {
  facing = 1.0 / (1.0 + slope_x * slope_x + slope_y * slope_y).sqrt()
  diffuse = (0.3 * slope_x + 0.6 * slope_y + 0.74) * facing
  glint = max(0.0, (0.2 * slope_x + 0.55 * slope_y + 0.81) * facing - 0.93) / 0.07
  liquid = dampened(sample.color, sample.dampness)
  body = liquid + (chalk - liquid) * (0.86 * sample.hardness)
  texture = sample.grit * (0.012 + 0.035 * sample.hardness + 0.02 * max(0.0, -sample.dampness))
  gloss = 0.6 * (1.0 + 0.9 * sample.dampness) * (1.0 - sample.hardness)
  body * (0.62 + 0.48 * diffuse + texture) + glint * glint * gloss
}

fn to_byte(level: F64) -> u8 { u8((level * 255.0).to_int_clamped(0, 255)) }

// How far the paste bulges toward the viewer at each sample, from 0 to 1.
fn relief(field: Field) -> List<F64> {
  var heights = field.samples.map(sample => min(1.0, sample.density / (2.0 * edge_density)))
  for stride in sheen_strides { heights = blurred(blurred(heights, stride), field.width) }
  heights
}

// Averages each value with those up to `bevel` strides to either side of it.
fn blurred(values: [F64], stride: Int) -> List<F64> {
  var means: List<F64> = copy values
  for i in bevel * stride..values.size - bevel * stride {
    var sum = 0.0
    for k in -bevel..=bevel { sum += values[i + k * stride] }
    means[i] = sum * (1.0 / F64(2 * bevel + 1))
  }

  means
}
