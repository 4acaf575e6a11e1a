// Smears the grains over a grid of samples, so that they can be drawn as one smooth substance.
import ../physics/dish { scene_height }
import ../physics/dye { Dye }
import ../physics/hardness
import ../physics/paste { Paste }
import ../physics/vector { Vector }
import ../physics/wetness

pub const samples_per_unit = 2.0

// How far a grain is smeared, in samples.
const smear_radius = 3.2

// The paste ends where its density falls to this.
pub const edge_density = 0.72

pub data Color { r: F64 = 0.0, g: F64 = 0.0, b: F64 = 0.0 }
pub Color is vector

pub fn Color.of(dye: Dye) -> Color { Color { r: dye.red, g: dye.green, b: dye.blue } }

// All but `density` are sums that are weighted by it.
pub data Sample {
  density: F64 = 0.0,
  hardness: F64 = 0.0,
  dampness: F64 = 0.0,
  grit: F64 = 0.0,
  color: Color = Color {},
}

pub Sample is vector

pub type Field {
  pub readonly width: Int,
  pub readonly height: Int,
  pub readonly samples: List<Sample>,
}

pub fn Field.new(paste: Paste) -> Field {
  var field = Field.empty(Vector(paste.dish.scene_width(), scene_height))
  for i, grain in paste.grains {
    sample = Sample {
      density: 1.0,
      hardness: hardness.fraction(paste.hardnesses[i]),
      dampness: wetness.dampness(paste.wetnesses[i]),
      grit: grit(i),
      color: Color.of(paste.dyes[i]),
    }

    field.smear(grain.position, sample)
  }

  field
}

pub fn Field.empty(size: Vector) -> Field {
  width = (size.x * samples_per_unit).to_int_clamped(0, 1000)
  height = (size.y * samples_per_unit).to_int_clamped(0, 1000)
  Field { width, height, samples: List.filled(width * height, Sample {}) }
}

// A fixed number from -1 to 1 for each grain, which gives the paste a texture that moves with it.
fn grit(index: Int) -> F64 { F64(index * index * 7919 % 201) / 100.0 - 1.0 }

pub fn Field.smear(edit self, position: Vector, sample: Sample) {
  center = position * samples_per_unit - 0.5
  (first, last) = (center - smear_radius + 1.0, center + smear_radius + 1.0)
  (left, right) = (first.x.to_int_clamped(0, @width), last.x.to_int_clamped(0, @width))
  for y in first.y.to_int_clamped(0, @height)..last.y.to_int_clamped(0, @height) {
    for x in left..right {
      offset = (Vector(F64(x), F64(y)) - center) * (1.0 / smear_radius)
      nearness = 1.0 - offset.dot(offset)
      if nearness > 0.0 { @samples[y * @width + x] += sample * (nearness * nearness) }
    }
  }
}

// There's no paste beyond the field's edges.
pub fn Field.density(self, x: Int, y: Int) -> F64 {
  if 0 <= x < @width and 0 <= y < @height { @samples[y * @width + x].density } else { 0.0 }
}

// Where a sample is in the scene.
pub fn place_of(x: Int, y: Int) -> Vector { (Vector(F64(x), F64(y)) + 0.5) / samples_per_unit }
