import ../physics/dye { Dye }

fn level(dye: Dye, dampness: F64, hardness: F64 = 0.0, slope: F64 = 0.0) -> Color {
  lit(Sample { color: Color.of(dye), dampness, hardness }, slope / 3.0, slope)
}

fn lightness(color: Color) -> F64 { 0.21 * color.r + 0.72 * color.g + 0.07 * color.b }
fn weakest(color: Color) -> F64 { min(color.r, min(color.g, color.b)) }
fn vividness(color: Color) -> F64 { max(color.r, max(color.g, color.b)) - weakest(color) }

// How much lighter it is where it faces the light.
fn gloss(dye: Dye, dampness: F64) -> F64 {
  lightness(level(dye, dampness, slope: 0.68)) - lightness(level(dye, dampness))
}

test "in any color, wetter paste is darker and glossier, and drier paste is duller" {
  (dye, step) = (each(Dye.all), each(0.0, 0.5))
  expect lightness(level(dye, step + 0.5)) < 0.85 * lightness(level(dye, step))
  expect vividness(level(dye, -step - 0.5)) < 0.85 * vividness(level(dye, -step))
  expect gloss(dye, step + 0.5) > gloss(dye, step) and gloss(dye, -step - 0.5) < gloss(dye, -step)
}

test "the driest paste is less pale than any that's only just solid" {
  dye = each(Dye.all)
  expect weakest(level(dye, -1.0)) < weakest(level(each(Dye.all), 0.0, hardness: 0.6)) - 0.05
}
