// What happens to a ray where it meets a face of the glass.
//
// Light is counted in whole units, so that rounding can never add any. An angle is given by its
// sine, measured from the line that's square to the face.
import ./spectrum { Color, Material }

pub type Sine = F64 where -1.0 <= it <= 1.0

// `bent` is the angle of the part that passes through the face, or none if no ray does.
pub data Split { reflected: Size, passed: Size, bent: F64? }

// Splits a ray that meets the glass from the air.
pub fn enter(light: Size, sine: Sine, color: Color, material: Material) -> Split {
  claim result.reflected + result.passed == light
  claim result.bent == sine / material.index(color)

  index = material.index(color)
  bent = sine / index
  reflected = portion(light, reflectance(sine, bent, index))
  Split { reflected, passed: light - reflected, bent }
}

// Splits a ray that meets a face from inside. Past its color's critical angle, all of it reflects.
pub fn leave(light: Size, sine: Sine, color: Color, material: Material) -> Split {
  claim result.reflected + result.passed == light
  claim if (sine * material.index(color)).abs() < 1.0 {
    result.bent == sine * material.index(color)
  } else {
    result.bent is none and result.reflected == light
  }

  // Whatever the glass and the color, a ray within 21° of square gets out, and one past 47° can't.
  claim if sine.abs() <= 0.36 { result.bent is not none }
  claim if sine.abs() >= 0.73 { result.passed == 0 }

  index = material.index(color)
  bent = sine * index
  if bent.abs() >= 1.0 { return Split { reflected: light, passed: 0, bent: none } }
  reflected = portion(light, reflectance(bent, sine, index))
  Split { reflected, passed: light - reflected, bent }
}

// At any angle that traps one color, every bluer color is trapped too.
pub proof fn bluer_is_trapped_too(
  light: Size,
  sine: Sine,
  redder: Color,
  bluer: Color,
  material: Material,
) {
  require Int(redder) < Int(bluer)
  require leave(light, sine, redder, material).bent is none
  claim leave(light, sine, bluer, material).bent is none

  prove redder.shortness + 0.14 <= bluer.shortness
  prove 0.0 <= redder.shortness <= 1.0 and 0.0 <= bluer.shortness <= 1.0
  prove 0.13 <= material.spread <= 0.3 and 1.4 <= material.red_index <= 2.4

  bends_further(sine, material.index(redder), material.index(bluer))
}

proof fn bends_further(sine: Sine, low: F64, high: F64) {
  require 1.4 <= low <= 2.7, 1.4 <= high <= 2.7, low + 0.01 <= high
  require (sine * low).abs() >= 1.0
  claim (sine * high).abs() >= 1.0
}

// A fraction of some light, which is never more than all of it.
pub fn portion(light: Size, fraction: F64) -> Size {
  claim result <= light

  (F64(light) * fraction).round().to_int_clamped(0, light)
}

// The cosine that goes with a sine.
pub fn cosine(sine: F64) -> F64 { (1.0 - sine * sine).sqrt() }

// The fraction of unpolarized light that a face reflects, by Fresnel's equations. It's the same in
// both directions.
fn reflectance(sine_in_air: F64, sine_in_glass: F64, index: F64) -> F64 {
  (air, glass) = (cosine(sine_in_air), cosine(sine_in_glass))
  across = (air - index * glass) / (air + index * glass)
  along = (glass - index * air) / (glass + index * air)
  (across * across + along * along) / 2.0
}
