// The colors of sunlight, and how strongly each kind of glass bends them.
import json { Json }

// `shortness` runs from 0 for the longest waves to 1 for the shortest. The `rgb` columns are chosen
// so that all seven add up to nearly white.
pub table Color | shortness: F64 | rgb: Str {
  red           | 0.0            | "255 10 20"
  orange        | 0.15           | "255 105 0"
  yellow        | 0.3            | "215 215 0"
  green         | 0.47           | "0 235 40"
  cyan          | 0.64           | "0 190 230"
  blue          | 0.82           | "10 70 255"
  violet        | 1.0            | "135 10 255"
}

// The indexes for red are close to the real ones. The spread from red to violet is far more than
// the real one, so that a rainbow opens out within a small room.
pub table Material | label: Str | red_index: F64 | spread: F64 {
  crown            | "Glass"    | 1.48           | 0.13
  crystal          | "Crystal"  | 1.56           | 0.19
  diamond          | "Diamond"  | 2.38           | 0.3
}

pub Material is Json

// The refractive index of this material for one color.
pub fn Material.index(self, color: Color) -> F64 {
  claim 1.4 <= result <= 2.7

  @red_index + @spread * color.shortness
}

// Shorter waves always bend more, which is what puts a rainbow's colors in order.
claim every material: Material {
  every a: Color {
    every b: Color {
      if Int(a) < Int(b) { material.index(a) < material.index(b) }
    }
  }
}
