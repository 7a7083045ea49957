// The strips of the picture that the dog's words float along. They're measured from her nose.
import ./plane { Point, point }

// A word reaches no further from its middle than this.
pub const word_half_width = 46
const word_half_height = 16

pub table Lane | from_x: Int | from_y: Int | to_x: Int | to_y: Int {
  above        | 0           | -42         | -20       | -110
  ahead        | -116        | -24         | -140      | -70
  behind       | 40          | -144        | 55        | -185
  high_ahead   | -116        | -104        | -130      | -155
}

// No word in one lane can touch a word in another, wherever along them they are.
claim every a: Lane {
  every b: Lane {
    a == b or is_left_of(a, b) or is_left_of(b, a) or is_above(a, b) or is_above(b, a)
  }
}

spec fn is_left_of(a: Lane, b: Lane) -> Bool {
  max(a.from_x, a.to_x) + word_half_width < min(b.from_x, b.to_x) - word_half_width
}

spec fn is_above(a: Lane, b: Lane) -> Bool {
  max(a.from_y, a.to_y) + word_half_height < min(b.from_y, b.to_y) - word_half_height
}

// Where a word's middle is, as its progress runs from 0 to 1.
pub fn Lane.point_at(self, progress: F64) -> Point {
  point(F64(@from_x), F64(@from_y)).mix(point(F64(@to_x), F64(@to_y)), progress.sqrt())
}
