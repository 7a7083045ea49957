// The room's shape in meters, and where each part of it is in the picture.
import ./plane { Point, direction_at, point }

pub const half_width = 1.6
pub const ceiling = 2.7

// Light that gets this far from the window has left the picture.
pub const depth = 4.2

// This much of the picture always shows. A screen of another shape sees more of the room.
pub const picture_size = point(1000.0, 800.0)

const eye_distance = 4.8
const eye_height = 1.5
const focal_length = 780.0
const vanishing_point = point(500.0, 250.0)

// A point of the room, in meters. `plan` is seen from above, with its origin at the middle of the
// window.
pub data Location { plan: Point, height: F64 }

pub fn location(x: F64, y: F64, height: F64) -> Location { Location { plan: point(x, y), height } }

pub const nose = location(-0.8, 2.08, 0.0)

// How large a meter looks if it's here.
pub fn Location.scale(self) -> F64 { focal_length / (eye_distance - @plan.y) }

pub fn Location.in_picture(self) -> Point {
  vanishing_point + point(@plan.x, eye_height - @height) * @scale()
}

pub fn seen(x: F64, y: F64, height: F64) -> Point { location(x, y, height).in_picture() }

// The corners, in the picture, of a rectangle that stands between two points of the plan.
pub fn upright(from: Point, to: Point, low: F64, high: F64) -> [Point; 4] {
  [
    seen(from.x, from.y, low),
    seen(to.x, to.y, low),
    seen(to.x, to.y, high),
    seen(from.x, from.y, high),
  ]
}

// Where a ray from here first meets a wall, the floor or the ceiling. It drops by `fall` for each
// meter that it goes along its bearing.
pub fn Location.landing(self, bearing: F64, fall: F64) -> Location {
  direction = direction_at(bearing)
  to_side = run_between(@plan.x, direction.x, -half_width, half_width)
  to_end = run_between(@plan.y, direction.y, 0.0, depth)
  run = min(min(to_side, to_end), run_between(@height, -fall, 0.0, ceiling))
  Location { plan: @plan + direction * run, height: @height - fall * run }
}

// How long something can change at this rate before it reaches one of its bounds.
fn run_between(from: F64, rate: F64, low: F64, high: F64) -> F64 {
  (if rate > 0.0 { high - from } else { from - low }) / rate.abs()
}
