// Points and directions on a flat surface.
import math { pi, tau }
import vectors { Vec2, vec2 }

pub type Point = Vec2<F64>

pub fn point(x: F64, y: F64) -> Point { vec2(x, y) }

// Seen from above, x runs to the right and y runs from the window into the room. A bearing of 0
// points straight into the room, and a positive one to the right of that.
pub fn direction_at(bearing: F64) -> Point { point(bearing.sin(), bearing.cos()) }

pub fn bearing_of(direction: Point) -> F64 { direction.x.atan2(direction.y) }

// Turns a point about the origin, so that its bearing grows by `angle`.
pub fn turned(at: Point, angle: F64) -> Point { at.rotate(point(angle.cos(), -angle.sin())) }

// The same turn as `angle`, taken the short way round.
pub fn short_way(angle: F64) -> F64 { angle - tau * (angle / tau).round() }

expect short_way(5.5 * pi).is_near(-0.5 * pi, 1e-9)
expect (turned(direction_at(0.5), 0.25) - direction_at(0.75)).length() < 1e-12
expect bearing_of(point(1.0, 1.0)).to_degrees().is_near(45.0, 1e-9)
