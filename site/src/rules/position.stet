// The places in the window where a glass may hang, in whole centimeters. In this code, as on the
// page, a "place" is always one of these.
import json { Json }
import ./plane { Point, point }
import ./room { Location }

const half_width = 75
const lowest = 100
const highest = 200

// Hanging glasses are at least this far apart.
const least_gap = 50

// This is how far into the room they all hang, in meters.
const from_window = 0.7

pub type Across = Int where -half_width <= it <= half_width
pub type High = Int where lowest <= it <= highest

pub data Position { across: Across, high: High }
pub Position is Json

const row_size = 2 * half_width + 1
pub const position_count = row_size * (highest - lowest + 1)

// Each place has its own number, below `position_count`.
pub fn Position.index(self) -> Int { (Int(@high) - lowest) * row_size + @across + half_width }

// The place that's nearest to a point, which is in centimeters and may be outside the window.
pub fn Position.near(target: Point) -> Position {
  Position {
    across: target.x.round().to_int_clamped(-half_width, half_width),
    high: target.y.round().to_int_clamped(lowest, highest),
  }
}

// This is none outside the window.
pub fn Position.moved(self, right: Int, up: Int) -> Position? {
  Position { across: try Across.of(@across + right), high: try High.of(@high + up) }
}

pub fn Position.step_toward(self, goal: Position) -> Position {
  Position {
    across: @across + (Int(goal.across) - @across).sign(),
    high: @high + (Int(goal.high) - @high).sign(),
  }
}

pub fn Position.point(self) -> Point { point(F64(@across), F64(@high)) }

// Where the middle of a glass that hangs here is, in the room.
pub fn Position.in_room(self) -> Location {
  room.location(F64(@across) / 100.0, from_window, F64(@high) / 100.0)
}

// Where a point of the room's picture is among these places, in centimeters.
pub fn in_centimeters(in_picture: Point) -> Point {
  origin = room.location(0.0, from_window, 0.0)
  meters = (in_picture - origin.in_picture()) / origin.scale()
  point(100.0 * meters.x, -100.0 * meters.y)
}

pub fn Position.gap_squared(self, other: Position) -> Int {
  (@across - other.across) * (@across - other.across) + (@high - other.high) * (@high - other.high)
}

pub fn Position.is_clear_of(self, other: Position) -> Bool {
  @gap_squared(other) >= least_gap * least_gap
}

// `others` are where the other glasses are hanging.
pub fn Position.is_free(self, others: [Position]) -> Bool {
  others.all(other => @is_clear_of(other))
}

// On a tie this is the higher, and then the further left. It's none if the window has no room.
pub fn Position.nearest_free(self, others: [Position]) -> Position? {
  claim if result is some(found) { found.is_free(others) }
  claim every place: Position {
    if place.is_free(others) { is_no_worse(self, result, place) }
  }

  var best: Position? = none
  for high in reverse lowest..=highest {
    for across in -half_width..=half_width {
      invariant if best is some(found) {
        found.is_free(others) and comes_before(found, across, high)
      }

      invariant every place: Position {
        if comes_before(place, across, high) and place.is_free(others) {
          is_no_worse(self, best, place)
        }
      }

      trial = Position { across, high }
      if best is some(found) and @gap_squared(found) <= @gap_squared(trial) { continue }
      if trial.is_free(others) { best = trial }
    }
  }

  best
}

spec fn comes_before(place: Position, across: Int, high: Int) -> Bool {
  place.high > high or place.high == high and place.across < across
}

// Whether a place was found, and is at least as good as `other` for a glass that belongs at `home`.
pub spec fn is_no_worse(home: Position, best: Position?, other: Position) -> Bool {
  found = best else return false
  (gap, other_gap) = (home.gap_squared(found), home.gap_squared(other))
  gap < other_gap or gap == other_gap and not comes_before(other, found.across, found.high)
}
