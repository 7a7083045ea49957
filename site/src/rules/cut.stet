// The outline of a level slice through a glass, and how it may be recut.
import json { Json }
import ./plane { Point, point, turned }

// No corner is further than this from the thread, apart from a fraction of a unit.
pub const reach = 100

// Corners stay this far apart, so that each can be picked up.
const least_gap = 24

pub type Offset = Int where -reach <= it <= reach

// These are whole numbers, so the tests of a shape are exact.
pub data Corner { x: Offset, y: Offset }
pub Corner is Json

// This is where the thread is tied.
const center = Corner { x: 0, y: 0 }

// Face i runs from corner i to the next one. The tracer relies on the slice being convex, since a
// ray that has left such a shape can't meet it again.
pub data Cut { corners: List<Corner> } where is_sound(corners)
pub Cut is Json

pub table Shape | label: Str {
  prism         | "Prism"
  wedge         | "Wedge"
  kite          | "Kite"
  gem           | "Gem"
  drop          | "Drop"
}

pub fn Shape.cut(self) -> Cut {
  match self {
    :prism => cut_through([(0, -90), (78, 45), (-78, 45)])
    :wedge => cut_through([(-24, -96), (76, 58), (-52, 62)])
    :kite => cut_through([(8, -98), (70, 34), (-24, 80), (-62, 34)])
    :gem => cut_through([(-44, -66), (44, -66), (84, -22), (0, 96), (-84, -22)])
    :drop => cut_through([(0, -100), (68, 18), (58, 62), (0, 88), (-58, 62), (-68, 18)])
  }
}

pub fn Cut.is_hand_made(self) -> Bool { Shape.all.all(shape => shape.cut() != self) }

fn cut_through(pairs: [(Offset, Offset)]) -> Cut {
  Cut { corners: pairs.map(((x, y)) => Corner { x, y }) }
}

// Whether these corners go clockwise round a convex shape that has the thread inside it.
fn is_sound(corners: [Corner]) -> Bool {
  3 <= corners.size <= 6 and every index in 0..corners.size { is_sound_at(corners, index) }
}

// Tests one corner, and the face that starts there.
fn is_sound_at(corners: [Corner], index: Size) -> Bool {
  (corner, next) = (corners[index], (index + 1) % corners.size)
  gap_squared(corner, center) < (reach + 1) * (reach + 1)
    and is_behind(corners, index, center)
    and every i in 0..corners.size { i == index or are_apart(corner, corners[i]) }
    and every i in 0..corners.size {
      i == index or i == next or is_behind(corners, index, corners[i])
    }
}

// Whether a point is strictly on the glass's side of a face.
fn is_behind(corners: [Corner], face: Size, at: Corner) -> Bool {
  (a, b) = (corners[face], corners[(face + 1) % corners.size])
  (b.x - a.x) * (at.y - a.y) > (b.y - a.y) * (at.x - a.x)
}

fn are_apart(a: Corner, b: Corner) -> Bool { gap_squared(a, b) >= least_gap * least_gap }

fn gap_squared(a: Corner, b: Corner) -> Int {
  (a.x - b.x) * (a.x - b.x) + (a.y - b.y) * (a.y - b.y)
}

pub fn Corner.point(self) -> Point { point(F64(@x), F64(@y)) }

// The corner that's nearest to a point, and within reach of the thread.
pub fn Corner.near(target: Point) -> Corner {
  kept = target * (F64(reach) / max(target.length(), F64(reach)))
  Corner {
    x: kept.x.round().to_int_clamped(-reach, reach),
    y: kept.y.round().to_int_clamped(-reach, reach),
  }
}

// Where the corners are once the glass has turned by `angle`.
pub fn Cut.outline(self, angle: F64) -> List<Point> {
  @corners.map(corner => turned(corner.point(), angle))
}

// The corner that a press at this point would pick up, when the glass has turned by `angle`.
pub fn Cut.corner_near(self, angle: F64, press: Point) -> Size? {
  gaps = @outline(angle).map(corner => (corner - press).length())
  gaps.find_where(gap => gap <= F64(least_gap) and gaps.all(other => gap <= other))
}

// Moves one corner to `target`. If that would spoil the glass, it slides as near as it can.
pub fn Cut.move_corner(edit self, index: Size, target: Corner) {
  require index < @corners.size
  claim @corners.size == old @corners.size
  claim every i in 0..@corners.size { i == index or @corners[i] == (old @corners)[i] }
  claim gap_squared(@corners[index], target) <= gap_squared((old @corners)[index], target)
  claim if (old self).with_corner(index, target) is not none { @corners[index] == target }

  if @with_corner(index, target) is some(moved) {
    self = moved
    return
  }

  while @step_toward(index, target) is some(moved) { self = moved }
}

// The cut with one corner a unit nearer to `target`, or none if every such step would spoil it.
fn Cut.step_toward(self, index: Size, target: Corner) -> Cut? {
  from = @corners[index]
  for step in neighbors(from).sorted_by(it => gap_squared(it, target)) {
    if gap_squared(step, target) >= gap_squared(from, target) { break }
    if @with_corner(index, step) is some(moved) { return moved }
  }

  none
}

fn neighbors(corner: Corner) -> List<Corner> {
  steps = [-1.0, 0.0, 1.0]
  steps.flat_map(x => steps.map(y => Corner.near(corner.point() + point(x, y))))
}

fn Cut.with_corner(self, index: Size, corner: Corner) -> Cut? {
  var corners = @corners
  corners[index] = corner
  if is_sound(corners) { Cut { corners } } else { none }
}
