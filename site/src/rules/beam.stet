// A band of parallel rays of one color, and the faces that it falls on.
//
// Parallel rays that meet the same flat face all do the same thing there, so they're traced as one.
// Unlike a sample of single rays, that never flickers as the glass turns.
import ./plane { Point }
import ./route { Route }
import ./spectrum { Color }
import ./surface { Sine, cosine, portion }

// A narrower overlap than this is only rounding, where a beam's edge meets a corner.
const least_width = 1e-6

pub data Segment { a: Point, b: Point }

// `along` is the unit vector from one end of the face to the other.
pub data Face { ends: Segment, along: Point }

// The rays set out from every point of `start`.
pub data Beam { color: Color, route: Route, start: Segment, direction: Point, light: Size }

// The part of a beam that falls on one face. It comes from `start` and lands on `end`.
pub data Strike { face: Size, start: Segment, end: Segment, light: Size }

pub table Side | sign: F64 {
  outside      | 1.0
  inside       | -1.0
}

pub fn faces_of(outline: [Point]) -> List<Face> {
  List.filled_by(outline.size, i => {
    (a, b) = (outline[i], outline[(i + 1) % outline.size])
    Face { ends: Segment { a, b }, along: (b - a).normalize_or_zero() }
  })
}

// The unit vector that's square to the face, on one side of it.
fn Face.normal(self, side: Side) -> Point { @along.perpendicular() * -side.sign }

pub fn Face.sine_of(self, direction: Point) -> Sine { direction.dot(@along).clamp(-1.0, 1.0) }

// The direction of a ray that sets out from one side of the face, at this angle.
pub fn Face.ray(self, side: Side, sine: F64) -> Point {
  @along * sine + @normal(side) * cosine(sine)
}

pub fn Beam.width(self) -> F64 { @direction.cross(@start.b - @start.a).abs() }

// The smallest turn that would bring the beam's rays along the segment that they set out from. It's
// positive if their bearing would grow.
pub fn Beam.turn_to_start(self) -> F64 {
  along = @start.b - @start.a
  (along.cross(@direction) / along.dot(@direction)).atan()
}

// Shares a beam out among the faces that it falls on, coming from this side of them.
pub fn Beam.strikes(self, faces: [Face], side: Side) -> List<Strike> {
  claim result.sum(it => it.light) <= @light

  var strikes = List<Strike>(), unshared = @light
  for index, face in faces {
    if face.normal(side).dot(@direction) >= 0.0 { continue }
    (low, high) = @overlap(face.ends) else continue
    light = min(portion(@light, (high - low) / @width()), unshared)
    unshared -= light
    strikes.push(Strike {
      face: index,
      start: @part_of(@start, low, high),
      end: @part_of(face.ends, low, high),
      light,
    })
  }

  strikes
}

// How far across the beam a point is, from the ray that would pass through the origin.
fn Beam.offset(self, at: Point) -> F64 { @direction.cross(at) }

// The lowest and highest offsets of the rays that meet a segment.
fn Beam.overlap(self, segment: Segment) -> (F64, F64)? {
  (a, b) = (@offset(@start.a), @offset(@start.b))
  (c, d) = (@offset(segment.a), @offset(segment.b))
  low = max(min(a, b), min(c, d))
  high = min(max(a, b), max(c, d))
  if high - low > least_width { (low, high) } else { none }
}

fn Beam.part_of(self, segment: Segment, low: F64, high: F64) -> Segment {
  (a, b) = (@offset(segment.a), @offset(segment.b))
  Segment {
    a: segment.a.mix(segment.b, (low - a) / (b - a)),
    b: segment.a.mix(segment.b, (high - a) / (b - a)),
  }
}
