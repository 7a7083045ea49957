import math { pi }
import ./cut { Corner, Shape }
import ./plane { bearing_of, point }

type Degrees = Int where 0 <= it < 360

const into_room = point(0.0, 1.0)

fn brightest(traced: Trace, color: Color) -> Beam {
  traced.outgoing.filter(it => it.color == color).max_by(it => it.light)
    else panic("no light came out")
}

test "a prism's least deviation is the textbook's, for red and for violet" {
  // That's 2 asin(n sin 30°) - 60°, which is reached when the sun meets a face at asin(n sin 30°).
  (color, incidence, deviation) = each((Color.red, 47.73, 35.46), (Color.violet, 53.61, 47.22))
  outline = Shape.prism.cut().outline((180.0 - incidence).to_radians())
  through = trace_sunlight(outline, :crown, into_room).outgoing
    .filter(it => it.color == color and it.route.digits is 21 | 23)
  expect through.size == 1
  expect bearing_of(through[0].direction).to_degrees().abs().is_near(deviation, 0.05)
}

test "a square pane lets light straight through, less what its two faces reflect" {
  pane = [point(-50.0, -20.0), point(50.0, -20.0), point(50.0, 20.0), point(-50.0, 20.0)]
  traced = trace_sunlight(pane, :crown, into_room)
  expect traced.caught == 7 * 1_000_000

  // Each face passes 96.254% of the red.
  through = brightest(traced, :red)
  expect (through.route.digits, through.direction, through.light) == (13, into_room, 926_481)
  expect through.width() == 100.0
}

test "all but a hundredth of the light comes out of a plain prism" (angle: Degrees) {
  traced = trace_sunlight(Shape.prism.cut().outline(F64(angle).to_radians()), :crown, into_room)
  expect traced.caught * 99 / 100 <= traced.outgoing.sum(it => it.light) <= traced.caught
}

test "beams go where single rays do, and are as bright" (
  shape: Shape,
  moved: Corner,
  material: Material,
  color: Color,
  angle: Degrees,
) {
  var recut = shape.cut()
  recut.move_corner(0, moved)
  outline = recut.outline(F64(angle).to_radians())
  beams = trace_sunlight(outline, material, into_room).outgoing.filter(it => it.color == color)

  var exits = List<Exit>()
  for i in -505..505 {
    exits.append(trace_ray(outline, (F64(i) + 0.37) / 5.0, material.index(color)))
  }

  for digits in Set.of(exits.map(it => it.digits) + beams.map(it => it.route.digits)) {
    rays = exits.filter(it => it.digits == digits)
    found = beams.filter(it => it.route.digits == digits)
    expect found.size <= 1
    expect found.all(it => rays.all(ray => (ray.direction - it.direction).length() < 1e-6))

    // A ray stands for 2,000 units of light, and the tracer gives up a beam of under 1,000.
    expect F64(found.sum(it => it.light)).is_near(rays.sum(it => it.share) * 2000.0, 3000.0)
  }
}

// What follows is a slow model, which follows one ray at a time, and works in angles.

data Exit { digits: Int, direction: Point, share: F64 }

fn trace_ray(outline: [Point], x: F64, index: F64) -> List<Exit> {
  var exits = List<Exit>(), at = point(x, -300.0), heading = pi / 2.0, share = 1.0, digits = 0
  for met in 0..7 {
    (face, distance) = next_face(outline, at, unit(heading)) else break
    at += unit(heading) * distance
    digits = digits * 10 + face + 1

    edge = outline[(face + 1) % outline.size] - outline[face]
    slant = edge.y.atan2(edge.x)
    square = if edge.cross(unit(heading)) > 0.0 { slant + pi / 2.0 } else { slant - pi / 2.0 }
    (bent, reflects) =
      refract((heading - square).sin().asin(), if met == 0 { 1.0 / index } else { index })
    mirrored = (2.0 * slant - heading, share * reflects)
    passed = (square + bent, share * (1.0 - reflects))

    (outer, inner) = if met == 0 { (mirrored, passed) } else { (passed, mirrored) }
    if outer.1 > 0.0 {
      exits.push(Exit { digits, direction: unit(outer.0), share: outer.1 })
    }

    (heading, share) = inner
  }

  exits
}

// The angle of the ray that passes, and the fraction that reflects.
fn refract(angle: F64, ratio: F64) -> (F64, F64) {
  if (angle.sin() * ratio).abs() >= 1.0 { return (0.0, 1.0) }
  if angle.abs() < 1e-9 { return (0.0, ((ratio - 1.0) / (ratio + 1.0)).powi(2)) }
  bent = (angle.sin() * ratio).asin()
  across = (angle - bent).sin() / (angle + bent).sin()
  along = (angle - bent).tan() / (angle + bent).tan()
  (bent, (across * across + along * along) / 2.0)
}

fn next_face(outline: [Point], from: Point, direction: Point) -> (Int, F64)? {
  var hits = List<(Int, F64)>()
  for face, corner in outline {
    edge = outline[(face + 1) % outline.size] - corner
    distance = (corner - from).cross(edge) / direction.cross(edge)
    along = (corner - from).cross(direction) / direction.cross(edge)
    if distance > 1e-7 and 0.0 <= along <= 1.0 { hits.push((face, distance)) }
  }

  hits.min_by(it => it.1)
}

fn unit(heading: F64) -> Point { point(heading.cos(), heading.sin()) }
