import ./cut { Shape }
import ./plane { direction_at }
import ./spectrum { Material }
import ./tracer { trace_sunlight }

type Degrees = Int where 0 <= it < 360

// From here the nose is 2 m straight ahead, and 1 m down.
const source = room.location(-0.8, 0.08, 1.0)

pub fn patch_between(red: F64, violet: F64, fall: F64 = 0.5) -> Patch {
  bands = Color.all.map(color => Band {
    color,
    bearing: red + (violet - red) * color.shortness,
    half_width: 0.01,
    light: least_light,
    to_face: 1.0,
  })

  Patch { route: Route {}, source, track: Track { ahead: fall, aside: 0.0 }, bands }
}

test "each patch has the light of one route, in one unbroken piece" (
  shape: Shape,
  material: Material,
  angle: Degrees,
) {
  traced = trace_sunlight(shape.cut().outline(F64(angle).to_radians()), material, direction_at(0.3))
  patches = patches_of(traced, source)
  expect traced.caught / 2 <= patches.filter(it => it.is_visible()).sum(it => it.light())
  expect patches.sum(it => it.light()) <= traced.caught

  for found in patches {
    beams = traced.outgoing.filter(it => it.route == found.route)
    expect found.bands.map(it => (it.color, it.light)) == beams.map(it => (it.color, it.light))
    for i, band in found.bands {
      expect (direction_at(band.bearing) - beams[i].direction).length() < 1e-9
      face = (beams[i].start.b - beams[i].start.a).normalize_or_zero()
      expect direction_at(band.bearing + band.to_face).cross(face).abs() < 1e-6
      before = found.bands[max(i - 1, 0)]
      expect (band.bearing - before.bearing).abs() <= band.half_width + before.half_width < 1.0
    }
  }
}
