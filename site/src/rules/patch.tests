import math { tau }
import ./cut { Shape }
import ./plane { direction_at }
import ./spectrum { Material }
import ./tracer { trace_sunlight }

type Degrees = Int where 0 <= it < 360

// From here the nose is 2 m straight ahead, and 1 m down.
const source = room.location(-0.8, 0.08, 1.0)

fn patch_between(red: F64, violet: F64, fall: F64 = 0.5) -> Patch {
  bands = Color.all.map(color => Band {
    color,
    bearing: red + (violet - red) * color.shortness,
    half_width: 0.01,
    light: least_light,
    to_face: 1.0,
  })

  Patch { route: Route {}, source, track: Track { ahead: fall, aside: 0.0 }, bands }
}

test "a patch is on the nose from when its edge touches it" {
  expect patch_between(-0.2, 0.2).contact() == :on_nose
  expect patch_between(0.039, 0.2).contact() == :on_nose
  expect patch_between(0.041, 0.2).contact() == :beside
  expect patch_between(-0.064, -0.2).contact() == :beside
  expect patch_between(-0.066, -0.2).contact() == :away
  expect patch_between(tau - 0.1, tau + 0.1).contact() == :on_nose
  expect patch_between(3.0, 3.3).contact() == :away
}

test "a missing color keeps a patch beside the nose only from the end that it's missing at" {
  (red, violet, colors, contact) = each(
    (-0.26, -0.06, (0, 6), Contact.beside),
    (-0.28, -0.08, (0, 6), Contact.away),
    (-0.28, -0.08, (1, 7), Contact.away),
    (0.06, 0.26, (1, 7), Contact.beside),
    (0.08, 0.28, (1, 7), Contact.away),
    (0.08, 0.28, (0, 6), Contact.away),
  )
  whole = patch_between(red, violet)
  expect Patch { ..whole, bands: whole.bands[colors.0..colors.1] }.contact() == contact
}

test "a patch that's flaring is beside the nose only if a flare could get there" {
  (bearing, to_face, contact) = each(
    (0.3, -0.2, Contact.beside),
    (-0.3, 0.2, Contact.beside),
    (0.3, -0.1, Contact.away),
    (0.1, 0.2, Contact.away),
    (0.4, -0.4, Contact.away),
  )
  band = Band { color: :red, bearing, half_width: 0.01, light: least_light, to_face }
  expect Patch { ..patch_between(0.0, 0.0), bands: [band] }.contact() == contact
}

test "a patch that passes over the nose, or falls short, isn't on it" {
  expect patch_between(-0.2, 0.2, fall: each(0.3, 0.7)).contact() == :away
}

test "a patch has to show to be on the nose, and has left it once it has half that light" {
  (light, is_visible, contact) = each(
    (120_000, true, Contact.on_nose),
    (119_999, false, Contact.beside),
    (60_000, false, Contact.beside),
    (59_999, false, Contact.away),
  )
  band = Band { color: :red, bearing: 0.0, half_width: 0.01, light, to_face: 1.0 }
  found = Patch { ..patch_between(0.0, 0.0), bands: [band] }
  expect (found.is_visible(), found.contact()) == (is_visible, contact)
}

test "each patch has the light of one route, in one unbroken piece" (
  shape: Shape,
  material: Material,
  angle: Degrees,
) {
  traced = trace_sunlight(shape.cut().outline(F64(angle).to_radians()), material, direction_at(0.3))
  patches = patches_of(traced, source)
  expect traced.caught / 2 <= patches.filter(it => it.is_visible()).sum(it => it.light())
  expect patches.sum(it => it.light()) <= traced.caught

  for found in patches {
    beams = traced.outgoing.filter(it => it.route == found.route)
    expect found.bands.map(it => (it.color, it.light)) == beams.map(it => (it.color, it.light))
    for i, band in found.bands {
      expect (direction_at(band.bearing) - beams[i].direction).length() < 1e-9
      face = (beams[i].start.b - beams[i].start.a).normalize_or_zero()
      expect direction_at(band.bearing + band.to_face).cross(face).abs() < 1e-6
      before = found.bands[max(i - 1, 0)]
      expect (band.bearing - before.bearing).abs() <= band.half_width + before.half_width < 1.0
    }
  }
}

test "a visit may hide between two poses only if a patch is near, and nearly bright enough" {
  (near, far) = (patch_between(0.3, 0.5), patch_between(0.4, 0.6))
  expect not near.may_slip_by([far], 120)

  // A color that's lost on the way may have flared out to the nose first.
  fewer = Patch { ..far, bands: far.bands[..6] }
  expect near.may_slip_by([fewer], 120) and not near.may_slip_by([fewer], 30)
  expect near.may_slip_by([], 120) and not far.may_slip_by([], 120)

  // If it's on the nose in the other pose, it's felt there.
  expect not near.may_slip_by([Patch { ..near, bands: patch_between(0.0, 0.2).bands[..6] }], 120)

  faint = Patch { ..near, bands: [Band { ..near.bands[0], bearing: 0.0, light: 100_000 }] }
  expect near.may_slip_by([faint], 2)
  expect faint.may_slip_by([faint], 40) and not faint.may_slip_by([faint], 39)
}

test "a visit may hide where a patch swoops over one corner of the nose" {
  // The rays from 0.02 to 0.03 land on the nose, and those that are nearer its middle fall short.
  track = Track { ahead: 0.65, aside: -143.0 }
  patches = [-0.005, 0.025, 0.045].map(it => Patch { ..patch_between(it, it), track })
  expect patches.map(it => it.contact() == :on_nose) == [false, true, false]
  expect patches[0].may_slip_by([patches[2]], 120)
}
