import ./cut { Corner, Shape }
import ./plane { Point, bearing_of, short_way }
import ./position { Position }

type Slider = Int where -25 <= it <= 25

data Setup { position: Position, shape: Shape, moved: Corner, material: Material, sun: Slider }

fn Setup.cut(self) -> Cut {
  var recut = @shape.cut()
  recut.move_corner(0, @moved)
  recut
}

// The light at every 7° of a turn.
fn Setup.casts(self) -> List<Cast> {
  recut = @cut()
  List.filled_by(52, i => Cast(recut, @material, @position.in_room(), Pose {
    glass: 700 * i,
    sun: 100 * @sun,
  }))
}

// How near to the nose a patch's rays land, when they're followed as they are to draw it. The
// nose counts as a square that faces the glass.
fn nearest_landing(shown: Patch) -> F64 {
  ahead = (room.nose.plan - shown.source.plan).normalize_or_zero()
  var nearest = F64.infinity()
  for band in shown.bands {
    for across in -10..=10 {
      bearing = band.bearing + band.half_width * F64(across) / 10.0
      for up in -5..=5 {
        start = Location { ..shown.source, height: shown.source.height + 0.03 * F64(up) }
        end = start.landing(bearing, shown.track.fall(bearing))
        miss = end.plan - room.nose.plan
        nearest = min(nearest, max(ahead.dot(miss).abs(), ahead.cross(miss).abs()) + end.height)
      }
    }
  }

  nearest
}

test "a patch is felt on the nose just when its light lands there" (setup: Setup) {
  expect_felt_where_it_lands(setup)
}

test "that holds from places where a swooping patch only brushes the nose" {
  (across, high) = each((15, 100), (25, 150), (55, 200), (65, 100))
  (shape, moved) =
    each((Shape.drop, Corner { x: 14, y: 0 }), (Shape.gem, Corner { x: -44, y: -66 }))
  expect_felt_where_it_lands(Setup {
    position: Position { across, high },
    shape,
    moved,
    material: :crown,
    sun: 0,
  })
}

fn expect_felt_where_it_lands(setup: Setup) {
  for light in setup.casts() {
    for shown in light.visible_patches() {
      // The nose reaches 6 cm each way. A swooping patch may touch just a corner of it, which can
      // fall between the rays that are followed here.
      reach = if shown.track.ahead == shown.track.aside { 0.065 } else { 0.075 }
      gap = nearest_landing(shown)
      if contact_of(shown) == :on_nose { expect gap < reach } else { expect gap > 0.055 }
    }
  }
}

test "a glass catches as much light as its shadow is wide" (setup: Setup) {
  recut = setup.cut()
  for light in setup.casts() {
    sun = direction_at(angle_of(light.pose.sun))
    offsets = recut.outline(angle_of(light.pose.glass)).map(corner => sun.cross(corner))
    shadow = (offsets.max() else 0.0) - (offsets.min() else 0.0)
    expect F64(light.traced.caught).is_near(7.0 * 10_000.0 * shadow, 20.0)
  }
}

// How far to the side of the nose a patch's nearest color is, in meters.
fn clearance(shown: Patch) -> F64 {
  to_nose = room.nose.plan - shown.source.plan
  angles = shown.bands.map(it => short_way(it.bearing - bearing_of(to_nose)).abs() - it.half_width)
  (angles.min() else panic("a patch has a color")) * to_nose.length()
}

// How wide its widest color is, as far off as the nose.
fn color_width(shown: Patch) -> F64 {
  widest = shown.bands.map(it => it.half_width).max() else panic("a patch has a color")
  2.0 * widest * (room.nose.plan - shown.source.plan).length()
}

// Whether a patch skims the face that it leaves by, on the way to the nose. Its next color may then
// come out between it and that face.
fn skims_toward_nose(shown: Patch, outline: [Point]) -> Bool {
  face = shown.route.last_face()
  outward = (outline[face] - outline[(face + 1) % outline.size]).perpendicular()
  lean = short_way(shown.bands[shown.bands.size - 1].bearing - bearing_of(outward))
  nose_lean = short_way(bearing_of(room.nose.plan - shown.source.plan) - bearing_of(outward))
  69.0 < lean.abs().to_degrees() and 1.0 < nose_lean / lean and nose_lean.abs().to_degrees() < 103.0
}

test "a patch that's clear of the nose has left it, unless a missing color could reach it" (
  setup: Setup,
) {
  recut = setup.cut()
  for light in setup.casts() {
    for shown in light.visible_patches() {
      if contact_of(shown) == :away { continue }
      if shown.bands.size == 7 {
        expect clearance(shown) < 0.111
      } else if not skims_toward_nose(shown, recut.outline(angle_of(light.pose.glass))) {
        expect clearance(shown) < 0.111 + color_width(shown)
      }
    }
  }
}
