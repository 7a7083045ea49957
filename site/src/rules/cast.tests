import ./cut { Corner, Shape }
import ./pendant { Hook }

type Slider = Int where -25 <= it <= 25

data Setup { hook: Hook, shape: Shape, moved: Corner, material: Material, sun: Slider }

fn Setup.cut(self) -> Cut {
  var recut = @shape.cut()
  recut.move_corner(0, @moved)
  recut
}

// The light at every 7° of a turn.
fn Setup.casts(self) -> List<Cast> {
  recut = @cut()
  List.filled_by(52, i => Cast(recut, @material, @hook.place(), Pose {
    glass: 700 * i,
    sun: 100 * @sun,
  }))
}

// How near to the nose a patch's rays land, when they're followed as they are to draw it. The
// nose counts as a square that faces the glass.
fn nearest_landing(shown: Patch) -> F64 {
  ahead = (room.nose.plan - shown.source.plan).normalize_or_zero()
  var nearest = F64.infinity()
  for band in shown.bands {
    for across in -10..=10 {
      bearing = band.bearing + band.half_width * F64(across) / 10.0
      for up in -5..=5 {
        start = Place { ..shown.source, height: shown.source.height + 0.03 * F64(up) }
        end = start.landing(bearing, shown.track.fall(bearing))
        miss = end.plan - room.nose.plan
        nearest = min(nearest, max(ahead.dot(miss).abs(), ahead.cross(miss).abs()) + end.height)
      }
    }
  }

  nearest
}

test "a patch is felt on the nose just when its light lands there" (setup: Setup) {
  for light in setup.casts() {
    for shown in light.visible_patches() {
      // The nose reaches 6 cm each way. A swooping patch's height is taken at the nose's middle, so
      // its edge may be a centimeter further off.
      reach = if shown.track.ahead == shown.track.aside { 0.065 } else { 0.075 }
      gap = nearest_landing(shown)
      if shown.contact() == :on_nose { expect gap < reach } else { expect gap > 0.055 }
    }
  }
}

test "a glass catches as much light as its shadow is wide" (setup: Setup) {
  recut = setup.cut()
  for light in setup.casts() {
    sun = direction_at(angle_of(light.pose.sun))
    offsets = recut.outline(angle_of(light.pose.glass)).map(corner => sun.cross(corner))
    shadow = (offsets.max() else 0.0) - (offsets.min() else 0.0)
    expect F64(light.traced.caught).is_near(7.0 * 10_000.0 * shadow, 20.0)
  }
}
