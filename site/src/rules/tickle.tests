import ./cut { Shape }
import ./pendant { Glass, Hook, hung_at }
import ./pose { angle_of }
import ./position { Position }
import ./spectrum { Material }
import ./thread { Thread }

test "a glass can be aimed at the middle of the nose from wherever it hangs" (position: Position) {
  expect_good_aim(hung_at(:two, position.across, position.high))
}

test "Tickle passes over a brighter rainbow that only brushes the nose" {
  expect_good_aim(hung_at(:two, 50, 100))
}

fn expect_good_aim(pendant: Pendant) {
  light = best_light(pendant, 0.35) else panic("it can't")
  patches = pendant.cast_at(Pose.near(angle_of(light.pose.glass), 0.35)).patches
  expect patches.any(it => contact_of(it) == :on_nose and is_on_track_for_bullseye(it))
}

test "every ready-made glass can be aimed at the nose, from every hook" (
  hook: Hook,
  shape: Shape,
  material: Material,
) {
  pendant = Pendant(hook, Glass { cut: shape.cut(), material }, Thread(0.0))
  light = best_light(pendant, 0.35) else panic("it can't")
  angle = angle_of(light.pose.glass)
  expect pendant.cast_at(Pose.near(angle, 0.35)).patches.any(it => contact_of(it) == :on_nose)
}

test "Tickle takes a rainbow that lasts under a degree, when whole degrees give only sunlight" {
  glass = Glass { cut: Shape.prism.cut(), material: :crown }
  light = best_light(Pendant(:three, glass, Thread(0.0)), angle_of(2500)) else panic("it can't")
  expect light.has_rainbow_on_nose() and light.pose.glass % 100 != 0
}

test "a patch that's partly golden isn't a rainbow" {
  glass = Glass { cut: Shape.prism.cut(), material: :crystal }
  pendant = Pendant(:one, glass, Thread(0.0))
  expect any degrees in 0..360 {
    patches = pendant.cast_at(Pose { glass: 100 * degrees, sun: 2000 }).patches
    patches.any(it => contact_of(it) == :on_nose and 0.0 < it.whiteness() < 0.5)
  }

  light = best_light(pendant, angle_of(2000)) else panic("it can't")
  expect not light.has_rainbow_on_nose()
}

// The sun starts at 20°.
fn first_pick(hook: Hook, glass: Glass) -> Int {
  light = best_light(Pendant(hook, glass, Thread(0.0)), angle_of(2000)) else panic("it can't")
  light.pose.glass
}

test "Tickle picks these angles, with the sun where it starts" {
  expect Hook.all.map(hook => first_pick(hook, hook.first_glass()))
    == [15_800, 26_400, 16_700, 17_100, 17_300, 28_300]
  expect first_pick(:three, Glass { cut: Shape.prism.cut(), material: :crown }) == 28_530
  expect first_pick(:two, Glass { cut: Shape.prism.cut(), material: :diamond }) == 20_500
}
