import ./plane { point }
import ./pose { angle_of }

fn under(x: F64, y: F64) -> Hook? {
  hook_under(Hook.all[..3].map(hook => Pendant(hook, hook.first_glass(), Thread(0.0))), point(x, y))
}

expect under(382.0, 30.0) == :one
expect under(540.0, 330.0) == :two
expect under(618.0, 216.0) == :three
expect under(700.0, 216.0) is none

fn hung_at(hook: Hook, across: Across, high: High) -> Pendant {
  Pendant { ..Pendant(hook, hook.first_glass(), Thread(0.0)), position: Position { across, high } }
}

test "a press catches a glass before another's thread, whichever comes first" {
  // The upper glass's middle is at (500, 164). The lower one's thread goes through it, at 519.
  var pendants: List<Pendant> = [hung_at(:one, 0, 195), hung_at(:two, 10, 110)]
  if each(false, true) { pendants.reverse() }
  for y in [116.0, 164.0, 228.0] { expect hook_under(pendants, point(519.0, y)) == :one }
  for y in [60.0, 250.0, 326.0] { expect hook_under(pendants, point(519.0, y)) == :two }
  expect hook_under(pendants, point(500.0, 60.0)) == :one
}

test "where two glasses are as close as they can be, a press catches the nearer" {
  var pendants: List<Pendant> = [
    hung_at(:one, 0, 150), hung_at(:two, 50, 150), hung_at(:three, 0, 100),
  ]
  if each(false, true) { pendants.reverse() }
  presses = [point(540.0, 250.0), point(555.0, 250.0), point(500.0, 296.0), point(500.0, 300.0)]
  expect presses.filter_map(it => hook_under(pendants, it)) == [:one, :two, :one, :three]
}

test "a glass can be aimed at the middle of the nose from wherever it hangs" (position: Position) {
  expect_good_aim(hung_at(:two, position.across, position.high))
}

test "Tickle passes over a brighter rainbow that only brushes the nose" {
  expect_good_aim(hung_at(:two, 50, 100))
}

fn expect_good_aim(pendant: Pendant) {
  light = pendant.cast_for_nose(0.35) else panic("it can't")
  patches = pendant.cast_at(Pose.near(angle_of(light.pose.glass), 0.35)).patches
  expect patches.any(it => it.contact() == :on_nose and it.heads_for_nose())
}

test "every ready-made glass can be aimed at the nose, from every hook" (
  hook: Hook,
  shape: Shape,
  material: Material,
) {
  pendant = Pendant(hook, Glass { cut: shape.cut(), material }, Thread(0.0))
  light = pendant.cast_for_nose(0.35) else panic("it can't")
  angle = angle_of(light.pose.glass)
  expect pendant.cast_at(Pose.near(angle, 0.35)).patches.any(it => it.contact() == :on_nose)
}

test "Tickle takes a rainbow that lasts under a degree, when whole degrees give only sunlight" {
  glass = Glass { cut: Shape.prism.cut(), material: :crown }
  light = Pendant(:three, glass, Thread(0.0)).cast_for_nose(angle_of(2500)) else panic("it can't")
  expect light.has_rainbow_on_nose() and light.pose.glass % 100 != 0
}

test "a patch that's partly golden isn't a rainbow" {
  glass = Glass { cut: Shape.prism.cut(), material: :crystal }
  pendant = Pendant(:one, glass, Thread(0.0))
  expect any degrees in 0..360 {
    patches = pendant.cast_at(Pose { glass: 100 * degrees, sun: 2000 }).patches
    patches.any(it => it.contact() == :on_nose and 0.0 < it.whiteness() < 0.5)
  }

  light = pendant.cast_for_nose(angle_of(2000)) else panic("it can't")
  expect not light.has_rainbow_on_nose()
}

// The sun starts at 20°.
fn first_pick(hook: Hook, glass: Glass) -> Int {
  light = Pendant(hook, glass, Thread(0.0)).cast_for_nose(angle_of(2000)) else panic("it can't")
  light.pose.glass
}

test "Tickle picks these angles, with the sun where it starts" {
  expect Hook.all.map(hook => first_pick(hook, hook.first_glass()))
    == [15_800, 26_400, 16_700, 17_100, 17_300, 28_300]
  expect first_pick(:three, Glass { cut: Shape.prism.cut(), material: :crown }) == 28_530
  expect first_pick(:two, Glass { cut: Shape.prism.cut(), material: :diamond }) == 20_500
}
