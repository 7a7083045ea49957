import ./pendant { hung_at }
import ./plane { point }
import ./thread { Thread }

fn under(x: F64, y: F64) -> Hook? {
  hook_under(Hook.all[..3].map(hook => Pendant(hook, hook.first_glass(), Thread(0.0))), point(x, y))
}

expect under(382.0, 30.0) == :one
expect under(540.0, 330.0) == :two
expect under(618.0, 216.0) == :three
expect under(700.0, 216.0) is none

test "a press catches a glass before another's thread, whichever comes first" {
  // The upper glass's middle is at (500, 164). The lower one's thread goes through it, at 519.
  var pendants: List<Pendant> = [hung_at(:one, 0, 195), hung_at(:two, 10, 110)]
  if each(false, true) { pendants.reverse() }
  for y in [116.0, 164.0, 228.0] { expect hook_under(pendants, point(519.0, y)) == :one }
  for y in [60.0, 250.0, 326.0] { expect hook_under(pendants, point(519.0, y)) == :two }
  expect hook_under(pendants, point(500.0, 60.0)) == :one
}

test "where two glasses are as close as they can be, a press catches the nearer" {
  var pendants: List<Pendant> = [
    hung_at(:one, 0, 150), hung_at(:two, 50, 150), hung_at(:three, 0, 100),
  ]
  if each(false, true) { pendants.reverse() }
  presses = [point(540.0, 250.0), point(555.0, 250.0), point(500.0, 296.0), point(500.0, 300.0)]
  expect presses.filter_map(it => hook_under(pendants, it)) == [:one, :two, :one, :three]
}
