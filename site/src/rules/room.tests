import math { pi }

fn Location.is_at(self, x: F64, y: F64, height: F64) -> Bool {
  (@plan - point(x, y)).length() < 1e-9 and @height.is_near(height, 1e-9)
}

test "a ray lands on the first surface in its way" {
  from = location(0.6, 1.0, 1.5)
  expect from.landing(0.0, 1.0).is_at(0.6, 2.5, 0.0)
  expect from.landing(0.0, -1.0).is_at(0.6, 2.2, 2.7)
  expect from.landing(pi / 2.0, 1.0).is_at(1.6, 1.0, 0.5)
  expect from.landing(-pi / 2.0, 0.0).is_at(-1.6, 1.0, 1.5)
  expect from.landing(pi, 0.25).is_at(0.6, 0.0, 1.25)
}

expect location(-1.6, 0.0, 0.0).in_picture() == point(240.0, 493.75)
expect nose.in_picture().map(F64.round) == point(271.0, 680.0)
