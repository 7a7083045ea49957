fn sine_of(degrees: F64) -> Sine { degrees.to_radians().sin() }

test "a ray that's square to the glass goes straight on, less a faint reflection" {
  // The face reflects ((1.48 - 1) / (1.48 + 1))², which is 3.75%.
  expect enter(10_000, 0.0, :red, :crown) == Split { reflected: 375, passed: 9625, bent: 0.0 }
  expect leave(10_000, 0.0, :red, :crown) == Split { reflected: 375, passed: 9625, bent: 0.0 }
}

test "at Brewster's angle only one polarization reflects" {
  // That leaves half of ((n² - 1) / (n² + 1))², which is 6.96%.
  expect enter(10_000, (1.48).atan().sin(), :red, :crown).reflected == 696
  expect leave(10_000, (1.48).atan().cos(), :red, :crown).reflected == 696
}

test "a ray that only grazes the glass doesn't get in" {
  expect enter(10_000, each(1.0, -1.0), :green, :crystal).passed == 0
}

test "at one angle, red leaves while violet reflects inside" {
  // The critical angles are 42.5° for red and 38.4° for violet.
  sine = sine_of(each(41.0, -41.0))
  expect leave(10_000, sine, :red, :crown).passed > 5000
  expect leave(10_000, sine, :violet, :crown) == Split { reflected: 10_000, passed: 0, bent: none }
}

test "red is trapped from its critical angle on" {
  (material, degrees) =
    each((Material.crown, 42.5), (Material.crystal, 39.9), (Material.diamond, 24.8))
  expect leave(10_000, sine_of(degrees - 0.1), :red, material).passed > 0
  expect leave(10_000, sine_of(degrees + 0.1), :red, material).passed == 0
}
