import math { tau }

fn corners_at(pairs: [(Offset, Offset)]) -> List<Corner> { pairs.map(((x, y)) => Corner { x, y }) }

expect Shape.all.map(shape => shape.cut().corners.size) == [3, 3, 4, 5, 6]

test "dented, crossed, backward, cramped and off-center outlines aren't sound" {
  expect is_sound(corners_at([(0, -90), (80, 40), (0, 41), (-80, 40)]))
  expect not is_sound(corners_at([(0, -90), (80, 40), (0, 40), (-80, 40)]))
  expect not is_sound(corners_at([(0, -90), (53, 73), (-86, -28), (86, -28), (-53, 73)]))
  expect not is_sound(corners_at([(0, -90), (-78, 45), (78, 45)]))
  expect not is_sound(corners_at([(0, -90), (11, 45), (-11, 45)]))
  expect not is_sound(corners_at([(0, 10), (60, 70), (-60, 70)]))
}

test "a corner goes where it's put" {
  var cut = Shape.prism.cut()
  cut.move_corner(0, Corner { x: 30, y: -60 })
  expect cut.corners == corners_at([(30, -60), (78, 45), (-78, 45)])
}

test "a corner that's pushed in stops just short of making a dent, and slides along" {
  var cut = Shape.kite.cut()
  cut.move_corner(2, Corner { x: 20, y: -50 })
  expect cut.corners[2] == Corner { x: 20, y: 35 }
}

test "a corner stops at the limit of its reach" {
  var cut = Shape.gem.cut()
  cut.move_corner(0, Corner { x: -99, y: -74 })
  expect 99.0 < cut.corners[0].point().length() < 101.0
}

expect Corner.near(point(3000.0, -4000.0)) == Corner { x: 60, y: -80 }
expect Corner.near(point(0.0, 0.0)) == Corner { x: 0, y: 0 }

test "however it's recut, a walk round the glass bends one way, through one turn" (
  shape: Shape,
  moves: List<(u8, Corner)>,
) {
  var cut = shape.cut()
  for (index, target) in moves { cut.move_corner(Int(index) % cut.corners.size, target) }

  outline = cut.outline(0.0)
  var total = 0.0
  for i, a in outline {
    (b, c) = (outline[(i + 1) % outline.size], outline[(i + 2) % outline.size])
    bend = (b - a).cross(c - b).atan2((b - a).dot(c - b))
    expect bend > 0.0
    total += bend
  }

  expect total.is_near(tau, 1e-9)
}
