pub fn at(across: Across, high: High) -> Position { Position { across, high } }

expect at(22, 138).is_free([at(62, 168)]) and not at(23, 138).is_free([at(62, 168)])
expect (at(62, 168).in_room().in_picture() - point(618.0, 216.0)).length() < 0.5
expect Position.near(in_centimeters(point(618.0, 216.0))) == at(62, 168)

test "the nearest free place is the higher on a tie, and then the further left" {
  expect at(0, 138).nearest_free([]) == at(0, 138)
  expect at(0, 150).nearest_free([at(0, 150)]) == at(0, 200)
  expect at(0, 200).nearest_free([at(0, 200)]) == at(-50, 200)
  expect at(0, 138).nearest_free([at(-62, 160), at(62, 168), at(0, 145)]) == at(-22, 100)
}

test "four glasses can leave no room" {
  expect at(-35, 100).nearest_free([at(-38, 175), at(-38, 125), at(38, 175), at(38, 125)]) is none
}
