import test_tabs { css }
import ./visitor { apex, has_corner_at, open_still_room, tint_at }

with test_tabs

test "the slice shows the chosen glass's rays, where Snell's law puts them" {
  // One ray meets the prism at (111, 109). These pixels are 100 on from where each color leaves.
  tab = open_still_room()
  expect tint_at(tab, 267.0, 224.0, canvas: "#slice") == "red"
  expect tint_at(tab, 276.0, 210.0, canvas: "#slice") == "green"
  expect tint_at(tab, 284.5, 189.0, canvas: "#slice") == "blue"
  expect tint_at(tab, 255.0, 240.0, canvas: "#slice") == "dim"
}

test "the arrows move the corner that the pointer lit, and Space goes on to the next" {
  tab = open_still_room()
  tab.focus(css("#slice"))
  tab.point_at(css("#slice"), 125.0, 53.0)
  for _ in 0..3 { tab.press("left") }
  expect [(110.0, 53.0), apex, (87.5, 204.8)].all(place => has_corner_at(tab, place))

  tab.press("space")
  tab.press("left")
  expect has_corner_at(tab, (232.0, 162.0)) and not has_corner_at(tab, (240.0, 162.0))
}
