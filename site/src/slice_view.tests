import test_tabs
import ./visitor { open_still_room, tint_at }

test "the slice shows the chosen glass's rays, where Snell's law puts them" with test_tabs {
  // One ray meets the prism at (111, 109). These pixels are 100 on from where each color leaves.
  tab = open_still_room()
  expect tint_at(tab, 267.0, 224.0, canvas: "#slice") == "red"
  expect tint_at(tab, 276.0, 210.0, canvas: "#slice") == "green"
  expect tint_at(tab, 284.5, 189.0, canvas: "#slice") == "blue"
  expect tint_at(tab, 255.0, 240.0, canvas: "#slice") == "dim"
}
