import random
import test_tabs { BrowserTab, css, wait }
import ./rules/cut { Corner }
import ./rules/plane { Point, point, turned }
import ./visitor { apex, choices_of, has_corner_at, open_still_room, pull, saved_glass, tint_at }

with test_tabs

test "the slice shows the chosen glass's rays, where Snell's law puts them" {
  // One ray meets the prism at (111, 109). These pixels are 100 on from where each color leaves.
  tab = open_still_room()
  expect tint_at(tab, 267.0, 224.0, canvas: "#slice") == "red"
  expect tint_at(tab, 276.0, 210.0, canvas: "#slice") == "green"
  expect tint_at(tab, 284.5, 189.0, canvas: "#slice") == "blue"
  expect tint_at(tab, 255.0, 240.0, canvas: "#slice") == "dim"
}

test "the keys pick a corner and move it across the screen, whichever way the glass faces" {
  tab = open_still_room()

  // The fourth press comes back round to the first corner, which is at (237.3, 161.8).
  for _ in 0..4 { tab.press_in(css("#slice"), "space") }
  for key in ["left", "left", "left", "up", "up"] { tab.press(key) }
  expect has_corner_at(tab, (222.3, 151.8))
  for _ in 0..5 { tab.press("ctrl+z") }
  expect choices_of(tab) == "Prism Crystal"
}

test "the arrows still work once the picked corner has been cut away" {
  tab = open_still_room()
  tab.click("Drop")
  for _ in 0..6 { tab.press_in(css("#slice"), "space") }
  tab.press("ctrl+z")
  tab.press("down")
  expect choices_of(tab) == "Mine Crystal"
}

test "the arrows move the corner that the pointer lit, and Space goes on to the next" {
  tab = open_still_room()
  tab.focus(css("#slice"))
  tab.point_at(css("#slice"), 125.0, 53.0)
  for _ in 0..3 { tab.press("left") }
  expect [(110.0, 53.0), apex, (87.5, 204.8)].all(pixel => has_corner_at(tab, pixel))

  tab.press("space")
  tab.press("left")
  expect has_corner_at(tab, (232.0, 162.0)) and not has_corner_at(tab, (240.0, 162.0))
}

test "an arrow in the middle of a drag moves the held corner, though the pointer is on another" {
  tab = open_still_room()
  before = saved_glass(tab, :two).cut.corners
  pull(tab, "#slice", (87.5, 204.8), apex)
  tab.press("left")
  after = saved_glass(tab, :two).cut.corners
  expect after[0] == before[0] and after[2] == before[2] and lit_corner(tab) == 1
}

const first_angle = 256.0.to_radians()

fn corner_pixels(tab: BrowserTab) -> List<Point> {
  saved_glass(tab, :two).cut.outline(first_angle).map(pixel => pixel + slice.center)
}

// The corner that's painted gold to its middle.
fn lit_corner(tab: BrowserTab) -> Size? {
  wait(250ms)
  corner_pixels(tab).find_where(pixel => tab.color_at(css("#slice"), pixel.x, pixel.y).r == 240)
}

const nudges = [("left", -5.0, 0.0), ("right", 5.0, 0.0), ("up", 0.0, -5.0), ("down", 0.0, 5.0)]

type Step = point_at_corner | point_away | leave | hold | space | undo | redo

test "however a corner came to be lit, an arrow moves that one alone, and it stays lit" {
  set_time_limit(240s)
  var rng = random.new(each(1, 2, 3))
  tab = open_still_room()
  tab.click("Drop")
  tab.focus(css("#slice"))
  for _ in 0..12 {
    var is_holding = false
    for _ in 0..rng.below(4) {
      (pixels, before) = (corner_pixels(tab), lit_corner(tab))
      pixel = pixels[rng.below(pixels.size)]
      match Step.all[rng.below(Step.all.size)] {
        :point_at_corner => tab.point_at(css("#slice"), pixel.x, pixel.y)
        :point_away => tab.point_at(css("#slice"), 10.0, 10.0)
        :leave => tab.hover(css(".twist"))
        :hold => {
          pull(tab, "#slice", (pixel.x, pixel.y), (pixel.x, pixel.y))
          is_holding = true
          break
        }
        :space => {
          tab.press("space")
          expect lit_corner(tab) == (before.map(corner => (corner + 1) % pixels.size) else 0)
        }
        :undo => tab.press("ctrl+z")
        :redo => tab.press("ctrl+shift+z")
      }
    }

    corner = lit_corner(tab) else 0
    (key, x, y) = nudges[rng.below(4)]
    var expected = saved_glass(tab, :two).cut
    goal = expected.outline(first_angle)[corner] + point(x, y)
    expected.move_corner(corner, Corner.near(turned(goal, -first_angle)))
    tab.press(key)
    expect saved_glass(tab, :two).cut == expected and lit_corner(tab) == corner
    if is_holding { tab.pointer_up() }
  }
}

test "once the corner under the pointer has been cut away, the arrows move the first" {
  tab = open_still_room()
  tab.click("Drop")
  tab.focus(css("#slice"))
  tab.point_at(css("#slice"), 149.0, 69.7)
  expect lit_corner(tab) == 5
  tab.press("ctrl+z")
  expect lit_corner(tab) is none
  tab.press("left")
  expect has_corner_at(tab, (232.0, 162.0)) and lit_corner(tab) == 0
}

test "once the slice has lost the focus, the arrows move the first corner again" {
  tab = open_still_room()
  for _ in 0..2 { tab.press_in(css("#slice"), "space") }
  expect lit_corner(tab) == 1
  tab.focus("Steady")
  tab.press_in(css("#slice"), "left")
  corners = saved_glass(tab, :two).cut.corners
  expect corners.map(it => (Int(it.x), Int(it.y))) == [(1, -85), (78, 45), (-78, 45)]
}
