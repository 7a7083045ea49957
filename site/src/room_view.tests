import test_tabs { BrowserTab, TestColor, css, open_blank_tab, wait }
import ./visitor { enter_room, open_still_room, stirs_in, tint_at }

with test_tabs

test "the room is dim, and its window has a blue sky" {
  tab = open_still_room()
  sky = tab.color_at(css("#room"), 550.0, 200.0)
  wall = tab.color_at(css("#room"), 960.0, 200.0)
  expect sky.b > 200 and sky.r < 150 and wall.b < 100 and wall.a == 255
}

test "the glass is turning from the start, unless less motion is preferred" {
  is_calm = each(false, true)
  tab = open_blank_tab()
  tab.set_reduced_motion(is_calm)
  enter_room(tab)
  before = tab.color_at(css("#room"), 505.0, 273.0)
  wait(2s)
  expect (tab.color_at(css("#room"), 505.0, 273.0) == before) == is_calm
}

test "the prism's colors land where Snell's law puts them" {
  // The sun meets a face at 56°, so red, green and violet are turned by 42.9°, 51.1° and 63.0°.
  // They land 1.595 m from under the prism, which is at these pixels.
  tab = open_still_room()
  expect tint_at(tab, 828.0, 597.0) == "red"
  expect tint_at(tab, 828.0, 577.0) == "green"
  expect tint_at(tab, 816.0, 550.0) == "blue"
  expect tint_at(tab, 830.0, 625.0) == "dim"
}

test "a rainbow that's drawn on the nose stirs the dog once, however long it stays" {
  tab = open_still_room()
  expect tint_at(tab, 260.0, 676.0) == "green"
  expect stirs_in(tab) == 1
  wait(10s)
  expect tint_at(tab, 260.0, 676.0) == "green"
  expect stirs_in(tab) == 1
}

test "moving the sun takes the rainbow off the nose, and its return is a new stir" {
  tab = open_still_room()
  expect tab.color_at(css("#room"), 372.0, 140.0).r > 250

  tab.type("Move the sun", "0")
  wait(250ms)
  expect tab.color_at(css("#room"), 512.0, 140.0).r > 250

  // A thin white patch, which has bounced once in the prism, has come to the nose's other side.
  expect tint_at(tab, 260.0, 676.0) == "dim"
  expect stirs_in(tab) == 2
  tab.type("Move the sun", "-20")
  wait(250ms)
  expect tint_at(tab, 260.0, 676.0) == "green"
  expect stirs_in(tab) == 3
}

test "a rainbow that loses some colors on its way off the nose stirs the dog when it comes back" {
  tab = open_still_room()
  tab.click("Tickle")
  wait(500ms)

  // The rainbow's red end is on the nose at -11. At 1 it's half a meter off, and has two colors.
  for (sun, tint, stirs) in [("-11", "red", 2), ("1", "dim", 2), ("-11", "red", 3)] {
    tab.type("Move the sun", sun)
    wait(2s)
    expect tint_at(tab, 255.0, 668.0) == tint
    expect stirs_in(tab) == stirs
  }
}

test "a stir shows as a twitch, and then the dog settles" {
  tab = open_still_room()
  tab.type("Move the sun", "0")
  wait(500ms)
  wagging = tip_of_tail(tab)
  wait(1500ms)
  at_rest = tip_of_tail(tab)
  wait(500ms)
  expect wagging != at_rest and tip_of_tail(tab) == at_rest
}

fn tip_of_tail(tab: BrowserTab) -> List<TestColor> {
  [733.0, 741.0, 749.0].map(y => tab.color_at(css("#room"), 705.0, y))
}

test "the paw, the ear, the eye and the head each move in their own twitch" {
  set_time_limit(240s)
  tab = open_still_room()
  var moved = List<Text>()

  // Each move of the sun is one stir. The page opened with the first.
  for stir in 1..=11 {
    tab.type("Move the sun", if stir % 2 == 1 { "0" } else { "-20" })
    wait(500ms)
    if stir is not 2 | 3 | 4 | 11 { continue }
    twitching = dog_parts.map(((_, x, y)) => colors_down_from(tab, x, y))
    wait(2s)
    for i, (name, x, y) in dog_parts {
      if colors_down_from(tab, x, y) != twitching[i] { moved.push("{stir} {name}") }
    }
  }

  expect moved == ["2 paw", "3 ear", "4 eye", "11 ear", "11 eye", "11 head"]
}

const dog_parts: List<(Text, F64, F64)> = [
  ("paw", 390.0, 738.0), ("ear", 436.0, 682.0), ("eye", 380.0, 634.0), ("head", 372.0, 590.0),
]

fn colors_down_from(tab: BrowserTab, x: F64, y: F64) -> List<TestColor> {
  [0.0, 4.0, 8.0].map(down => tab.color_at(css("#room"), x, y + down))
}

test "a word floats up from the nose, and fades" {
  tab = open_still_room()
  wait(1s)
  for pressed in ["Take down", "Hang up"] { tab.click(pressed) }

  // It starts at the next frame. Half a second later its middle is at (258, 596).
  wait(750ms)
  expect has_word_at(tab, 258.0, 596.0)
  wait(1s)
  expect not has_word_at(tab, 258.0, 596.0)
}

fn has_word_at(tab: BrowserTab, x: F64, y: F64) -> Bool {
  List.filled_by(20, i => tab.color_at(css("#room"), x - 10.0 + F64(i), y)).any(it => it.r > 180)
}

test "a glint is bright and warm, as sunlight is" {
  tab = open_still_room()
  for (x, y) in [(30.0, 321.0), (150.0, 288.0), (818.0, 138.0), (849.0, 133.0)] {
    pixel = tab.color_at(css("#room"), x, y)
    expect pixel.r > 240 and pixel.g > 220 and pixel.r - pixel.b > 25
  }
}
