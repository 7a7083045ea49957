// Glasses go into the drawer, and come back out.
import test_tabs { css, wait }
import ./rules/pendant { Hook }
import ./visitor {
  apex, choices_of, choose, dent, drag, drawer_of, first_places, hang_up, has_corner_at,
  open_still_room, place_of, places_of, pull, recut_by_hand, still, stirs_by_glass, stirs_in,
  store_places, take_down, tint_at, twist_of,
}

with test_tabs

test "there are six glasses, and the last three start in the drawer" {
  tab = open_still_room()
  expect drawer_of(tab) == "4 5 6" and places_of(tab) == first_places
  for (number, choices) in [("4", "Gem Diamond"), ("5", "Drop Crystal"), ("6", "Prism Glass")] {
    choose(tab, number)
    expect choices_of(tab) == choices and twist_of(tab) == "In the drawer"
    expect tab.is_visible("No light reaches it in the drawer.") and tab.count(css(".fates")) == 0
  }
}

test "a glass's light goes and comes back with it, and a patch that lands on the nose arrives" {
  tab = open_still_room()
  expect stirs_by_glass(tab) == [0, 1, 0, 0, 0, 0]
  take_down(tab, ["2"])
  wait(250ms)
  expect tab.texts(css(".own-stirs")) == ["It has stirred her 1 time"]
  expect stirs_in(tab) == 1 and tint_at(tab, 260.0, 676.0) == "dim" and drawer_of(tab) == "2 4 5 6"
  tab.click("Hang up")
  wait(250ms)
  expect stirs_in(tab) == 2 and tint_at(tab, 260.0, 676.0) == "green"
  for _ in 0..2 { tab.click("Undo") }
  expect stirs_in(tab) == 3 and drawer_of(tab) == "4 5 6" and tab.is_disabled("Undo")
  expect stirs_by_glass(tab) == [0, 3, 0, 0, 0, 0]
}

test "all six can be hung and wound, their stirs add up, and they hang there in every tab" {
  set_time_limit(240s)
  tab = open_still_room()
  hang_up(tab, ["4", "5", "6"])
  expect drawer_of(tab) == "" and places_of(tab) == first_places
  tab.click("Wind them all")
  wait(1250ms)
  for hook in Hook.all {
    tab.press(hook.label)
    expect twist_of(tab) == "Unwinding, with 1.5 turns of twist"
  }

  wait(29s)
  stirs = stirs_by_glass(tab)
  expect stirs.all(it => it > 5) and stirs.sum() == stirs_in(tab)
  tab.reload()
  for checked in [tab, open_still_room()] {
    expect drawer_of(checked) == "" and places_of(checked) == first_places
  }
}

test "an empty window has no rainbows, and nothing can be done to a glass in the drawer" {
  set_time_limit(120s)
  tab = open_still_room()
  take_down(tab, ["1", "3", "2"])
  saved = tab.stored(:local, "glass")
  for key in ["w", "t", "e"] { tab.press(key) }
  tab.click("Wind them all")
  tab.press_in(css("#slice"), "left")
  recut_by_hand(tab)
  drag(tab, "#room", (500.0, 270.0), (700.0, 270.0))
  wait(1s)
  expect ["Wind it up", "Steady", "Tickle", "Gem", "Mine", "Diamond"].all(it => tab.is_disabled(it))
  expect tab.stored(:local, "glass") == saved
    and stirs_in(tab) == 1
    and tab.count(css(".toast")) == 0

  // The brightest rainbows were here.
  for (x, y) in [(260.0, 676.0), (828.0, 577.0)] { expect tint_at(tab, x, y) == "dim" }
  tab.click("Hang up")
  expect has_corner_at(tab, apex) and twist_of(tab) == still
}

test "a whirling glass comes back still, at the angle that it was taken down at" {
  tab = open_still_room()

  // A pull of 200 twists it by 9 radians, which takes the apex to this pixel.
  pull(tab, "#room", (500.0, 270.0), (700.0, 270.0))
  wait(1s)
  tab.press_in("Take down", "enter")
  tab.pointer_up()
  wait(2s)
  tab.click(each("Hang up", "Undo"))
  wait(1s)
  expect twist_of(tab) == still and has_corner_at(tab, (79.4, 84.2))
}

test "the drawer outlasts a reload, and another tab can hang a glass up with its cuts" {
  set_time_limit(120s)
  first = open_still_room()
  recut_by_hand(first)
  first.click("Gem")
  first.click("Take down")
  first.reload()
  expect drawer_of(first) == "2 4 5 6"
  second = open_still_room()
  second.click("Hang up")
  for tab in [first, second] {
    expect drawer_of(tab) == "4 5 6"
      and choices_of(tab) == "Gem Crystal"
      and place_of(tab) == (0, 138)
  }

  first.click("Mine")
  expect has_corner_at(first, dent)
}

const crowded: List<(Int, Int)> = [(-38, 175), (-38, 125), (38, 175), (38, 125)]

test "with no room a glass stays in the drawer, and the page says so" {
  tab = open_still_room()
  store_places(tab, crowded)
  hang_up(tab, ["5"])
  expect tab.is_visible("There's no room. Move a glass first.")
  expect drawer_of(tab) == "5 6" and tab.is_disabled("Undo")
  take_down(tab, ["2"])
  hang_up(tab, ["5"])
  expect drawer_of(tab) == "2 6" and place_of(tab) == (-35, 100)
}
