// What one tab does about the changes that are made in another.
import test_tabs { css }
import ./visitor {
  apex, choices_of, choose, dent, drag, drawer_of, hang_up, has_corner_at, open_still_room,
  place_of, places_of, pull, recut_by_hand, reload, saved_glass, store_places, twist_of,
}

with test_tabs

test "two tabs keep each other's cuts, even in the middle of a drag" {
  (first, second) = (open_still_room(), open_still_room())
  first.click("Diamond")
  pull(first, "#slice", apex, dent)
  second.click("Gem")
  first.point_at(css("#slice"), 200.0, 100.0)
  first.pointer_up()
  expect (choices_of(first), choices_of(second)) == ("Gem Diamond", "Gem Diamond")
  expect first.is_disabled("Undo")
}

test "another tab's change ends a drag, so two glasses can't be carried to one place" {
  set_time_limit(120s)
  (first, second) = (open_still_room(), open_still_room())
  for tab in [first, second] { tab.click("Arrange") }
  pull(first, "#room", (500.0, 273.0), (500.0, 164.0))
  expect place_of(first) == (0, 195)
  drag(second, "#room", (618.0, 216.0), (500.0, 164.0))
  first.point_at(css("#room"), 502.0, 164.0)
  first.pointer_up()
  for tab in [first, second] {
    expect places_of(tab)[..3] == [(-62, 160), (0, 138), (0, 195)]
  }
}

test "a hand-made cut outlasts a change in another tab, and either tab can hang it again" {
  set_time_limit(120s)
  first = open_still_room()
  recut_by_hand(first)
  first.click("Gem")
  second = open_still_room()
  choose(second, "1")
  second.click("Diamond")
  choose(second, "2")
  for tab in [first, second] {
    expect choices_of(tab) == "Gem Crystal" and tab.is_enabled("Mine")
  }

  [first, second][each(0, 1)].click("Mine")
  for tab in [first, second] {
    expect has_corner_at(tab, dent) and choices_of(tab) == "Mine Crystal"
  }
}

// A tab that's frozen in the background isn't told what the others save. The rest test that.
test "a tab that missed a move hangs a glass clear of it" {
  tab = open_still_room()
  store_places(tab, [(-62, 160), (0, 160), (62, 168)], is_heard: false)
  hang_up(tab, ["4"])
  expect places_of(tab)[..4] == [(-62, 160), (0, 160), (62, 168), (-30, 200)]
}

test "a tab that missed a move can't carry a glass, or undo one, to where another now hangs" {
  tab = open_still_room()
  tab.click("Arrange")
  tab.press_in(css("#room"), "down")
  store_places(tab, [(-62, 160), (0, 133), (0, 183)], is_heard: false)
  tab.press(each("up", "ctrl+z"))
  expect places_of(tab)[..3] == [(-62, 160), (0, 133), (0, 183)]
}

test "a tab that missed a Take down can't change that glass, but keeps a cut made by hand" {
  tab = open_still_room()
  store_places(tab, [(-62, 160)], is_heard: false)
  (pressed, choices) =
    each(("Gem", "Prism Crystal"), ("Diamond", "Prism Crystal"), ("", "Mine Crystal"))
  if pressed == "" { tab.press_in(css("#slice"), "up") } else { tab.click(pressed) }
  expect twist_of(tab) == "In the drawer" and choices_of(tab) == choices
}

test "a tab that missed a Take down copies neither to that glass nor from it" {
  tab = open_still_room()
  store_places(tab, [(-62, 160), (0, 138)], is_heard: false)
  (source, first) = each(("2", "Prism Crystal"), ("3", "Kite Crystal"))
  choose(tab, source)
  tab.press("c")
  for (number, choices) in [("1", first), ("2", "Prism Crystal"), ("3", "Wedge Glass")] {
    choose(tab, number)
    expect choices_of(tab) == choices and drawer_of(tab) == "3 4 5 6"
  }
}

test "nothing that's pressed in a tab that missed a newer cut can lose it" {
  set_time_limit(120s)
  tab = open_still_room()
  tab.press_in(css("#slice"), "up")
  for name in ["Kite", "Mine", "Glass", "Undo"] { tab.click(name) }
  (earlier, pressed) = each(
    ("Crystal", "Gem"),
    ("Crystal", "Diamond"),
    ("Crystal", "Undo"),
    ("Crystal", "Redo"),
    ("Wedge", "Mine"),
  )
  tab.click(earlier)

  other = open_still_room(browser: "other")
  recut_by_hand(other)
  other.click("Drop")
  tab.store(:local, "glass", other.stored(:local, "glass"), is_heard: false)
  other.close()

  tab.click(pressed)
  reload(tab)
  tab.click("Mine")
  expect has_corner_at(tab, dent)
}

test "a copy in a tab that missed a newer cut leaves that cut behind Mine" {
  tab = open_still_room()
  choose(tab, "3")
  tab.press_in(css("#slice"), "up")

  other = open_still_room(browser: "other")
  choose(other, "3")
  other.press_in(css("#slice"), "up")
  choose(other, "2")
  recut_by_hand(other)
  tab.store(:local, "glass", other.stored(:local, "glass"), is_heard: false)
  other.close()

  tab.press("c")
  reload(tab)
  expect saved_glass(tab, :two) == saved_glass(tab, :three)
  tab.click("Mine")
  expect has_corner_at(tab, dent)
}
