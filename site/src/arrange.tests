// While Arrange is on, glasses are carried about the window.
import test_tabs { BrowserTab, TestColor, css, role, wait }
import ./visitor {
  choose, chosen_in, drag, drawer_of, first_places, hang_up, open_still_room, place_of, places_of,
  pull, still, stirs_by_glass, stirs_in, take_down, tint_at, twist_of,
}

with test_tabs

fn press_times(tab: BrowserTab, key: Str, times: Int) {
  for _ in 0..times { tab.press_in(css("#room"), key) }
}

test "an arrow carries the chosen glass 5 cm or as far as is free, and each move is a step" {
  tab = open_still_room()
  tab.click("Arrange")
  for across in [5, 10, 15, 20, 22, 22] {
    press_times(tab, "right", 1)
    expect place_of(tab) == (across, 138)
  }

  for _ in 0..5 { tab.click("Undo") }
  expect place_of(tab) == (0, 138) and tab.is_disabled("Undo")
  press_times(tab, "left", 4)
  expect place_of(tab) == (-17, 138) and stirs_in(tab) == 1
  press_times(tab, "down", 9)
  expect place_of(tab) == (-17, 100)
  press_times(tab, "up", 1)
  expect place_of(tab) == (-17, 105)
}

test "a rainbow that's carried across the nose stirs the dog once, however fast it goes" {
  set_time_limit(240s)
  tab = open_still_room()
  take_down(tab, ["1", "2"])
  tab.click("Arrange")
  drag(tab, "#room", (618.0, 216.0), (340.0, 216.0))
  expect place_of(tab) == (-75, 168) and stirs_in(tab) == 2
  expect stirs_by_glass(tab) == [0, 1, 1, 0, 0, 0]
  drag(tab, "#room", (357.0, 216.0), (618.0, 216.0))
  expect place_of(tab) == (62, 168) and stirs_in(tab) == 2

  pull(tab, "#room", (618.0, 216.0), (618.0, 216.0))
  for x in reverse 340..618 { tab.point_at(css("#room"), F64(x), 216.0) }
  tab.pointer_up()
  expect place_of(tab) == (-75, 168) and stirs_in(tab) == 3

  // Undo and Redo don't carry the rainbow across.
  for pressed in ["Undo", "Redo"] { tab.click(pressed) }
  expect place_of(tab) == (-75, 168) and stirs_in(tab) == 3
}

test "a glass whose place is taken hangs at the nearest free one, until that's undone" {
  set_time_limit(120s)
  tab = open_still_room()
  take_down(tab, ["2"])
  hang_up(tab, ["4"])
  tab.click("Arrange")
  press_times(tab, "down", 10)
  expect place_of(tab) == (0, 145)
  hang_up(tab, ["2"])
  expect places_of(tab)[..4] == [(-62, 160), (-22, 100), (62, 168), (0, 145)]
  tab.click("Undo")
  expect drawer_of(tab) == "2 5 6"
  for _ in 0..10 { tab.click("Undo") }
  hang_up(tab, ["2"])
  expect places_of(tab) == first_places and drawer_of(tab) == "5 6"
}

test "a carried glass goes on turning, and with Arrange off a drag winds it where it hangs" {
  tab = open_still_room()
  for key in ["w", "1", "w"] { tab.press(key) }
  wait(2s)
  tab.click("Arrange")
  drag(tab, "#room", (500.0, 273.0), (500.0, 700.0))
  expect chosen_in(tab) == "2" and place_of(tab) == (0, 100)
  for number in ["1", "2"] {
    choose(tab, number)
    expect twist_of(tab) == "Unwinding, with 1.4 turns of twist"
  }

  for pressed in ["Take down", "Hang up"] { tab.click(pressed) }
  expect twist_of(tab) == still
  choose(tab, "1")
  expect twist_of(tab) == "Unwinding, with 1.4 turns of twist"

  tab.click("Arrange")
  pull(tab, "#room", (500.0, 345.0), (700.0, 345.0))
  wait(1s)
  expect twist_of(tab) == "In your hand, with 1.4 turns of twist" and place_of(tab) == (0, 100)
}

test "a drag slides round another glass as one step, and one that ends where it began is none" {
  tab = open_still_room()
  tab.click("Arrange")
  pull(tab, "#room", (510.0, 290.0), (510.0, 350.0))
  tab.point_at(css("#room"), 510.0, 290.0)
  tab.pointer_up()
  expect tab.is_disabled("Undo")

  // This is to (73, 138), which is only 32 cm from glass 3.
  drag(tab, "#room", (500.0, 273.0), (639.0, 273.0))
  expect places_of(tab)[..3] == [(-62, 160), (73, 119), (62, 168)]
  tab.click("Undo")
  expect chosen_in(tab) == "2" and place_of(tab) == (0, 138) and tab.is_disabled("Undo")
}

test "turning Arrange off in the middle of a carry sets the glass down, as one step" {
  tab = open_still_room()
  tab.click("Arrange")
  expect tab.texts(css(".title p")) == ["Drag a glass to carry it to a new place."]
  pull(tab, "#room", (500.0, 273.0), (500.0, 311.0))
  tab.press_in("Arrange", "space")
  tab.point_at(css("#room"), 500.0, 400.0)
  tab.pointer_up()
  expect twist_of(tab) == still and place_of(tab) == (0, 118)
  expect tab.texts(css(".title p")) == ["Drag a glass sideways to wind it up, then let go."]
  tab.click("Undo")
  expect place_of(tab) == (0, 138) and tab.is_disabled("Undo")
}

test "a glass's thread, number and light go with it, and Tickle aims from there" {
  tab = open_still_room()
  gold = TestColor { r: 255, g: 217, b: 138, a: 255 }
  expect tab.color_at(css("#room"), 484.0, 273.0) != gold
  tab.click("Arrange")
  wait(250ms)
  expect tab.color_at(css("#room"), 484.0, 273.0) == gold
  expect tab.color_at(css("#room"), 602.0, 216.0) == TestColor { r: 59, g: 47, b: 85, a: 255 }
  expect tint_at(tab, 503.0, 45.0) == "red" and tint_at(tab, 408.0, 45.0) == "dim"

  drag(tab, "#room", (500.0, 273.0), (405.0, 345.0))
  wait(250ms)
  expect place_of(tab) == (-50, 100) and tab.color_at(css("#room"), 389.0, 345.0) == gold
  expect tint_at(tab, 503.0, 45.0) == "dim" and tint_at(tab, 408.0, 45.0) == "red"

  // From here only a thin white patch can reach the nose, and it lands on its very middle.
  expect tab.color_at(css("#room"), 272.0, 676.0).r < 50 and stirs_in(tab) == 1
  tab.click("Tickle")
  wait(1s)
  expect tab.color_at(css("#room"), 272.0, 676.0).r > 90 and stirs_in(tab) == 2
}

test "a place outlasts a reload, but Arrange doesn't, and Help explains it" {
  tab = open_still_room()
  tab.click("Arrange")
  press_times(tab, "down", 1)
  tab.reload()
  expect place_of(tab) == (0, 133) and not tab.is_checked("Arrange")
  tab.resize(390, 700)
  tab.click("Help")
  expect tab.bounding_box(css(".help h2")).y > 0.0
  expect tab.has_text(role(:dialog), "While Arrange is on, a drag carries a glass")
}
