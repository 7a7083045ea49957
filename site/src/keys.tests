import test_tabs { css, role, wait }
import ./visitor {
  apex, choices_of, has_corner_at, open_still_room, place_of, pull, still, stirs_in, twist_of,
}

with test_tabs

test "choosing another glass in the middle of a drag lets go of the first" {
  tab = open_still_room()
  pull(tab, "#room", (500.0, 270.0), (700.0, 270.0))
  tab.press("3")
  tab.point_at(css("#room"), 900.0, 270.0)
  wait(1250ms)
  expect twist_of(tab) == still
  tab.press("2")
  expect twist_of(tab) == "Unwinding, with 1.4 turns of twist"
}

test "the help lists the keys" {
  tab = open_still_room()
  tab.click("Help")
  expect tab.has_text(role(:dialog), "Tickle the dog's nose")
  for way in ["clockwise", "counterclockwise"] {
    expect tab.has_text(role(:dialog), "Turn it 1° {way}")
  }

  tab.press("escape")
  expect tab.count(role(:dialog)) == 0
}

test "the help has one row for the keys 1 to 6, and all of it shows in a window of 1340 by 856" {
  tab = open_still_room()
  tab.click("Help")
  wait(500ms)
  expect tab.texts(css(".help dt")).filter(it => it.starts_with("Choose")) == ["Choose a glass"]
  expect tab.texts(css(".help dd"))[..8] == ["1 to 6", "W", "A", "S", "E", "Q", "T", "C"]
  expect tab.texts(css(".help dt"))[7] == "Copy it to all the hanging glasses"

  // The button stays in view over whatever doesn't fit, and its shadow reaches 8 pixels above it.
  last = tab.bounding_boxes(css(".help > p")).last() else panic("the help has paragraphs")
  button = tab.bounding_box("Back to the room")
  expect tab.bounding_box(css(".help h2")).y >= tab.bounding_box(role(:dialog)).y
  expect last.y + last.height <= button.y - 8.0 and button.y + button.height <= 856.0
}

test "W winds the glass, and S steadies it" {
  tab = open_still_room()
  tab.press("w")
  wait(1250ms)
  expect twist_of(tab) == "Unwinding, with 1.5 turns of twist"
  tab.press("s")
  wait(250ms)
  expect twist_of(tab) == still
}

test "A winds every glass that's hanging" {
  tab = open_still_room()
  tab.press("a")
  wait(1250ms)
  for number in ["1", "2", "3"] {
    tab.press(number)
    expect twist_of(tab) == "Unwinding, with 1.5 turns of twist"
  }

  tab.press("4")
  expect twist_of(tab) == "In the drawer"
}

test "an arrow does nothing with Alt, Ctrl or Meta, but works with Shift" {
  tab = open_still_room()
  tab.click("Arrange")
  for canvas in ["#room", "#slice"] {
    for held in ["alt", "ctrl", "meta"] { tab.press_in(css(canvas), "{held}+down") }
  }

  expect place_of(tab) == (0, 138) and choices_of(tab) == "Prism Crystal"
  expect has_corner_at(tab, apex) and tab.is_disabled("Undo")
  tab.press_in(css("#room"), "shift+down")
  expect place_of(tab) == (0, 133)
  tab.press_in(css("#slice"), "shift+left")
  expect has_corner_at(tab, (232.0, 162.0)) and choices_of(tab) == "Mine Crystal"
}

test "E and Q turn the glass a degree a press, past the dog and back, with nothing to undo" {
  set_time_limit(240s)
  tab = open_still_room()
  expect stirs_in(tab) == 1
  for _ in 0..90 { tab.press("e") }
  wait(1s)
  expect has_corner_at(tab, (128.2, 227.3))
  expect stirs_in(tab) == 2

  for _ in 0..90 { tab.press("q") }
  wait(1s)
  expect has_corner_at(tab, apex) and tab.is_disabled("Undo")
  expect stirs_in(tab) == 4
}

test "a held key's repeats turn the chosen glass alone, wherever the focus is" {
  set_time_limit(120s)
  tab = open_still_room()
  tab.press("3")
  tab.focus(each(css("#slice"), "Move the sun"))
  tab.key_down("e")
  for _ in 0..9 { tab.key_repeat("e") }
  tab.key_up("e")

  // This corner was at (245.1, 167.2).
  expect has_corner_at(tab, (239.0, 183.3))
  tab.press("2")
  expect has_corner_at(tab, apex)
}

test "E held for 10 repeats turns the glass 11°" {
  set_time_limit(120s)
  tab = open_still_room()
  tab.key_down("e")
  for _ in 0..10 { tab.key_repeat("e") }
  tab.key_up("e")
  expect has_corner_at(tab, (231.6, 178.0))
  for _ in 0..11 { tab.press("q") }
  expect has_corner_at(tab, apex)
}

test "every repeat of a held arrow counts" {
  tab = open_still_room()
  tab.click("Arrange")
  tab.focus(css("#room"))
  tab.key_down("down")
  for _ in 0..3 { tab.key_repeat("down") }
  expect place_of(tab) == (0, 118)
}

test "Q lets the twist out of a whirling glass" {
  tab = open_still_room()
  tab.press("w")
  wait(2s)
  tab.press("q")
  wait(500ms)
  expect twist_of(tab) == still
}
