import test_tabs { css, role, wait }
import ./visitor { choices_of, has_corner_at, open_still_room, pull, twist_of }

with test_tabs

test "the keys pick a corner and move it across the screen, whichever way the glass faces" {
  tab = open_still_room()

  // The fourth press comes back round to the first corner, which is at (237.3, 161.8).
  for _ in 0..4 { tab.press_in(css("#slice"), "space") }
  for key in ["left", "left", "left", "up", "up"] { tab.press(key) }
  expect has_corner_at(tab, (222.3, 151.8))
  for _ in 0..5 { tab.press("ctrl+z") }
  expect choices_of(tab) == "Prism Crystal"
}

test "the arrows still work once the picked corner has been cut away" {
  tab = open_still_room()
  tab.click("Drop")
  for _ in 0..6 { tab.press_in(css("#slice"), "space") }
  tab.press("ctrl+z")
  tab.press("down")
  expect choices_of(tab) == "Mine Crystal"
}

test "choosing another glass in the middle of a drag lets go of the first" {
  tab = open_still_room()
  pull(tab, "#room", (500.0, 270.0), (700.0, 270.0))
  tab.press("3")
  tab.point_at(css("#room"), 900.0, 270.0)
  wait(1250ms)
  expect twist_of(tab) == "Hanging still, with 0.0 turns of twist"
  tab.press("2")
  expect twist_of(tab) == "Unwinding, with 1.4 turns of twist"
}

test "the help lists the keys" {
  tab = open_still_room()
  tab.click("Help")
  expect tab.has_text(role(:dialog), "Tickle the dog's nose")
  tab.press("escape")
  expect tab.count(role(:dialog)) == 0
}

test "W winds the glass, and S steadies it" {
  tab = open_still_room()
  tab.press("w")
  wait(1250ms)
  expect twist_of(tab) == "Unwinding, with 1.5 turns of twist"
  tab.press("s")
  wait(250ms)
  expect twist_of(tab) == "Hanging still, with 0.0 turns of twist"
}
