import test_tabs { css, wait }
import ./visitor { choose, has_corner_at, open_still_room, still, twist_of }

with test_tabs

test "winding twice stores twice the twist, in the chosen thread alone, until it's steadied" {
  tab = open_still_room()
  tab.click("Wind it up")
  tab.click("Wind it up")
  wait(2s)
  expect twist_of(tab) == "Unwinding, with 3.0 turns of twist"
  choose(tab, "1")
  expect twist_of(tab) == still
  choose(tab, "2")
  tab.click("Steady")
  wait(500ms)
  expect twist_of(tab) == still
}

test "one button winds all three" {
  tab = open_still_room()
  tab.click("Wind them all")
  wait(1250ms)
  for name in ["1", "2", "3"] {
    choose(tab, name)
    expect twist_of(tab) == "Unwinding, with 1.5 turns of twist"
  }
}

// These figures are from tracing 4,000 single rays of each color, in another program.
test "the list says where the light goes" {
  tab = open_still_room()
  expect tab.texts(css(".fates li"))
    == ["Passes through 80%", "Bounces, then out 9%", "Glances off 11%", "Fades inside 0%"]
  expect tab.bounding_box(css(".light-bar .fate-through")).width == 240.0

  // Diamond's critical angle is under 30°, so nothing can go straight through a prism of it.
  tab.click("Diamond")
  expect tab.texts(css(".fates b")) == ["0%", "77%", "22%", "1%"]
}

test "the slice and the list are of the chosen glass" {
  tab = open_still_room()
  choose(tab, "3")
  expect has_corner_at(tab, (245.1, 167.2))

  // This puts glass 3 at the angle to the sun that glass 2 began at.
  tab.click("Prism")
  tab.click("Crystal")
  tab.type("Move the sun", "-4")
  wait(250ms)
  expect tab.texts(css(".fates b")) == ["80%", "9%", "11%", "0%"]
}
