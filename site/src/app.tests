import test_tabs { css, wait }
import ./visitor { chosen_in, open_still_room, pull, tint_at, twist_of }

with test_tabs

test "on a phone the page fits, and the room is drawn and dragged to scale" {
  tab = open_still_room()
  tab.resize(400, 800, pixel_ratio: 2.0)
  wait(250ms)
  expect not tab.overflows_horizontally(css("html"))

  scale = tab.bounding_box(css("#room")).width / 1000.0
  expect tint_at(tab, 828.0 * scale, 597.0 * scale) == "red"
  pull(tab, "#room", (618.0 * scale, 90.0), (418.0 * scale, 90.0))
  wait(1s)
  expect chosen_in(tab) == "3"
  expect twist_of(tab) == "In your hand, with 1.4 turns of twist"
}

test "nothing breaks when things are pressed at random" {
  set_time_limit(240s)
  open_still_room().run_random_steps(30)
}
