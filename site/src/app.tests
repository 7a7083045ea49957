import test_tabs { css, open_blank_tab, open_tab, wait }

test "the room is dim, and its window has a blue sky" with test_tabs {
  tab = open_tab("/")
  wait(100ms)
  sky = tab.color_at(css("#room"), 690.0, 200.0)
  wall = tab.color_at(css("#room"), 1100.0, 200.0)
  expect sky.b > 200 and sky.r < 150 and wall.b < 100 and wall.a == 255
}

test "the glass is turning from the start, unless less motion is preferred" with test_tabs {
  is_calm = each(false, true)
  tab = open_blank_tab()
  tab.set_reduced_motion(is_calm)
  tab.visit("/")
  tab.set_frame_rate(4)
  wait(1s)
  before = tab.color_at(css("#room"), 645.0, 273.0)
  wait(2s)
  expect (tab.color_at(css("#room"), 645.0, 273.0) == before) == is_calm
}
