import test_tabs { css, open_tab, wait }

test "the room is dim, and its window has a blue sky" with test_tabs {
  tab = open_tab("/")
  wait(100ms)
  sky = tab.color_at(css("#room"), 690.0, 200.0)
  wall = tab.color_at(css("#room"), 1100.0, 200.0)
  expect sky.b > 200 and sky.r < 150 and wall.b < 100 and wall.a == 255
}
