// A tooltip never costs a click.
import test_tabs { css, wait }
import ./visitor { choices_of, choose, open_still_room }

with test_tabs

test "one click copies, coming straight down from Undo's or Redo's tooltip" {
  tab = open_still_room()
  from = each("Undo", "Redo")
  tab.click("Kite")
  if from == "Redo" {
    for pressed in ["Gem", "Undo"] { tab.click(pressed) }
  }

  (start, goal) = (tab.bounding_box(from), tab.bounding_box("Copy to all"))
  tab.hover(from)
  wait(1s)
  expect tab.bounding_box(css("[role=tooltip]")).overlaps(goal)
  for y in 592..=630 by 2 {
    tab.point_at(css("body"), start.x + start.width / 2.0, F64(y))
  }

  tab.pointer_down()
  tab.pointer_up()
  choose(tab, "3")
  expect choices_of(tab) == "Kite Crystal"
}
