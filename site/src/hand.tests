import test_tabs { css, wait }
import ./visitor {
  apex, choices_of, chosen_in, dent, has_corner_at, open_still_room, pull, still, twist_of,
}

with test_tabs

test "dragging a glass winds its thread, and letting go spins it there and back" {
  set_time_limit(120s)
  tab = open_still_room()

  // A pull of 200 twists it by 9 radians.
  pull(tab, "#room", (500.0, 270.0), (700.0, 270.0))
  wait(3s)
  expect twist_of(tab) == "In your hand, with 1.4 turns of twist"
  tab.pointer_up()
  wait(500ms)
  expect twist_of(tab) == "Unwinding, with 1.4 turns of twist"
  wait(11s)
  expect twist_of(tab) == "Slowing, with 1.0 turns of twist"
  wait(1250ms)
  expect twist_of(tab) == "Unwinding, with 1.0 turns of twist"
}

test "a drag that starts away from the glass does nothing" {
  tab = open_still_room()
  pull(tab, "#room", (500.0, 450.0), (620.0, 220.0))
  wait(1s)
  expect twist_of(tab) == still
}

test "a second finger doesn't disturb a drag, and an interrupted touch lets go" {
  tab = open_still_room()
  tab.finger_down(css("#room"), 382.0, 100.0)
  tab.finger_move(css("#room"), 182.0, 100.0)
  tab.finger_down(css("#room"), 618.0, 220.0, finger: 2)
  tab.finger_move(css("#room"), 640.0, 220.0, finger: 2)
  tab.finger_up(finger: 2)
  wait(2s)
  expect twist_of(tab) == "In your hand, with 1.4 turns of twist"
  tab.cancel_touch()
  wait(500ms)
  expect twist_of(tab) == "Unwinding, with 1.4 turns of twist"
}

test "only the main button catches a glass" {
  tab = open_still_room()
  tab.point_at(css("#room"), 382.0, 230.0)
  tab.right_click(css("#room"))
  expect chosen_in(tab) == "2"
}

test "S ends a drag that's turning the glass" {
  tab = open_still_room()
  tab.point_at(css("#slice"), 150.0, 270.0)
  tab.pointer_down()
  tab.press("s")
  tab.point_at(css("#slice"), 280.0, 140.0)
  wait(1s)
  expect has_corner_at(tab, apex)
}

test "leaving the tab finishes a corner's drag where it is, as one step" {
  tab = open_still_room()
  pull(tab, "#slice", apex, dent)
  tab.hide()
  tab.show()
  tab.point_at(css("#slice"), 200.0, 100.0)
  tab.pointer_up()
  expect has_corner_at(tab, dent) and choices_of(tab) == "Mine Crystal"
  tab.click("Undo")
  expect choices_of(tab) == "Prism Crystal" and tab.is_disabled("Undo")
}
