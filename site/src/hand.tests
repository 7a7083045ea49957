import test_tabs { css, wait }
import ./visitor { chosen_in, open_still_room, pull, twist_of }

with test_tabs

test "dragging a glass winds its thread, and letting go spins it there and back" {
  set_time_limit(120s)
  tab = open_still_room()

  // A pull of 200 twists it by 9 radians.
  pull(tab, "#room", (500.0, 270.0), (700.0, 270.0))
  wait(3s)
  expect twist_of(tab) == "In your hand, with 1.4 turns of twist"
  tab.pointer_up()
  wait(500ms)
  expect twist_of(tab) == "Unwinding, with 1.4 turns of twist"
  wait(11s)
  expect twist_of(tab) == "Slowing, with 1.0 turns of twist"
  wait(1250ms)
  expect twist_of(tab) == "Unwinding, with 1.0 turns of twist"
}

test "a drag that starts away from the glass does nothing" {
  tab = open_still_room()
  pull(tab, "#room", (500.0, 450.0), (620.0, 220.0))
  wait(1s)
  expect twist_of(tab) == "Hanging still, with 0.0 turns of twist"
}

test "a second finger doesn't disturb a drag, and an interrupted touch lets go" {
  tab = open_still_room()
  tab.finger_down(css("#room"), 382.0, 100.0)
  tab.finger_move(css("#room"), 182.0, 100.0)
  tab.finger_down(css("#room"), 618.0, 220.0, finger: 2)
  tab.finger_move(css("#room"), 640.0, 220.0, finger: 2)
  tab.finger_up(finger: 2)
  wait(2s)
  expect twist_of(tab) == "In your hand, with 1.4 turns of twist"
  tab.cancel_touch()
  wait(500ms)
  expect twist_of(tab) == "Unwinding, with 1.4 turns of twist"
}

test "only the main button catches a glass" {
  tab = open_still_room()
  tab.point_at(css("#room"), 382.0, 230.0)
  tab.right_click(css("#room"))
  expect chosen_in(tab) == "2"
}
