import test_tabs { css, wait }
import ./visitor { open_still_room, tint_at, twist_of }

with test_tabs

const still = "Hanging still, with 0.0 turns of twist"

test "winding twice stores twice the twist, in the chosen thread alone, until it's steadied" {
  tab = open_still_room()
  tab.click("Wind it up")
  tab.click("Wind it up")
  wait(2s)
  expect twist_of(tab) == "Unwinding, with 3.0 turns of twist"
  tab.click("Left")
  expect twist_of(tab) == still
  tab.click("Middle")
  tab.click("Steady")
  wait(500ms)
  expect twist_of(tab) == still
}

test "one button winds all three" {
  tab = open_still_room()
  tab.click("Wind all three")
  wait(1250ms)
  for name in ["Left", "Middle", "Right"] {
    tab.click(name)
    expect twist_of(tab) == "Unwinding, with 1.5 turns of twist"
  }
}
