import test_tabs { wait }
import ./visitor { open_still_room }

test "the chimes are off until they're asked for" with test_tabs {
  tab = open_still_room()
  expect tab.attribute("Chimes", "aria-pressed") == "false"
  tab.click("Chimes")
  tab.click("Wind it up")
  wait(1s)
  expect tab.attribute("Chimes", "aria-pressed") == "true"
}
