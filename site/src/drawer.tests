// Glasses go into the drawer, and come back out.
import test_tabs { css }
import ./visitor {
  choices_of, choose, drawer_of, first_places, open_still_room, places_of, twist_of,
}

with test_tabs

test "there are six glasses, and the last three start in the drawer" {
  tab = open_still_room()
  expect drawer_of(tab) == "4 5 6" and places_of(tab) == first_places
  for (number, choices) in [("4", "Gem Diamond"), ("5", "Drop Crystal"), ("6", "Prism Glass")] {
    choose(tab, number)
    expect choices_of(tab) == choices and twist_of(tab) == "In the drawer"
    expect tab.is_visible("No light reaches it in the drawer.") and tab.count(css(".fates")) == 0
  }
}
