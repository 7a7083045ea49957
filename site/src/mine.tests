// A cut that was made by hand stays behind the button Mine.
import test_tabs { BrowserTab, wait }
import ./visitor { apex, choices_of, has_corner_at, open_still_room, pull }

with test_tabs

const dent = (190.0, 140.0)

fn recut_by_hand(tab: BrowserTab) {
  pull(tab, "#slice", apex, dent)
  tab.pointer_up()
}

fn reload(tab: BrowserTab) {
  tab.reload()
  wait(500ms)
}

test "a hand-made cut outlasts a ready-made one and a reload, on its own hook alone" {
  tab = open_still_room()
  expect tab.is_disabled("Mine")
  recut_by_hand(tab)
  expect choices_of(tab) == "Mine Crystal"
  tab.click("Gem")
  tab.click("Diamond")
  reload(tab)
  tab.click("Mine")
  expect [dent, (87.5, 204.8), (125.2, 53.4)].all(place => has_corner_at(tab, place))
  expect choices_of(tab) == "Mine Diamond"
  tab.click("Undo")
  expect choices_of(tab) == "Gem Diamond"
  for name in ["Left", "Right"] {
    tab.click(name)
    expect tab.is_disabled("Mine")
  }
}

test "a hand-made cut outlasts a change in another tab, and either tab can hang it again" {
  set_time_limit(120s)
  first = open_still_room()
  recut_by_hand(first)
  first.click("Gem")
  second = open_still_room()
  second.click("Left")
  second.click("Diamond")
  second.click("Middle")
  for tab in [first, second] {
    expect choices_of(tab) == "Gem Crystal" and tab.is_enabled("Mine")
  }

  [first, second][each(0, 1)].click("Mine")
  for tab in [first, second] {
    expect has_corner_at(tab, dent) and choices_of(tab) == "Mine Crystal"
  }
}
