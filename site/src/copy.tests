// Copy to all makes the other hanging glasses like the chosen one.
import test_tabs { BrowserTab, css, wait }
import ./rules/pendant { Hook }
import ./visitor {
  apex, choices_of, choose, chosen_in, dent, drawer_of, first_places, hang_up, has_corner_at,
  open_still_room, place_of, places_of, pull, recut_by_hand, saved_glass, stirs_by_glass, stirs_in,
  take_down, twist_of,
}

with test_tabs

const first_choices: List<Text> = [
  "Kite Crystal", "Prism Crystal", "Wedge Glass", "Gem Diamond", "Drop Crystal", "Prism Glass",
]

const three_prisms: List<Text> = [
  "Prism Crystal", "Prism Crystal", "Prism Crystal", "Gem Diamond", "Drop Crystal", "Prism Glass",
]

// This goes through the keys, and ends with glass 6 chosen.
fn choices_by_glass(tab: BrowserTab) -> List<Text> {
  Hook.all.map(hook => {
    tab.press(hook.label)
    choices_of(tab)
  })
}

test "the hanging glasses take the chosen one's cut and material, and the drawer is left out" {
  tab = open_still_room()
  tab.click("Copy to all")
  expect chosen_in(tab) == "2" and tab.is_disabled("Copy to all") and stirs_in(tab) == 2
  expect choices_by_glass(tab) == three_prisms and places_of(tab) == first_places
  expect stirs_by_glass(tab) == [0, 1, 1, 0, 0, 0]
  hang_up(tab, ["4"])
  expect choices_of(tab) == "Gem Diamond" and tab.is_enabled("Copy to all")
}

test "a copy is one step to undo and to redo, and the same glass stays chosen" {
  tab = open_still_room()
  for _ in 0..2 { tab.press("c") }
  tab.click("Undo")
  expect chosen_in(tab) == "2" and tab.is_disabled("Undo")
  expect choices_by_glass(tab) == first_choices
  tab.click("Redo")
  expect chosen_in(tab) == "6" and choices_by_glass(tab) == three_prisms
  expect stirs_in(tab) == 3 and stirs_by_glass(tab) == [0, 1, 2, 0, 0, 0]
}

test "a copy that changes only one glass leaves the same one chosen, and Undo shows the other" {
  tab = open_still_room()
  take_down(tab, ["3"])
  choose(tab, "2")
  tab.press("c")
  expect chosen_in(tab) == "2"
  tab.click("Undo")
  expect chosen_in(tab) == "1" and choices_of(tab) == "Kite Crystal"
}

test "the cut and the material change together, so only a patch that lands on the nose arrives" {
  set_time_limit(120s)
  tab = open_still_room()
  hang_up(tab, ["4", "5", "6"])
  expect stirs_in(tab) == 1
  choose(tab, "4")
  tab.press("c")
  wait(500ms)
  expect choices_by_glass(tab).all(it => it == "Gem Diamond")
  expect stirs_in(tab) == 2 and stirs_by_glass(tab) == [0, 1, 0, 0, 0, 1]
}

fn has_dented_diamonds(tab: BrowserTab) -> Bool {
  [("1", (110.0, 146.0)), ("3", (189.0, 151.0))].all(((number, corner)) => {
    choose(tab, number)
    choices_of(tab) == "Diamond" and has_corner_at(tab, corner)
  })
}

test "a hand-made cut is copied corner for corner, is saved, and is then each glass's own" {
  set_time_limit(120s)
  tab = open_still_room()
  recut_by_hand(tab)
  tab.click("Diamond")
  tab.press("c")
  expect has_dented_diamonds(tab)
  expect [Hook.one, Hook.three].all(it => saved_glass(tab, it) == saved_glass(tab, :two))
  tab.reload()
  second = open_still_room()
  expect has_dented_diamonds(tab) and has_dented_diamonds(second)
  choose(tab, "2")
  for name in ["Kite", "Crystal"] { tab.click(name) }
  expect choices_of(tab) == "Kite Crystal"
  expect has_dented_diamonds(tab) and has_dented_diamonds(second)
}

test "there's nothing to copy from a glass that hangs alone, or is in the drawer" {
  tab = open_still_room()
  take_down(tab, ["1", "3"])
  saved = tab.stored(:local, "glass")
  for number in ["2", "1"] {
    choose(tab, number)
    tab.press("c")
    expect tab.is_disabled("Copy to all") and tab.stored(:local, "glass") == saved
  }

  for _ in 0..2 { tab.click("Undo") }
  expect drawer_of(tab) == "4 5 6" and choices_by_glass(tab) == first_choices
  expect tab.is_disabled("Undo")
}

test "a glass that differs only in its material can be copied, but not by Ctrl and C" {
  tab = open_still_room()
  tab.press("c")
  tab.click("Glass")
  tab.press("ctrl+c")
  expect tab.is_enabled("Copy to all")
  tab.press("c")
  expect choices_by_glass(tab)[..3].all(it => it == "Prism Glass")
}

// Winds the three glasses, presses a key while they whirl, and notes how they go on.
fn twists_after(tab: BrowserTab, key: Str) -> List<Text> {
  tab.click("Wind them all")
  wait(2s)
  tab.press(key)
  var twists = List<Text>()
  for _ in 0..4 {
    for number in ["1", "2", "3"] {
      tab.press(number)
      twists.push(twist_of(tab))
    }

    wait(1s)
  }

  twists
}

test "whirling glasses go on just as they would have without the copy" {
  set_time_limit(120s)
  plain = open_still_room(browser: "other")
  expected = twists_after(plain, "2")
  plain.close()
  expect expected[0].starts_with("Unwinding") and expected[0] != expected[9]

  tab = open_still_room()
  expect twists_after(tab, "c") == expected and choices_by_glass(tab) == three_prisms
}

test "the button can be read and pressed, on a phone and beside the room" {
  tab = open_still_room()
  width = each(390, 1340)
  tab.resize(width, 856)
  tab.click("Copy to all")
  box = tab.bounding_box("Copy to all")
  expect tab.is_disabled("Copy to all") and 0.0 <= box.x and box.x + box.width <= F64(width)
  expect not tab.overflows_horizontally("Copy to all")
  for part in ["html", ".bench"] { expect not tab.overflows_horizontally(css(part)) }
}

test "C lets a hand that's winding the glass keep hold of it" {
  tab = open_still_room()
  pull(tab, "#room", (500.0, 270.0), (700.0, 270.0))
  wait(1s)
  tab.press("c")
  wait(1s)
  expect twist_of(tab) == "In your hand, with 1.4 turns of twist"
  tab.pointer_up()
  expect choices_by_glass(tab) == three_prisms
}

test "C lets a drag that's turning the glass go on" {
  tab = open_still_room()
  pull(tab, "#slice", (150.0, 270.0), (200.0, 250.0))
  tab.press("c")
  tab.point_at(css("#slice"), 280.0, 140.0)
  tab.pointer_up()
  wait(1s)
  expect has_corner_at(tab, (171.8, 52.7))
  choose(tab, "3")
  expect choices_of(tab) == "Prism Crystal"
}

test "C sets a carried glass down where it is, and then copies it" {
  tab = open_still_room()
  tab.click("Arrange")
  pull(tab, "#room", (500.0, 270.0), (500.0, 320.0))
  place = place_of(tab)
  tab.press("c")
  tab.pointer_up()
  expect place != first_places[1] and place_of(tab) == place
  expect choices_by_glass(tab) == three_prisms
  tab.click("Undo")
  expect choices_by_glass(tab) == first_choices and places_of(tab)[1] == place
}

test "C finishes a corner's drag and copies that cut, though the glasses were alike before it" {
  tab = open_still_room()
  tab.click("Diamond")
  tab.press("c")
  pull(tab, "#slice", apex, dent)
  expect tab.is_enabled("Copy to all")
  tab.press("c")
  tab.point_at(css("#slice"), 200.0, 100.0)
  tab.pointer_up()
  expect has_corner_at(tab, dent) and has_dented_diamonds(tab)
  tab.click("Undo")
  expect choices_by_glass(tab)[..3] == ["Prism Diamond", "Mine Diamond", "Prism Diamond"]
}

test "with nothing to copy, C doesn't even end a drag" {
  tab = open_still_room()
  take_down(tab, ["1", "3"])
  choose(tab, "2")
  pull(tab, "#slice", apex, (220.0, 150.0))
  tab.press("c")
  tab.point_at(css("#slice"), dent.0, dent.1)
  tab.pointer_up()
  expect has_corner_at(tab, dent)
}
