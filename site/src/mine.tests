// A cut that was made by hand stays behind the button Mine.
import test_tabs { BrowserTab, css }
import ./visitor {
  apex, choices_of, choose, dent, drag, has_corner_at, open_still_room, pull, recut_by_hand, reload,
  saved_glass,
}

with test_tabs

test "a hand-made cut outlasts a ready-made one and a reload, on its own hook alone" {
  tab = open_still_room()
  expect tab.is_disabled("Mine")
  recut_by_hand(tab)
  expect choices_of(tab) == "Mine Crystal"
  tab.click("Gem")
  tab.click("Diamond")
  reload(tab)
  tab.click("Mine")
  expect [dent, (87.5, 204.8), (125.2, 53.4)].all(corner => has_corner_at(tab, corner))
  expect choices_of(tab) == "Mine Diamond"
  tab.click("Undo")
  expect choices_of(tab) == "Gem Diamond"
  for name in ["1", "3"] {
    choose(tab, name)
    expect tab.is_disabled("Mine")
  }
}

test "another hand-made cut replaces the kept one, and Undo brings that back" {
  tab = open_still_room()
  recut_by_hand(tab)
  tab.click("Gem")

  // The gem's first corner is at (224.7, 113.3).
  tab.press_in(css("#slice"), "right")
  tab.click("Kite")
  tab.click("Mine")
  expect has_corner_at(tab, (229.7, 113.3)) and choices_of(tab) == "Mine Crystal"
  for _ in 0..3 { tab.click("Undo") }
  expect choices_of(tab) == "Gem Crystal"
  reload(tab)
  tab.click("Mine")
  expect has_corner_at(tab, dent)
}

test "undoing the first hand-made cut leaves none, and Redo brings it back" {
  tab = open_still_room()
  recut_by_hand(tab)
  tab.click("Undo")
  expect choices_of(tab) == "Prism Crystal" and tab.is_disabled("Mine")
  tab.click("Redo")
  expect choices_of(tab) == "Mine Crystal"
}

test "a drag that ends on a ready-made cut leaves the kept one alone" {
  tab = open_still_room()
  recut_by_hand(tab)
  tab.click("Prism")
  pull(tab, "#slice", apex, (210.0, 170.0))
  expect choices_of(tab) == "Crystal"
  tab.point_at(css("#slice"), apex.0, apex.1)
  tab.pointer_up()
  expect choices_of(tab) == "Prism Crystal"
  tab.click("Mine")
  expect has_corner_at(tab, dent)
}

// Makes a cut by hand on glass 2, and then copies one that's made by hand on glass 3 over it.
fn copy_over_hand_made_cut(tab: BrowserTab) {
  recut_by_hand(tab)
  choose(tab, "3")
  tab.press_in(css("#slice"), "up")
  tab.press("c")
  choose(tab, "2")
}

test "a hand-made cut is still behind Mine once another has been copied over it" {
  tab = open_still_room()
  copy_over_hand_made_cut(tab)
  reload(tab)
  expect choices_of(tab) == "Glass" and saved_glass(tab, :two) == saved_glass(tab, :three)
  tab.click(each("Diamond", "Gem"))
  tab.click("Mine")
  expect has_corner_at(tab, dent)
  choose(tab, "1")
  expect choices_of(tab) == "Glass" and tab.is_disabled("Mine")
}

test "a copied cut only becomes a glass's Mine once one of its corners has been moved" {
  tab = open_still_room()
  copy_over_hand_made_cut(tab)
  reload(tab)

  // This is the copied wedge's second corner, (76, 58).
  corner = (75.3, 199.7)
  expect has_corner_at(tab, corner)
  drag(tab, "#slice", corner, corner)
  expect choices_of(tab) == "Glass" and tab.is_disabled("Undo")
  drag(tab, "#slice", corner, (90.0, 190.0))
  expect choices_of(tab) == "Mine Glass"
  for name in ["Undo", "Mine"] { tab.click(name) }
  expect has_corner_at(tab, dent)
}

test "all six cuts can be read and pressed, on a phone and beside the room" {
  tab = open_still_room()
  recut_by_hand(tab)
  tab.resize(each(390, 1340), 800)
  names: List<Text> = ["Prism", "Wedge", "Kite", "Gem", "Drop", "Mine"]
  expect tab.texts(css("[aria-label=Cut] button")) == names
  for name in names {
    tab.click(name)
    expect choices_of(tab) == "{name} Crystal" and not tab.overflows_horizontally(name)
  }

  for part in ["html", ".bench", "[aria-label=Cut]"] {
    expect not tab.overflows_horizontally(css(part))
  }
}
