import test_tabs { wait }
import ./visitor {
  choices_of, choose, chosen_in, dent, drawer_of, first_places, has_corner_at, open_still_room,
  place_of, places_of, recut_by_hand, reload, save_of, sliver, stirs_in, store_places,
}

with test_tabs

test "a cut outlasts a reload, and one that was undone doesn't" {
  tab = open_still_room()
  recut_by_hand(tab)
  tab.click("Diamond")
  tab.click("Undo")
  reload(tab)
  expect has_corner_at(tab, dent) and choices_of(tab) == "Mine Crystal"
}

test "the sun, the chimes, the chosen glass and her count don't outlast a reload" {
  tab = open_still_room()
  tab.type("Move the sun", "0")
  tab.click("Chimes")
  choose(tab, "3")
  wait(250ms)
  expect tab.attribute("Chimes", "aria-pressed") == "true" and stirs_in(tab) == 2
  reload(tab)
  expect tab.value("Move the sun") == "-20" and tab.attribute("Chimes", "aria-pressed") == "false"
  expect chosen_in(tab) == "2" and stirs_in(tab) == 1
}

test "saved glass that makes no sense is left out" {
  tab = open_still_room()
  unsound = sliver.replace("-1", "1")
  tab.store(:local, "glass", each("nonsense", save_of(sliver, 2), save_of(unsound, 3)))
  tab.reload()
  expect choices_of(tab) == "Prism Crystal"
}

test "a saved arrangement that breaks the rules is left out" {
  (across, high, is_sound) =
    each((50, 150, true), (49, 150, false), (76, 150, false), (60, 99, false))
  tab = open_still_room()
  store_places(tab, [(0, 150), (across, high)])
  tab.reload()
  expect place_of(tab) == if is_sound { (across, high) } else { (0, 138) }
}

// The page saved this after `recut_by_hand`, before it had a Mine.
const before_mine = `{"glasses":[`
  + `{"cut":{"corners":[{"x":8,"y":-98},{"x":70,"y":34},{"x":-24,"y":80},{"x":-62,"y":34}]},`
  + `"material":"crystal"},`
  + `{"cut":{"corners":[{"x":-10,"y":-39},{"x":78,"y":45},{"x":-78,"y":45}]},"material":"crystal"},`
  + `{"cut":{"corners":[{"x":-24,"y":-96},{"x":76,"y":58},{"x":-52,"y":62}]},"material":"crown"}]}`

test "a hand-made cut that an earlier page saved becomes its hook's Mine" {
  tab = open_still_room()
  tab.store(:local, "glass", before_mine)
  reload(tab)
  expect choices_of(tab) == "Mine Crystal"
  tab.click("Wedge")
  reload(tab)
  tab.click("Mine")
  expect has_corner_at(tab, dent)
}

// The page saved this when it had three glasses. The first was made of diamond, and the second went
// through `recut_by_hand` and was then made a gem.
const three_glasses = `{"glasses":[`
  + `{"cut":{"corners":[{"x":8,"y":-98},{"x":70,"y":34},{"x":-24,"y":80},{"x":-62,"y":34}]},`
  + `"material":"diamond"},`
  + `{"cut":{"corners":[{"x":-44,"y":-66},{"x":44,"y":-66},{"x":84,"y":-22},{"x":0,"y":96},`
  + `{"x":-84,"y":-22}]},"material":"crystal"},`
  + `{"cut":{"corners":[{"x":-24,"y":-96},{"x":76,"y":58},{"x":-52,"y":62}]},"material":"crown"}],`
  + `"put_away":[null,{"corners":[{"x":-10,"y":-39},{"x":78,"y":45},{"x":-78,"y":45}]},null]}`

test "what was saved for three glasses opens as 1 to 3, with its kept cut" {
  tab = open_still_room()
  tab.store(:local, "glass", three_glasses)
  tab.reload()
  expect choices_of(tab) == "Gem Crystal"
  expect drawer_of(tab) == "4 5 6" and places_of(tab) == first_places
  expect choices_of(tab) == "Prism Glass"
  choose(tab, "1")
  expect choices_of(tab) == "Kite Diamond"
  choose(tab, "2")
  tab.click("Mine")
  tab.reload()
  expect has_corner_at(tab, dent) and choices_of(tab) == "Mine Crystal"
}

// The page saved this before it had Copy to all. Glass 2 went through `recut_by_hand`, and was
// then made a gem. Glass 3 had a corner moved by two arrow presses, and was then taken down.
const six_glasses = `{"stet_version":2,"glasses":[`
  + `{"cut":{"corners":[{"x":8,"y":-98},{"x":70,"y":34},{"x":-24,"y":80},{"x":-62,"y":34}]},`
  + `"material":"crystal"},`
  + `{"cut":{"corners":[{"x":-44,"y":-66},{"x":44,"y":-66},{"x":84,"y":-22},{"x":0,"y":96},`
  + `{"x":-84,"y":-22}]},"material":"crystal"},`
  + `{"cut":{"corners":[{"x":-32,"y":-92},{"x":76,"y":58},{"x":-52,"y":62}]},"material":"crown"},`
  + `{"cut":{"corners":[{"x":-44,"y":-66},{"x":44,"y":-66},{"x":84,"y":-22},{"x":0,"y":96},`
  + `{"x":-84,"y":-22}]},"material":"diamond"},`
  + `{"cut":{"corners":[{"x":0,"y":-100},{"x":68,"y":18},{"x":58,"y":62},{"x":0,"y":88},`
  + `{"x":-58,"y":62},{"x":-68,"y":18}]},"material":"crystal"},`
  + `{"cut":{"corners":[{"x":0,"y":-90},{"x":78,"y":45},{"x":-78,"y":45}]},"material":"crown"}],`
  + `"put_away":[null,{"corners":[{"x":-10,"y":-39},{"x":78,"y":45},{"x":-78,"y":45}]},`
  + `{"corners":[{"x":-28,"y":-94},{"x":76,"y":58},{"x":-52,"y":62}]},null,null,null],`
  + `"arrangement":{"stations":[{"position":{"across":-62,"high":160},"is_hanging":true},`
  + `{"position":{"across":0,"high":138},"is_hanging":true},`
  + `{"position":{"across":62,"high":168},"is_hanging":false},`
  + `{"position":{"across":0,"high":195},"is_hanging":false},`
  + `{"position":{"across":-35,"high":100},"is_hanging":false},`
  + `{"position":{"across":35,"high":100},"is_hanging":false}]}}`

test "what was saved before Copy to all opens, and each glass has the Mine that it had" {
  tab = open_still_room()
  tab.store(:local, "glass", six_glasses)
  tab.reload()
  expect choices_of(tab) == "Gem Crystal" and drawer_of(tab) == "3 4 5 6"
  tab.click("Mine")
  tab.reload()
  expect has_corner_at(tab, dent) and choices_of(tab) == "Mine Crystal"
  choose(tab, "3")
  expect choices_of(tab) == "Mine Glass"
  choose(tab, "1")
  expect choices_of(tab) == "Kite Crystal" and tab.is_disabled("Mine")
}
