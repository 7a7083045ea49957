import test_tabs { css, wait }
import ./visitor { apex, choices_of, has_corner_at, open_still_room, pull }

with test_tabs

const sliver =
  `{"cut":{"corners":[{"x":0,"y":-1},{"x":24,"y":1},{"x":-24,"y":1}]},"material":"crown"}`

fn collection_of(glass: Str, count: Int) -> Text {
  "\{\"glasses\":[{List.filled(count, glass).join(",")}]}"
}

test "a cut outlasts a reload, and one that was undone doesn't" {
  tab = open_still_room()
  pull(tab, "#slice", apex, (190.0, 140.0))
  tab.pointer_up()
  tab.click("Diamond")
  tab.click("Undo")
  tab.reload()
  wait(500ms)
  expect has_corner_at(tab, (190.0, 140.0)) and choices_of(tab) == "Mine Crystal"
}

test "saved glass that makes no sense is left out" {
  tab = open_still_room()
  unsound = sliver.replace("-1", "1")
  tab.store(:local, "glass", each("nonsense", collection_of(sliver, 2), collection_of(unsound, 3)))
  tab.reload()
  expect choices_of(tab) == "Prism Crystal"
}

test "two tabs keep each other's cuts, even in the middle of a drag" {
  (first, second) = (open_still_room(), open_still_room())
  first.click("Diamond")
  pull(first, "#slice", apex, (190.0, 140.0))
  second.click("Gem")
  first.point_at(css("#slice"), 200.0, 100.0)
  first.pointer_up()
  expect (choices_of(first), choices_of(second)) == ("Gem Diamond", "Gem Diamond")
  expect first.is_disabled("Undo")
}

test "tickling with a cut that can't reach the nose says so" {
  tab = open_still_room()
  tab.store(:local, "glass", collection_of(sliver, 3))
  tab.click("Tickle")
  expect tab.is_visible("This cut can't reach the nose. Try moving a corner, or the sun.")
}
