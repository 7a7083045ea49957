import test_tabs { css, wait }
import ./visitor {
  apex, choices_of, choose, chosen_in, dent, drag, has_corner_at, open_still_room, pull, still,
  stirs_in, tint_at, twist_of,
}

with test_tabs

test "dragging a corner recuts the glass and moves its rainbow, as one step to undo" {
  tab = open_still_room()
  expect has_corner_at(tab, apex) and tab.is_disabled("Undo")
  pull(tab, "#slice", apex, (220.0, 150.0))
  tab.point_at(css("#slice"), dent.0, dent.1)
  tab.pointer_up()
  expect has_corner_at(tab, dent) and not has_corner_at(tab, apex)
  expect choices_of(tab) == "Mine Crystal" and tint_at(tab, 816.0, 550.0) == "dim"

  tab.click("Undo")
  expect has_corner_at(tab, apex) and tab.is_disabled("Undo")
  expect choices_of(tab) == "Prism Crystal" and tint_at(tab, 816.0, 550.0) == "blue"
  tab.click("Redo")
  expect has_corner_at(tab, dent) and tab.is_disabled("Redo")
}

test "a rainbow that a dragged corner carries across the nose stirs the dog, however fast it goes" {
  set_time_limit(120s)
  moves = each(30, 6, 1)
  tab = open_still_room()
  choose(tab, "3")

  // This takes the wedge's corner from (76, 58) to (16, 58).
  pull(tab, "#slice", (61.8, 176.8), (61.8, 176.8))
  for move in 1..=moves {
    along = F64(move) / F64(moves)
    tab.point_at(css("#slice"), 61.8 + 30.0 * along, 176.8 - 52.0 * along)
  }

  tab.pointer_up()
  expect stirs_in(tab) == 2
}

test "a change that changes nothing leaves nothing to undo" {
  tab = open_still_room()
  drag(tab, "#slice", (245.0, 170.0), (245.0, 170.0))
  tab.click("Prism")
  tab.click("Crystal")
  expect tab.is_disabled("Undo")
}

test "undo shows the glass that it changes" {
  tab = open_still_room()
  choose(tab, "1")
  tab.click("Gem")
  tab.click("Diamond")
  choose(tab, "3")
  expect choices_of(tab) == "Wedge Glass"
  tab.click("Undo")
  expect chosen_in(tab) == "1" and choices_of(tab) == "Gem Crystal"
}

test "a new cut in the middle of a drag ends it, though its corner has gone" {
  tab = open_still_room()
  tab.click("Drop")

  // This is the sixth corner, (-68, 18).
  pull(tab, "#slice", (149.0, 69.7), (149.0, 60.0))
  expect choices_of(tab) == "Crystal"
  tab.press_in("Prism", "enter")
  tab.point_at(css("#slice"), 100.0, 60.0)
  tab.pointer_up()
  expect choices_of(tab) == "Prism Crystal"
}

test "dragging round the glass turns it, without twisting or recutting it" {
  tab = open_still_room()
  drag(tab, "#slice", (150.0, 270.0), (280.0, 140.0))
  wait(1s)
  expect has_corner_at(tab, (171.8, 52.7)) and choices_of(tab) == "Prism Crystal"
  expect twist_of(tab) == still
}
