// A tooltip never costs a click.
import test_tabs { BoundingBox, BrowserTab, css, wait }
import ./visitor { choices_of, choose, open_still_room }

with test_tabs

test "one click copies, coming straight down from Undo's or Redo's tooltip" {
  tab = open_still_room()
  from = each("Undo", "Redo")
  tab.click("Kite")
  if from == "Redo" {
    for pressed in ["Gem", "Undo"] { tab.click(pressed) }
  }

  (start, goal) = (tab.bounding_box(from), tab.bounding_box("Copy to all"))
  tab.hover(from)
  wait(1s)
  expect tab.bounding_box(css("[role=tooltip]")).overlaps(goal)
  for y in 592..=630 by 2 {
    tab.point_at(css("body"), start.x + start.width / 2.0, F64(y))
  }

  tab.pointer_down()
  tab.pointer_up()
  choose(tab, "3")
  expect choices_of(tab) == "Kite Crystal"
}

const controls = ":is(button, input, label, canvas)"

test "the pointer reaches every control that any tooltip lies over" {
  set_time_limit(240s)
  tab = open_still_room()
  (width, height) = each((1340, 856), (390, 1300))
  tab.resize(width, height)

  // This leaves every control enabled, and so able to show its tooltip.
  for key in ["up", "up", "ctrl+z"] { tab.press_in(css("#slice"), key) }
  var covered = 0
  for owner in tab.bounding_boxes(css("[data-tip]")) {
    tip = show_tooltip(tab, owner)
    for control in tab.bounding_boxes(css(controls)).filter(it => it.overlaps(tip)) {
      _ = show_tooltip(tab, owner)
      point_within(tab, control, tip)
      expect tab.bounding_boxes(css("{controls}:hover")).has(control)
      covered += 1
    }
  }

  expect covered > 0
}

fn show_tooltip(tab: BrowserTab, owner: BoundingBox) -> BoundingBox {
  point_within(tab, owner, owner)
  wait(500ms)
  tab.bounding_box(css("[role=tooltip]"))
}

// Moves the pointer to the middle of what two boxes share.
fn point_within(tab: BrowserTab, a: BoundingBox, b: BoundingBox) {
  x = (max(a.x, b.x) + min(a.x + a.width, b.x + b.width)) / 2.0
  y = (max(a.y, b.y) + min(a.y + a.height, b.y + b.height)) / 2.0
  tab.point_at(css("body"), x, y)
}

test "Mine's tooltip covers none of the buttons below it" {
  tab = open_still_room()
  tab.press_in(css("#slice"), "up")
  tab.hover("Mine")
  wait(1s)
  tip = tab.bounding_box(css("[role=tooltip]"))
  expect tip.height > 0.0
  for name in ["Crystal", "Undo", "Copy to all"] { expect not tip.overlaps(tab.bounding_box(name)) }
}
