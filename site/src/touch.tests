// On a touch screen, a finger can always get back to every control.
import test_tabs { BrowserTab, css, open_blank_tab, wait }
import ./visitor { enter_room, place_of }

with test_tabs

fn open_phone(width: Int, height: Int) -> BrowserTab {
  tab = open_blank_tab()
  tab.set_reduced_motion(true)
  tab.add_touch_screen()
  enter_room(tab)
  tab.resize(width, height)
  tab
}

fn scroll_of(tab: BrowserTab) -> F64 { -tab.bounding_box(css("body")).y }

// This starts at a point of the screen, and says whether the page moved.
fn swipe(tab: BrowserTab, x: F64, y: F64, down: F64) -> Bool {
  before = scroll_of(tab)
  tab.finger_down(css("body"), x, before + y)
  tab.finger_move(css("body"), x, before + y + down)
  tab.finger_up()
  scroll_of(tab) != before
}

// Swipes until a point that's `down` from an element's top is in the lower half of the screen, or
// the page ends. A thumb can't count on the very edge of the screen, so it starts 60 pixels in.
fn swipe_to(tab: BrowserTab, height: F64, target: Str, down: F64 = 10.0) {
  for _ in 0..20 {
    y = tab.bounding_box(target).y + down
    if 0.5 * height <= y <= 0.8 * height { return }
    way = if y < 0.5 * height { 80.0 } else { -80.0 }
    if not [0.25, 0.5, 0.75].any(part => swipe(tab, 60.0, part * height, way)) { break }
  }

  expect 0.0 < tab.bounding_box(target).y + down < 0.8 * height
}

test "a finger alone brings a glass into view, carries it, and gets back to Arrange and Undo" {
  set_time_limit(240s)
  (width, height) = each((667, 375), (740, 360), (390, 664))
  tab = open_phone(width, height)
  swipe_to(tab, F64(height), "Arrange")
  tab.tap("Arrange")

  // In the picture, glass 2's middle is at (500, 273), and 20 cm is 38.
  scale = F64(width) / 1000.0
  swipe_to(tab, F64(height), css("#room"), down: 273.0 * scale)
  before = scroll_of(tab)
  tab.finger_down(css("#room"), 500.0 * scale, 273.0 * scale)
  tab.finger_move(css("#room"), 500.0 * scale, 311.0 * scale)
  tab.finger_up()
  expect place_of(tab) == (0, 118) and scroll_of(tab) == before

  for control in ["Arrange", "Undo"] {
    swipe_to(tab, F64(height), control)
    tab.tap(control)
  }

  expect place_of(tab) == (0, 138) and not tab.is_checked("Arrange")
}
