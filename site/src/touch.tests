// On a touch screen, a finger can always get back to every control.
import test_tabs { BrowserTab, css }
import ./visitor { open_phone, place_of }

with test_tabs

fn scroll_of(tab: BrowserTab) -> F64 { -tab.bounding_box(css("body")).y }

// This starts at a point of the screen, and says whether the page moved.
fn swipe(tab: BrowserTab, x: F64, y: F64, down: F64) -> Bool {
  before = scroll_of(tab)
  tab.finger_down(css("body"), x, before + y)
  tab.finger_move(css("body"), x, before + y + down)
  tab.finger_up()
  scroll_of(tab) != before
}

// Swipes until a point that's `down` from an element's top is in the lower half of the screen, or
// the page ends. Each swipe starts on the room's left wall, or in the panel's margin.
fn swipe_to(tab: BrowserTab, height: F64, target: Str, down: F64 = 10.0) {
  for _ in 0..20 {
    y = tab.bounding_box(target).y + down
    if 0.5 * height <= y <= 0.8 * height { return }
    way = if y < 0.5 * height { 80.0 } else { -80.0 }
    if not swipe(tab, 10.0, 0.5 * height, way) { break }
  }

  expect 0.0 < tab.bounding_box(target).y + down < 0.8 * height
}

test "a finger alone brings a glass into view, carries it, and gets back to Arrange and Undo" {
  set_time_limit(240s)
  (width, height) = each((667, 375), (740, 360), (390, 664))
  tab = open_phone(width, height)
  swipe_to(tab, F64(height), "Arrange")
  tab.tap("Arrange")

  // In the picture, glass 2's middle is at (500, 273), and 20 cm is 38.
  scale = F64(width) / 1000.0
  swipe_to(tab, F64(height), css("#room"), down: 273.0 * scale)
  top = tab.bounding_box(css("#room")).y
  expect not swipe(tab, 500.0 * scale, top + 273.0 * scale, 38.0 * scale)
  expect place_of(tab) == (0, 118)

  for control in ["Arrange", "Undo"] {
    swipe_to(tab, F64(height), control)
    tab.tap(control)
  }

  expect place_of(tab) == (0, 138) and not tab.is_checked("Arrange")
}

// The shortest two are what a browser's own bars can leave of a phone that's held sideways.
const phones = [(667, 375), (740, 360), (390, 664), (320, 568), (568, 320), (740, 270)]

test "whichever part of the page fills the screen, a swipe can move it" {
  set_time_limit(240s)
  (width, height) = each(phones)
  tab = open_phone(width, height)
  parts = tab.bounding_boxes(css(".app, .bench, .pendant, section, canvas, .room-bar"))
    .filter(it => it.height > F64(height) / 2.0)
  end = tab.bounding_box(css("body")).height - F64(height)
  centered = parts.map(it => (it.y + (it.height - F64(height)) / 2.0).clamp(50.0, end))
  if each(true, false) { tab.tap("Arrange") }
  for scroll in Set.of(centered.map(it => it.to_int_clamped())) {
    tab.scroll_by(css(".room-bar"), 0.0, F64(scroll) - scroll_of(tab))
    expect (scroll_of(tab) - F64(scroll)).abs() <= 1.0

    // A thumb can't count on the very edge of the screen.
    expect [30, height / 2, height - 30].any(y => swipe(tab, 60.0, F64(y), 25.0))
  }
}

test "on a phone, carrying a glass up or down doesn't scroll the page" {
  tab = open_phone(390, 800, pixel_ratio: 2.0)
  tab.tap("Arrange")
  expect not tab.overflows_horizontally(css("html"))
    and not tab.overflows_horizontally(css("[role=tab]"))

  // Glass 2's middle is at (195, 106.4), and a centimeter is 0.742 pixels.
  for (from, to, high) in [(106.4, 64.0, 195), (64.0, 200.0, 100)] {
    tab.finger_down(css("#room"), 195.0, from)
    tab.finger_move(css("#room"), 195.0, to)
    tab.finger_up()
    expect place_of(tab) == (0, high) and tab.bounding_box(css(".title")).y == 0.0
  }
}

test "a second finger doesn't scroll the page during a carry" {
  tab = open_phone(667, 375)
  tab.tap("Arrange")
  tab.scroll_by(css(".room-bar"), 0.0, 120.0 - scroll_of(tab))
  top = tab.bounding_box(css("#room")).y + 120.0
  tab.finger_down(css("body"), 333.5, top + 182.0)
  tab.finger_down(css("body"), 60.0, 300.0, finger: 2)
  tab.finger_move(css("body"), 60.0, 200.0, finger: 2)
  tab.finger_move(css("body"), 333.5, top + 207.5)
  expect place_of(tab) == (0, 118) and scroll_of(tab) == 120.0
}

test "a tap on a glass still gives the room the focus, for the arrows" {
  tab = open_phone(390, 800)
  tab.tap("Arrange")
  tab.finger_down(css("#room"), 195.0, 106.4)
  tab.finger_up()
  tab.press("down")
  expect place_of(tab) == (0, 133)
}
