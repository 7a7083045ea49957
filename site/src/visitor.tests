// Helpers for the page tests.
import json { Json }
import test_tabs { BrowserTab, css, open_blank_tab, wait }
import ./rules/pendant { Glass, Hook }

// Opens the page with the glass at rest, and at a size where the room's pixels are its own units.
pub fn open_still_room(browser: Str = "tab") -> BrowserTab {
  tab = open_blank_tab(browser: browser)
  tab.set_reduced_motion(true)
  enter_room(tab)
  tab
}

pub fn enter_room(tab: BrowserTab) {
  tab.resize(1340, 856)
  tab.visit("/")
  tab.set_frame_rate(4)
  wait(750ms)
}

// Which of red, green and blue is strongest at one pixel of a canvas.
pub fn tint_at(tab: BrowserTab, x: F64, y: F64, canvas: Str = "#room") -> Text {
  pixel = tab.color_at(css(canvas), x, y)
  if max(pixel.r, max(pixel.g, pixel.b)) < 130 { return "dim" }
  if pixel.r > max(pixel.g, pixel.b) { "red" } else if pixel.g > pixel.b { "green" } else { "blue" }
}

// Presses at one point of a canvas and drags to another, without letting go.
pub fn pull(tab: BrowserTab, canvas: Str, from: (F64, F64), to: (F64, F64)) {
  tab.point_at(css(canvas), from.0, from.1)
  tab.pointer_down()
  tab.point_at(css(canvas), to.0, to.1)
}

pub fn twist_of(tab: BrowserTab) -> Text { tab.texts(css(".twist")).join("") }

// Whether the slice has a corner's gold ring round this pixel.
pub fn has_corner_at(tab: BrowserTab, place: (F64, F64)) -> Bool {
  wait(250ms)
  [(-6.5, 0.0), (6.5, 0.0), (0.0, 6.5)].all(((dx, dy)) => {
    pixel = tab.color_at(css("#slice"), place.0 + dx, place.1 + dy)
    pixel.r > 170 and pixel.r > pixel.g > pixel.b
  })
}

// The chosen glass's cut and material, as the buttons show them.
pub fn choices_of(tab: BrowserTab) -> Text {
  tab.texts(css(".bench [aria-pressed=true]")).join(" ")
}

data Saved { glasses: List<Glass> }
Saved is Json

pub fn saved_glass(tab: BrowserTab, hook: Hook) -> Glass {
  text = tab.stored(:local, "glass") else return hook.first_glass()
  json.decode<Saved>(text).glasses[Int(hook)]
}

// The prism begins turned by 256°, which puts its corner (0, -90) at this pixel of the slice.
pub const apex = (237.3, 161.8)
