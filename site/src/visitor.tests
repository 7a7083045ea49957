// The steps and questions that the page tests share.
import json
import test_tabs { BrowserTab, css, open_blank_tab, wait }
import ./rules/collection { Collection }
import ./rules/pendant { Glass, Hook }

// Opens the page with the glass at rest, and at a size where the room's pixels are its own units.
pub fn open_still_room(browser: Str = "tab") -> BrowserTab {
  tab = open_blank_tab(browser: browser)
  tab.set_reduced_motion(true)
  enter_room(tab)
  tab
}

pub fn open_phone(width: Int, height: Int, pixel_ratio: F64 = 1.0) -> BrowserTab {
  tab = open_blank_tab()
  tab.set_reduced_motion(true)
  tab.add_touch_screen()
  enter_room(tab)
  tab.resize(width, height, pixel_ratio: pixel_ratio)
  tab
}

pub fn enter_room(tab: BrowserTab) {
  tab.resize(1340, 856)
  tab.visit("/")
  tab.set_frame_rate(4)
  wait(750ms)
}

// This waits until the page has been painted again.
pub fn reload(tab: BrowserTab) {
  tab.reload()
  wait(500ms)
}

// Which of red, green and blue is strongest at one pixel of a canvas.
pub fn tint_at(tab: BrowserTab, x: F64, y: F64, canvas: Str = "#room") -> Text {
  pixel = tab.color_at(css(canvas), x, y)
  if max(pixel.r, max(pixel.g, pixel.b)) < 130 { return "dim" }
  if pixel.r > max(pixel.g, pixel.b) { "red" } else if pixel.g > pixel.b { "green" } else { "blue" }
}

// Presses at one point of a canvas and drags to another, without letting go.
pub fn pull(tab: BrowserTab, canvas: Str, from: (F64, F64), to: (F64, F64)) {
  tab.point_at(css(canvas), from.0, from.1)
  tab.pointer_down()
  tab.point_at(css(canvas), to.0, to.1)
}

// The same, and then lets go.
pub fn drag(tab: BrowserTab, canvas: Str, from: (F64, F64), to: (F64, F64)) {
  pull(tab, canvas, from, to)
  tab.pointer_up()
}

pub fn choose(tab: BrowserTab, number: Str) { tab.click(css("[role=tab] b", text: number)) }

pub fn chosen_in(tab: BrowserTab) -> Text { tab.texts(css("[aria-selected=true] b")).join("") }

// The numbers of the glasses that the panel shows as being in the drawer.
pub fn drawer_of(tab: BrowserTab) -> Text {
  tab.texts(css("[role=tab]")).filter_map(it => it.strip_suffix(" drawer")).join(" ")
}

// The chosen glass's place, as the panel shows it.
pub fn place_of(tab: BrowserTab) -> (Int, Int) {
  [across, "cm", "across,", high, "cm", "high"] =
    tab.texts(css(".place")).join("").words().list() else panic("the panel shows no place")
  (across.to_int() else panic("it's no number"), high.to_int() else panic("it's no number"))
}

// This goes through the keys, and ends with glass 6 chosen.
pub fn places_of(tab: BrowserTab) -> List<(Int, Int)> {
  Hook.all.map(hook => {
    tab.press(hook.label)
    place_of(tab)
  })
}

pub const first_places: List<(Int, Int)> = [
  (-62, 160), (0, 138), (62, 168), (0, 195), (-35, 100), (35, 100),
]

pub fn take_down(tab: BrowserTab, numbers: [Str]) {
  for number in numbers {
    choose(tab, number)
    tab.click("Take down")
  }
}

pub fn hang_up(tab: BrowserTab, numbers: [Str]) {
  for number in numbers {
    choose(tab, number)
    tab.click("Hang up")
  }
}

// Biscuit's count. This checks the words round it too.
pub fn stirs_in(tab: BrowserTab) -> Int {
  stirs = number_in(tab, ".stirs")
  times = if stirs == 1 { "time" } else { "times" }
  expect tab.texts(css(".stirs")) == ["Biscuit has stirred {stirs} {times}"]
  stirs
}

// How often each glass has stirred her. This goes through the keys, and ends with glass 6 chosen.
pub fn stirs_by_glass(tab: BrowserTab) -> List<Int> {
  Hook.all.map(hook => {
    tab.press(hook.label)
    number_in(tab, ".own-stirs")
  })
}

fn number_in(tab: BrowserTab, selector: Str) -> Int {
  tab.texts(css(selector)).join("").words().list().filter_map(it => it.to_int()).first()
    else panic("it has no number")
}

pub const still = "Hanging still, with 0.0 turns of twist"

pub fn twist_of(tab: BrowserTab) -> Text { tab.texts(css(".twist")).join("") }

// Whether the slice has a corner's gold ring round this pixel.
pub fn has_corner_at(tab: BrowserTab, middle: (F64, F64)) -> Bool {
  wait(250ms)
  [(-6.5, 0.0), (6.5, 0.0), (0.0, 6.5)].all(((dx, dy)) => {
    pixel = tab.color_at(css("#slice"), middle.0 + dx, middle.1 + dy)
    pixel.r > 170 and pixel.r > pixel.g > pixel.b
  })
}

// The chosen glass's cut and material, as the buttons show them.
pub fn choices_of(tab: BrowserTab) -> Text {
  tab.texts(css(".bench [aria-pressed=true]")).join(" ")
}

pub fn saved_collection(tab: BrowserTab) -> Collection {
  text = tab.stored(:local, "glass") else return Collection()
  json.decode_saved<Collection>(text)
}

pub fn saved_glass(tab: BrowserTab, hook: Hook) -> Glass { saved_collection(tab).at(hook) }

// The prism begins turned by 256°, which puts its corner (0, -90) at this pixel of the slice.
pub const apex = (237.3, 161.8)

// The tests make a cut by hand by dragging the apex in to this pixel.
pub const dent = (190.0, 140.0)

pub fn recut_by_hand(tab: BrowserTab) { drag(tab, "#slice", apex, dent) }

// A saved glass that's too thin for any of its light to reach the nose.
pub const sliver =
  `{"cut":{"corners":[{"x":0,"y":-1},{"x":24,"y":1},{"x":-24,"y":1}]},"material":"crown"}`

// A save in the earliest form, with this many of one glass.
pub fn save_of(glass: Str, count: Int) -> Text {
  "\{\"glasses\":[{List.filled(count, glass).join(",")}]}"
}

// Saves glasses at these places, as another tab would. The rest are in the drawer.
pub fn store_places(tab: BrowserTab, places: [(Int, Int)], is_heard: Bool = true) {
  stations = List.filled_by(6, i => {
    (across, high) = places.get(i) else first_places[i]
    json.fill(`{"position":{"across":?,"high":?},"is_hanging":?}`, across, high, i < places.size)
  })

  (before, _) = json.encode(Collection()).cut_text(`"stations"`)
  tab.store(:local, "glass", "{before}\"stations\":[{stations.join(",")}]}}", is_heard: is_heard)
}
