// Tickle rests a rainbow on the nose, or says why it can't.
import test_tabs { BrowserTab, TestColor, css, open_blank_tab, wait }
import ./visitor {
  apex, choose, enter_room, has_corner_at, open_still_room, save_of, sliver, still, stirs_by_glass,
  stirs_in, take_down, tint_at, twist_of,
}

with test_tabs

const only_sunlight = "Only plain sunlight reaches her nose. Try another cut, or move the sun."
const out_of_reach = "This cut can't reach the nose. Try moving a corner, or the sun."

fn notices_in(tab: BrowserTab) -> List<Text> {
  tab.texts(css(".toast")).map(it => it.replace(" ×", ""))
}

// Her muzzle is warm gray and sunlight is golden, so only a rainbow's violet end makes it this
// blue.
fn has_violet_on_muzzle(tab: BrowserTab) -> Bool {
  pixel = tab.color_at(css("#room"), 294.0, 688.0)
  pixel.b > pixel.g + 25
}

test "README.md's example rests a rainbow on the nose, and then sends more across it" {
  set_time_limit(120s)
  tab = open_blank_tab()
  enter_room(tab)
  tab.click("Tickle")
  wait(1s)
  expect twist_of(tab) == still and notices_in(tab).is_empty()

  // The rainbow's ends are on either side of her nose, which is itself too dark to tell by.
  expect tint_at(tab, 240.0, 665.0) == "blue" and tint_at(tab, 310.0, 700.0) == "red"
  before = stirs_by_glass(tab)[1]
  choose(tab, "2")
  tab.click("Wind it up")
  wait(2s)
  expect stirs_by_glass(tab)[1] > before
}

test "on a first visit T turns glass 2 by 8°, with no new stir and nothing to undo" {
  tab = open_still_room()
  tab.press("t")
  wait(1s)

  // This is the apex at 264°.
  expect has_corner_at(tab, (239.5, 149.4)) and not has_corner_at(tab, apex)
  expect stirs_in(tab) == 1 and tab.is_disabled("Undo")
  for _ in 0..8 { tab.press("e") }
  expect has_corner_at(tab, apex)
}

test "Tickle passes over brighter sunlight for a rainbow, and shows no notice" {
  tab = open_still_room()
  take_down(tab, ["2"])
  (number, presses) = each(("6", ["Hang up", "Glass"]), ("3", ["Prism", "Glass"]))
  choose(tab, number)
  for pressed in presses { tab.click(pressed) }
  wait(250ms)
  expect not has_violet_on_muzzle(tab)
  tab.click("Tickle")
  wait(3s)
  expect has_violet_on_muzzle(tab) and twist_of(tab) == still
  expect notices_in(tab).is_empty()
}

test "tickling brings a rainbow to the nose and leaves it there, and asking again adds no stir" {
  tab = open_still_room()
  tab.type("Move the sun", "0")
  choose(tab, "3")
  wait(250ms)
  expect tint_at(tab, 260.0, 676.0) == "dim"
  tab.click("Tickle")
  wait(1s)
  expect tint_at(tab, 260.0, 676.0) != "dim" and twist_of(tab) == still

  stirs = stirs_in(tab)
  tab.click("Tickle")
  wait(1s)
  expect stirs_in(tab) == stirs
}

test "tickling finds a rainbow that's on the nose for less than a degree of the turn" {
  // Only from 193.68° to 193.72° does this glass put a patch there.
  tab = open_still_room()
  choose(tab, "1")
  tab.click("Drop")
  tab.type("Move the sun", "2")
  wait(250ms)
  before = stirs_in(tab)
  tab.click("Tickle")
  expect not tab.is_visible(out_of_reach)
  wait(1s)
  expect stirs_in(tab) != before
}

test "where only sunlight can reach the nose, Tickle rests that there and says so" {
  tab = open_still_room()
  tab.click("Diamond")
  wait(250ms)
  expect tab.color_at(css("#room"), 294.0, 662.0).r < 200
  tab.click("Tickle")
  wait(3s)
  pixel = tab.color_at(css("#room"), 294.0, 662.0)
  expect pixel.r > 240 and pixel.g > 220 and twist_of(tab) == still
  expect notices_in(tab) == [only_sunlight]
}

test "where no light can reach the nose, Tickle says so and leaves the glass alone" {
  tab = open_still_room()
  tab.click("Drop")
  tab.type("Move the sun", "25")
  wait(250ms)
  tab.click("Tickle")
  wait(1s)
  expect has_corner_at(tab, (247.0, 164.2))
  expect notices_in(tab) == [out_of_reach]
}

test "tickling with a cut that can't reach the nose says so" {
  tab = open_still_room()
  tab.store(:local, "glass", save_of(sliver, 3))
  tab.click("Tickle")
  expect tab.is_visible(out_of_reach)
}

test "a held T is one press, and a fresh one tickles again" {
  set_time_limit(120s)
  (held, pressed) = (open_still_room(), open_still_room(browser: "other"))
  for tab in [held, pressed] {
    for name in ["Drop", "Diamond"] { tab.click(name) }
  }

  pressed.press("t")
  held.key_down("t")
  for _ in 0..3 { held.key_repeat("t") }
  wait(1s)
  expect stirs_in(held) == stirs_in(pressed) and slice_of(held) == slice_of(pressed)

  // A repeat that tickled would let this twist out.
  held.click("Wind it up")
  for _ in 0..3 { held.key_repeat("t") }
  held.key_up("t")
  wait(1250ms)
  expect twist_of(held) == "Unwinding, with 1.5 turns of twist"
  held.press("t")
  wait(1s)
  expect twist_of(held) == still and slice_of(held) == slice_of(pressed)
}

test "no key's repeats tickle, wherever the focus is" {
  set_time_limit(120s)
  tab = open_still_room()
  (key, focused) = (each("t", "enter", "space"), each("Tickle", "Move the sun"))
  tab.focus(focused)
  tab.key_down(key)
  tab.press("w")
  for _ in 0..2 { tab.key_repeat(key) }
  wait(1250ms)
  expect twist_of(tab) == "Unwinding, with 1.5 turns of twist"
}

// Enough of the slice's pixels to tell one angle of a glass from another.
fn slice_of(tab: BrowserTab) -> List<TestColor> {
  List.filled_by(10, i => tab.color_at(css("#slice"), 60.0 + 20.0 * F64(i), 170.0))
}
