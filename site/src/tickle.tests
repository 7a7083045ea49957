// Tickle rests a rainbow on the nose, or says why it can't.
import test_tabs { BrowserTab, css, wait }
import ./visitor { choose, has_corner_at, open_still_room, still, take_down, twist_of }

with test_tabs

const only_sunlight = "Only plain sunlight reaches her nose. Try another cut, or move the sun."
const out_of_reach = "This cut can't reach the nose. Try moving a corner, or the sun."

fn notices_in(tab: BrowserTab) -> List<Text> {
  tab.texts(css(".toast")).map(it => it.replace(" ×", ""))
}

// Her muzzle is warm gray and sunlight is golden, so only a rainbow's violet end makes it this
// blue.
fn has_violet_on_muzzle(tab: BrowserTab) -> Bool {
  pixel = tab.color_at(css("#room"), 294.0, 688.0)
  pixel.b > pixel.g + 25
}

test "Tickle passes over brighter sunlight for a rainbow, and shows no notice" {
  tab = open_still_room()
  take_down(tab, ["2"])
  (number, presses) = each(("6", ["Hang up", "Glass"]), ("3", ["Prism", "Glass"]))
  choose(tab, number)
  for pressed in presses { tab.click(pressed) }
  wait(250ms)
  expect not has_violet_on_muzzle(tab)
  tab.click("Tickle")
  wait(3s)
  expect has_violet_on_muzzle(tab) and twist_of(tab) == still
  expect notices_in(tab).is_empty()
}

test "where only sunlight can reach the nose, Tickle rests that there and says so" {
  tab = open_still_room()
  tab.click("Diamond")
  wait(250ms)
  expect tab.color_at(css("#room"), 294.0, 662.0).r < 200
  tab.click("Tickle")
  wait(3s)
  pixel = tab.color_at(css("#room"), 294.0, 662.0)
  expect pixel.r > 240 and pixel.g > 220 and twist_of(tab) == still
  expect notices_in(tab) == [only_sunlight]
}

test "where no light can reach the nose, Tickle says so and leaves the glass alone" {
  tab = open_still_room()
  tab.click("Drop")
  tab.type("Move the sun", "25")
  wait(250ms)
  tab.click("Tickle")
  wait(1s)
  expect has_corner_at(tab, (247.0, 164.2))
  expect notices_in(tab) == [out_of_reach]
}
