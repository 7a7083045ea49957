// A cut that was made by hand stays behind the button Mine.
import json { Json }
import random
import test_tabs { BrowserTab, css, wait }
import ./rules/cut { Cut, Shape }
import ./rules/pendant { Glass, Hook }
import ./rules/spectrum { Material }
import ./visitor { apex, choices_of, has_corner_at, open_still_room, pull }

with test_tabs

const dent = (190.0, 140.0)

fn recut_by_hand(tab: BrowserTab) {
  pull(tab, "#slice", apex, dent)
  tab.pointer_up()
}

fn reload(tab: BrowserTab) {
  tab.reload()
  wait(500ms)
}

test "a hand-made cut outlasts a ready-made one and a reload, on its own hook alone" {
  tab = open_still_room()
  expect tab.is_disabled("Mine")
  recut_by_hand(tab)
  expect choices_of(tab) == "Mine Crystal"
  tab.click("Gem")
  tab.click("Diamond")
  reload(tab)
  tab.click("Mine")
  expect [dent, (87.5, 204.8), (125.2, 53.4)].all(place => has_corner_at(tab, place))
  expect choices_of(tab) == "Mine Diamond"
  tab.click("Undo")
  expect choices_of(tab) == "Gem Diamond"
  for name in ["Left", "Right"] {
    tab.click(name)
    expect tab.is_disabled("Mine")
  }
}

test "a hand-made cut outlasts a change in another tab, and either tab can hang it again" {
  set_time_limit(120s)
  first = open_still_room()
  recut_by_hand(first)
  first.click("Gem")
  second = open_still_room()
  second.click("Left")
  second.click("Diamond")
  second.click("Middle")
  for tab in [first, second] {
    expect choices_of(tab) == "Gem Crystal" and tab.is_enabled("Mine")
  }

  [first, second][each(0, 1)].click("Mine")
  for tab in [first, second] {
    expect has_corner_at(tab, dent) and choices_of(tab) == "Mine Crystal"
  }
}

data Saved { glasses: List<Glass> }
Saved is Json

fn saved_glass(tab: BrowserTab, hook: Hook) -> Glass {
  text = tab.stored(:local, "glass") else return hook.first_glass()
  json.decode<Saved>(text).glasses[Int(hook)]
}

// This is the ticket's rule, written plainly. Only the tab that made the last change has an Undo.
data Held { glass: Glass, mine: Cut? = none }

data Model {
  now: List<Held> = Hook.all.map(hook => Held { glass: hook.first_glass() }),
  past: List<List<Held>> = [],
  future: List<List<Held>> = [],
  owner: Int = 0,
}

fn Model.hang(edit self, who: Int, hook: Hook, glass: Glass) {
  if glass == @now[Int(hook)].glass { return }
  if who != @owner { @past.clear() }
  @owner = who
  @past.push(@now)
  @future.clear()
  @now[Int(hook)].glass = glass
  if Shape.all.all(shape => shape.cut() != glass.cut) { @now[Int(hook)].mine = glass.cut }
}

type Step = by_hand | ready_made | material | mine | undo | redo | reload | other_tab | other_hook

test "whatever is pressed or reloaded in two tabs, each hook has its last hand-made cut" {
  set_time_limit(240s)
  var rng = random.new(each(1, 2, 3)), model = Model {}, who = 0, hook = Hook.middle
  tabs = [open_still_room(), open_still_room()]
  for _ in 0..80 {
    (tab, held) = (tabs[who], copy model.now[Int(hook)])
    tab.click(hook.label)
    expect tab.is_enabled("Mine") == (held.mine is not none)
    expect choices_of(tab).starts_with("Mine") == (held.mine == held.glass.cut)

    match Step.all[rng.below(Step.all.size)] {
      :by_hand => {
        tab.press_in(css("#slice"), ["left", "right", "up", "down"][rng.below(4)])
        model.hang(who, hook, Glass { ..held.glass, cut: saved_glass(tab, hook).cut })
      }
      :ready_made => {
        shape = Shape.all[rng.below(5)]
        tab.click(shape.label)
        model.hang(who, hook, Glass { ..held.glass, cut: shape.cut() })
      }
      :material => {
        material = Material.all[rng.below(3)]
        tab.click(material.label)
        model.hang(who, hook, Glass { ..held.glass, material })
      }
      :mine => if held.mine is some(cut) {
        tab.click("Mine")
        model.hang(who, hook, Glass { ..held.glass, cut })
      }
      :undo => {
        tab.press("ctrl+z")
        if who == model.owner and model.past.pop() is some(before) {
          model.future.push(replace(edit model.now, before))
        }
      }
      :redo => {
        tab.press("ctrl+shift+z")
        if who == model.owner and model.future.pop() is some(after) {
          model.past.push(replace(edit model.now, after))
        }
      }
      :reload => {
        tab.reload()
        if who == model.owner { model = Model { now: model.now } }
      }
      :other_tab => who = 1 - who
      :other_hook => hook = Hook.all[rng.below(3)]
    }

    expect Hook.all.map(it => saved_glass(tab, it)) == model.now.map(it => it.glass)
  }

  tabs[0].reload()
  for checked in Hook.all {
    mine = model.now[Int(checked)].mine else continue
    for name in [checked.label, "Prism", "Mine"] { tabs[0].click(name) }
    expect saved_glass(tabs[0], checked).cut == mine
  }
}

// A tab that's frozen in the background isn't told what the others save.
test "nothing that's pressed in a tab that missed a newer cut can lose it" {
  set_time_limit(120s)
  tab = open_still_room()
  tab.press_in(css("#slice"), "up")
  for name in ["Kite", "Mine", "Glass", "Undo"] { tab.click(name) }
  (earlier, pressed) = each(
    ("Crystal", "Gem"),
    ("Crystal", "Diamond"),
    ("Crystal", "Undo"),
    ("Crystal", "Redo"),
    ("Wedge", "Mine"),
  )
  tab.click(earlier)

  other = open_still_room(browser: "other")
  recut_by_hand(other)
  other.click("Drop")
  tab.store(:local, "glass", other.stored(:local, "glass"), is_heard: false)
  other.close()

  tab.click(pressed)
  reload(tab)
  tab.click("Mine")
  expect has_corner_at(tab, dent)
}
