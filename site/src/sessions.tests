// Drawn sessions of arranging in two tabs, against the ticket's rules written plainly.
import random
import test_tabs { css }
import ./visitor {
  chosen_in, drawer_of, first_places, open_still_room, place_of, places_of, reload,
}

with test_tabs

data Window {
  places: List<(Int, Int)> = first_places,
  hanging: [Bool; 6] = [true, true, true, false, false, false],
}

fn Window.is_free(self, glass: Int, place: (Int, Int)) -> Bool {
  (x, y) = place
  -75 <= x <= 75 and 100 <= y <= 200 and every other, (other_x, other_y) in @places {
    other == glass or not @hanging[other] or (x - other_x).pow(2) + (y - other_y).pow(2) >= 2500
  }
}

fn Window.carry(edit self, glass: Int, right: Int, up: Int) {
  for _ in 0..5 {
    next = (@places[glass].0 + right, @places[glass].1 + up)
    if @hanging[glass] and @is_free(glass, next) { @places[glass] = next }
  }
}

fn Window.hang_up(edit self, glass: Int) {
  (x, y) = @places[glass]
  free =
    List.filled_by(151 * 101, i => (i % 151 - 75, 100 + i / 151)).filter(it => @is_free(glass, it))
  @places[glass] =
    free.min_by(it => ((it.0 - x).pow(2) + (it.1 - y).pow(2), -it.1, it.0)) else return
  @hanging[glass] = true
}

// Only the tab that made the last change has an Undo.
data Model {
  now: Window = Window {},
  past: List<Window> = [],
  future: List<Window> = [],
  owner: Int = 0,
}

fn Model.change(edit self, who: Int, make_change: fn(edit Window)) {
  before = copy @now
  make_change(edit @now)
  if @now == before { return }
  if who != @owner { @past.clear() }
  @owner = who
  @past.push(before)
  @future.clear()
}

const arrows = [("left", -1, 0), ("right", 1, 0), ("up", 0, 1), ("down", 0, -1)]

type Step = arrows | in_or_out | undo | redo | reload | other_tab

const drawn_steps: List<Step> = [
  :arrows, :arrows, :in_or_out, :in_or_out, :undo, :redo, :reload, :other_tab,
]

test "whatever is carried, hung, undone or reloaded in two tabs, both show what the rules say" {
  set_time_limit(300s)
  var rng = random.new(each(1, 2)), model = Model {}, who = 0
  tabs = [open_still_room(), open_still_room()]
  tabs[1].hide()
  for _ in 0..50 {
    (tab, glass) = (tabs[who], rng.below(6))
    tab.press("{glass + 1}")
    match drawn_steps[rng.below(drawn_steps.size)] {
      :arrows => {
        if not tab.is_checked("Arrange") { tab.click("Arrange") }
        (key, right, up) = arrows[rng.below(4)]
        for _ in 0..4 {
          tab.press_in(css("#room"), key)
          model.change(who, (edit it) => it.carry(glass, right, up))
        }
      }
      :in_or_out => if model.now.hanging[glass] {
        tab.press_in("Take down", "enter")
        model.change(who, (edit it) => it.hanging[glass] = false)
      } else {
        tab.press_in("Hang up", "enter")
        model.change(who, (edit it) => it.hang_up(glass))
      }
      :undo => {
        tab.press("ctrl+z")
        if who == model.owner and model.past.pop() is some(before) {
          model.future.push(replace(edit model.now, before))
        }
      }
      :redo => {
        tab.press("ctrl+shift+z")
        if who == model.owner and model.future.pop() is some(after) {
          model.past.push(replace(edit model.now, after))
        }
      }
      :reload => {
        tab.reload()
        if who == model.owner { model = Model { now: model.now } }
      }
      :other_tab => {
        tab.hide()
        who = 1 - who
        tabs[who].show()
      }
    }

    shown = tabs[who]
    chosen = chosen_in(shown).to_int() else panic("a glass has a number")
    expect place_of(shown) == model.now.places[chosen - 1]
    expect drawer_of(shown)
      == [1, 2, 3, 4, 5, 6].filter(it => not model.now.hanging[it - 1]).map(it => "{it}").join(" ")
    expect shown.is_enabled("Undo") == (who == model.owner and not model.past.is_empty())
  }

  for tab in tabs {
    tab.show()
    expect places_of(tab) == model.now.places
  }
}
