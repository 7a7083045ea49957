// Random sessions in two tabs, compared with README.md's rules written plainly.
import random
import test_tabs { BrowserTab, css }
import ./rules/cut { Cut, Shape }
import ./rules/pendant { Glass, Hook }
import ./rules/spectrum { Material }
import ./visitor {
  choices_of, choose, chosen_in, drawer_of, first_places, open_still_room, place_of, places_of,
  reload, saved_collection, saved_glass,
}

with test_tabs

// Two tabs, and a model of the state that they share. `front` is the tab that's in use. Only
// `owner`, which made the last change, has an Undo.
data Session<State> {
  tabs: List<BrowserTab>,
  now: State,
  past: List<State> = [],
  future: List<State> = [],
  front: Int = 0,
  owner: Int = 0,
}

fn open_session<State>(take first: State) -> Session<State> {
  tabs: List<BrowserTab> = [open_still_room(), open_still_room()]
  tabs[1].hide()
  Session { tabs, now: first }
}

fn Session.tab(self) -> BrowserTab { @tabs[@front] }

fn Session.can_undo(self) -> Bool { @front == @owner and not @past.is_empty() }

// Tells the model what has just been done in the front tab.
fn Session.note<State: Equal + Copy>(edit self, make_change: fn(edit State)) {
  before = copy @now
  make_change(edit @now)
  if @now == before { return }
  if @front != @owner { @past.clear() }
  @owner = @front
  @past.push(before)
  @future.clear()
}

// Each of these four acts on both the page and the model.
fn Session.undo(edit self) {
  @tab().press("ctrl+z")
  if @front == @owner and @past.pop() is some(before) { @future.push(replace(edit @now, before)) }
}

fn Session.redo(edit self) {
  @tab().press("ctrl+shift+z")
  if @front == @owner and @future.pop() is some(after) { @past.push(replace(edit @now, after)) }
}

fn Session.reload(edit self) {
  @tab().reload()
  if @front != @owner { return }
  @past.clear()
  @future.clear()
}

fn Session.change_tabs(edit self) {
  @tab().hide()
  @front = 1 - @front
  @tab().show()
}

// The sessions of recutting model each glass, and the cut that's behind its Mine.
data Held { glass: Glass, mine: Cut? = none }

type RecutStep =
  | by_hand
  | ready_made
  | material
  | mine
  | copy_to_all
  | undo
  | redo
  | reload
  | other_tab
  | other_hook

test "whatever is pressed or reloaded in two tabs, each hook has its last hand-made cut" {
  set_time_limit(240s)
  var rng = random.new(each(1, 2, 3)), hook = Hook.two
  var session = open_session(Hook.all.map(it => Held { glass: it.first_glass() }))
  for _ in 0..80 {
    (tab, at, held) = (session.tab(), Int(hook), copy session.now[Int(hook)])
    if chosen_in(tab) != hook.label { choose(tab, hook.label) }
    expect tab.is_enabled("Mine") == (held.mine is not none)
    expect choices_of(tab).starts_with("Mine") == (held.mine == held.glass.cut)
    expect tab.is_enabled("Copy to all") == session.now[..3].any(it => it.glass != held.glass)

    match RecutStep.all[rng.below(RecutStep.all.size)] {
      :by_hand => {
        tab.press_in(css("#slice"), ["left", "right", "up", "down"][rng.below(4)])
        cut = saved_glass(tab, hook).cut
        is_new = cut != held.glass.cut and Shape.all.all(shape => shape.cut() != cut)
        session.note((edit it) => {
          it[at].glass.cut = cut
          if is_new { it[at].mine = cut }
        })
      }
      :ready_made => {
        shape = Shape.all[rng.below(5)]
        tab.click(shape.label)
        session.note((edit it) => it[at].glass.cut = shape.cut())
      }
      :material => {
        material = Material.all[rng.below(3)]
        tab.click(material.label)
        session.note((edit it) => it[at].glass.material = material)
      }
      :mine => if held.mine is some(cut) {
        tab.click("Mine")
        session.note((edit it) => it[at].glass.cut = cut)
      }
      :copy_to_all => {
        tab.press("c")
        session.note((edit it) => {
          for hanging in 0..3 { it[hanging].glass = held.glass }
        })
      }
      :undo => session.undo()
      :redo => session.redo()
      :reload => session.reload()
      :other_tab => session.change_tabs()
      :other_hook => hook = Hook.all[rng.below(3)]
    }

    saved = saved_collection(tab)
    expect Hook.all.map(it => Held { glass: saved.at(it), mine: saved.mine(it) }) == session.now
  }

  tab = session.tab()
  tab.reload()
  for checked in Hook.all {
    mine = session.now[Int(checked)].mine else continue
    choose(tab, checked.label)
    for name in ["Prism", "Mine"] { tab.click(name) }
    expect saved_glass(tab, checked).cut == mine
  }
}

// The sessions of arranging model where each glass is.
data Window {
  places: List<(Int, Int)> = first_places,
  hanging: [Bool; 6] = [true, true, true, false, false, false],
}

fn Window.is_free(self, glass: Int, place: (Int, Int)) -> Bool {
  (x, y) = place
  -75 <= x <= 75 and 100 <= y <= 200 and every other, (other_x, other_y) in @places {
    other == glass or not @hanging[other] or (x - other_x).pow(2) + (y - other_y).pow(2) >= 2500
  }
}

fn Window.carry(edit self, glass: Int, right: Int, up: Int) {
  for _ in 0..5 {
    next = (@places[glass].0 + right, @places[glass].1 + up)
    if @hanging[glass] and @is_free(glass, next) { @places[glass] = next }
  }
}

fn Window.hang_up(edit self, glass: Int) {
  (x, y) = @places[glass]
  free =
    List.filled_by(151 * 101, i => (i % 151 - 75, 100 + i / 151)).filter(it => @is_free(glass, it))
  @places[glass] =
    free.min_by(it => ((it.0 - x).pow(2) + (it.1 - y).pow(2), -it.1, it.0)) else return
  @hanging[glass] = true
}

const arrows = [("left", -1, 0), ("right", 1, 0), ("up", 0, 1), ("down", 0, -1)]

type ArrangeStep = arrows | in_or_out | undo | redo | reload | other_tab

const arrange_steps: List<ArrangeStep> = [
  :arrows, :arrows, :in_or_out, :in_or_out, :undo, :redo, :reload, :other_tab,
]

test "whatever is carried, hung, undone or reloaded in two tabs, both show what the rules say" {
  set_time_limit(300s)
  var rng = random.new(each(1, 2)), session = open_session(Window {})
  for _ in 0..50 {
    (tab, glass) = (session.tab(), rng.below(6))
    tab.press("{glass + 1}")
    match arrange_steps[rng.below(arrange_steps.size)] {
      :arrows => {
        if not tab.is_checked("Arrange") { tab.click("Arrange") }
        (key, right, up) = arrows[rng.below(4)]
        for _ in 0..4 {
          tab.press_in(css("#room"), key)
          session.note((edit it) => it.carry(glass, right, up))
        }
      }
      :in_or_out => if session.now.hanging[glass] {
        tab.press_in("Take down", "enter")
        session.note((edit it) => it.hanging[glass] = false)
      } else {
        tab.press_in("Hang up", "enter")
        session.note((edit it) => it.hang_up(glass))
      }
      :undo => session.undo()
      :redo => session.redo()
      :reload => session.reload()
      :other_tab => session.change_tabs()
    }

    (shown, model) = (session.tab(), session.now)
    chosen = chosen_in(shown).to_int() else panic("a glass has a number")
    expect place_of(shown) == model.places[chosen - 1]
    expect drawer_of(shown)
      == [1, 2, 3, 4, 5, 6].filter(it => not model.hanging[it - 1]).map(it => "{it}").join(" ")
    expect shown.is_enabled("Undo") == session.can_undo()
  }

  for tab in session.tabs {
    tab.show()
    expect places_of(tab) == session.now.places
  }
}
