// Recutting and arranging the glass, and undoing that.
import extra/undo
import ./arrows { Arrow }
import ./play
import ./rules/collection { Collection }
import ./rules/cut { Corner }
import ./rules/pendant { Hook }
import ./rules/plane { Point, point, turned }
import ./saved

// An arrow moves a corner by this many of the slice's units, and a glass by this many centimeters.
const corner_nudge = 5.0
const glass_nudge = 5.0

var history = undo.History<Collection>.new()

// The glass as it was after the last finished change. During a drag, the scene is ahead of this.
var finished = saved.collection

pub live mine = @finished.mine(play.chosen)
pub live can_undo = @history.can_undo()
pub live can_redo = @history.can_redo()

// Moves a corner of the chosen glass to a point of the slice. Call `finish_cut` afterward.
pub fn drag_corner(index: Size, target: Point) {
  play.move_corner(index, Corner.near(turned(target, -play.angle())))
}

pub fn nudge_corner(index: Size, arrow: Arrow) {
  // The slice's y runs down the screen.
  by = point(arrow.rightward, -arrow.upward) * corner_nudge
  drag_corner(index, play.glass.cut.outline(play.angle())[index] + by)
  finish_cut()
}

pub fn nudge_glass(arrow: Arrow) {
  play.carry_by(point(arrow.rightward, arrow.upward) * glass_nudge)
  finish_carry()
}

// Makes a change as one step. It's given the chosen hook.
pub fn change(make_change: pure fn(edit Collection, Hook)) {
  record(make_change)
  play.take_on(@finished)
}

// Makes one step of all that has been done to the chosen glass's corners since the last one.
pub fn finish_cut() {
  outline = copy play.glass.cut

  // A copied cut that was only touched mustn't replace the glass's Mine.
  if outline == @finished.at(play.chosen).cut { return }
  record((edit it, hook) => it.recut(hook, outline))
}

// Makes one step of all the carrying that the chosen glass has had since the last one.
pub fn finish_carry() {
  position = play.position
  record((edit it, hook) => it.arrangement.move(hook, position))
}

pub fn step_back() {
  from = copy @finished
  if @history.undo(edit @finished) { keep_step(from) }
}

pub fn step_forward() {
  from = copy @finished
  if @history.redo(edit @finished) { keep_step(from) }
}

// Takes on what another tab has saved. Undo would erase that tab's work, so it starts afresh.
pub fn load() {
  @finished = saved.collection
  @history.clear()
  play.take_on(@finished)
}

fn record(make_change: pure fn(edit Collection, Hook)) {
  (hook, before) = (play.chosen, copy @finished)
  make_change(edit @finished, hook)
  if @finished == before { return }
  @history.record(before)
  saved.change((edit it) => make_change(edit it, hook))
}

fn keep_step(from: Collection) {
  to = copy @finished
  saved.change((edit it) => it.retrace(from, to))

  // If just one pendant changes, it's chosen too, so that the person sees what happened.
  if Hook.all.filter(hook => not play.world.matches(to, hook)) is [changed] { play.choose(changed) }
  play.take_on(to)
}
