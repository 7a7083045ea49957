// Recutting the glass, and undoing that.
import extra/undo
import ./play
import ./rules/cut { Corner }
import ./rules/pendant { Glass, Hook }
import ./rules/plane { Point, turned }
import ./saved

var history = undo.History<List<Glass>>.new()

// The glass as it was after the last finished change. During a drag, the scene is ahead of this.
var finished = hanging()

pub live can_undo = @history.can_undo()
pub live can_redo = @history.can_redo()

// Moves a corner of the chosen glass to a place that's seen from above. Call `finish` afterward.
pub fn drag_corner(index: Size, place: Point) {
  play.move_corner(index, Corner.near(turned(place, -play.angle())))
}

pub fn nudge_corner(index: Size, by: Point) {
  drag_corner(index, play.glass.cut.outline(play.angle())[index] + by)
  finish()
}

// Changes the chosen glass, as one step.
pub fn change(make_change: fn(edit Glass)) {
  var glass = play.glass
  make_change(edit glass)
  play.hang(play.chosen, glass)
  finish()
}

// Makes one step of all that has changed since the last one.
pub fn finish() {
  if hanging() == @finished { return }
  @history.record(replace(edit @finished, hanging()))
  saved.keep(play.chosen, play.glass)
}

pub fn step_back() {
  if @history.undo(edit @finished) { hang_finished() }
}

pub fn step_forward() {
  if @history.redo(edit @finished) { hang_finished() }
}

// Takes on what another tab has saved. Undo would erase that tab's work, so it starts afresh.
pub fn load() {
  @finished = saved.glasses
  @history.clear()
  for hook in Hook.all { play.hang(hook, @finished[Int(hook)]) }
}

// The pendant that changes is chosen too, so that the person sees what happened.
fn hang_finished() {
  for hook in Hook.all {
    if play.world.at(hook).glass == @finished[Int(hook)] { continue }
    play.hang(hook, @finished[Int(hook)])
    play.choose(hook)
    saved.keep(hook, play.glass)
  }
}

fn hanging() -> List<Glass> { play.world.pendants.map(it => it.glass) }
