// What the pointer has hold of. There's one drag at a time, and it's always on the chosen pendant.
import ./paint/slice
import ./play
import ./rules/framing { Framing }
import ./rules/pendant { Hook }
import ./rules/plane { Point, bearing_of, point }
import ./rules/position { in_centimeters }
import ./rules/room
import ./rules/silhouette
import ./rules/thread { twist_for_pull }
import ./saved
import ./workshop

// Each `offset` is from the pointer to what it holds, so that nothing jumps when it's picked up.
type Grip =
  | twisting(from_x: F64, from_angle: F64)
  | carrying(offset: Point)
  | cutting(corner: Size, offset: Point)
  | turning(offset: F64)

data Drag { pointer: Int, grip: Grip }

var drag: Drag? = none

// While this is on, a drag in the room carries a glass instead of winding it.
pub var is_arranging = false

pub live held_corner: Size? = if @drag?.grip is some(:cutting(corner, _)) { corner } else { none }

pub live is_carrying = @drag?.grip is some(:carrying(_))

// Whether the drag is making a change that will be saved when it ends.
pub live has_unfinished_step = @drag?.grip is some(:carrying(_) | :cutting(_, _))

pub fn set_arranging(is_on: Bool) {
  release()
  @is_arranging = is_on
}

pub fn hook_under(event: PointerEvent) -> Hook? {
  silhouette.hook_under(play.world.hanging(), in_room(event))
}

pub fn corner_under(event: PointerEvent) -> Size? {
  play.glass.cut.corner_near(play.angle(), in_slice(event))
}

pub fn press_in_room(event: PointerEvent) {
  if not can_begin(event) { return }
  play.choose(hook_under(event) else return)
  if @is_arranging {
    @drag = Drag {
      pointer: event.id,
      grip: :carrying(play.position.point() - in_centimeters(in_room(event))),
    }

    return
  }

  play.hold(play.angle())
  @drag = Drag { pointer: event.id, grip: :twisting(in_room(event).x, play.angle()) }
}

// Any press steadies the glass, since a whirling corner can't be caught.
pub fn press_in_slice(event: PointerEvent) {
  if not can_begin(event) or not play.is_hanging { return }
  play.turn_to(play.angle())
  grip: Grip = match corner_under(event) {
    some(corner) => :cutting(corner, play.glass.cut.outline(play.angle())[corner] - in_slice(event))
    none => :turning(play.angle() - bearing_of(in_slice(event)))
  }

  @drag = Drag { pointer: event.id, grip }
}

pub fn move(event: PointerEvent) {
  held = @drag else return
  if held.pointer != event.id { return }
  match held.grip {
    :twisting(from_x, from_angle) =>
      play.hold(from_angle + twist_for_pull(in_room(event).x - from_x))
    :carrying(offset) => play.carry_toward(in_centimeters(in_room(event)) + offset)
    :cutting(corner, offset) => workshop.drag_corner(corner, in_slice(event) + offset)
    :turning(offset) => play.turn_to(bearing_of(in_slice(event)) + offset)
  }
}

pub fn lift(event: PointerEvent) {
  if @drag?.pointer == event.id { release() }
}

// Ends any drag, as if its pointer had been lifted.
pub fn release() {
  held = @drag.take() else return
  match held.grip {
    :twisting(_, _) => play.let_go()
    :carrying(_) => workshop.finish_carry()
    :cutting(_, _) => workshop.finish_cut()
    :turning(_) => return
  }
}

// A button that's let go in another window may never be reported.
task release_on_blur {
  loop {
    await Window.wait_for(["blur"])
    release()
  }
}

// The drag ends after the other tab's glass is loaded, so that a half-made change isn't saved over
// it.
task give_way_to_other_tabs {
  restart on saved.outside_changes

  workshop.load()
  release()
}

fn can_begin(event: PointerEvent) -> Bool { @drag is none and event.button == 0 }

fn in_room(event: PointerEvent) -> Point { in_picture(room.picture_size, event) }

// This is measured from the thread.
fn in_slice(event: PointerEvent) -> Point { in_picture(slice.picture_size, event) - slice.center }

fn in_picture(picture: Point, event: PointerEvent) -> Point {
  Framing(picture, point(event.width, event.height)).in_picture(point(event.x, event.y))
}
