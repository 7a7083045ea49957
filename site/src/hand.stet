// What the pointer has hold of. There's one drag at a time, and it's always on the chosen pendant.
import ./play
import ./rules/framing { Framing }
import ./rules/pendant { Hook }
import ./rules/plane { Point, point }
import ./rules/room
import ./rules/thread { twist_for_pull }

type Grip = twisting(from_x: F64, from_angle: F64)

data Drag { pointer: Int, grip: Grip }

var drag: Drag? = none

pub fn hook_under(event: PointerEvent) -> Hook? { Hook.under(place_in(room.picture_size, event)) }

pub fn press_in_room(event: PointerEvent) {
  if not can_begin(event) { return }
  play.choose(hook_under(event) else return)
  play.hold(play.angle())
  @drag = Drag {
    pointer: event.id,
    grip: :twisting(place_in(room.picture_size, event).x, play.angle()),
  }
}

pub fn move(event: PointerEvent) {
  held = @drag else return
  if held.pointer != event.id { return }
  match held.grip {
    :twisting(from_x, from_angle) =>
      play.hold(from_angle + twist_for_pull(place_in(room.picture_size, event).x - from_x))
  }
}

pub fn lift(event: PointerEvent) {
  if @drag?.pointer == event.id { release() }
}

// Ends any drag, as if its pointer had been lifted.
pub fn release() {
  held = @drag.take() else return
  match held.grip {
    :twisting(_, _) => play.let_go()
  }
}

// A button that's let go in another window may never be reported.
task release_on_blur {
  loop {
    await Window.wait_for(["blur"])
    release()
  }
}

fn can_begin(event: PointerEvent) -> Bool { @drag is none and event.button == 0 }

fn place_in(picture: Point, event: PointerEvent) -> Point {
  Framing(picture, point(event.width, event.height)).in_picture(point(event.x, event.y))
}
