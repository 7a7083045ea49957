// The canvas where the chosen glass is seen from above, and recut.
import browser
import ./commands { run }
import ./hand
import ./paint/pen { match_screen, pen_of }
import ./paint/slice
import ./play
import ./rules/plane { Point, point }

const key_step = 5.0

// These are the corners that the pointer is over, and that the keyboard has picked.
var hovered: Size? = none
var picked: Size? = none

// The glass may have been swapped for one with fewer corners since.
live keyed: Size? = @picked.map(corner => corner % play.glass.cut.corners.size)

pub view Slice() {
  <canvas
    id="slice"
    role="application"
    tabindex="0"
    aria-label="A slice through the glass. Space picks a corner, and the arrows move it."
    class={if @hovered is none { "grabbable" } else { "movable" }}
    on.pointerdown={hand.press_in_slice(event)}
    on.pointermove={
      hand.move(event)
      @hovered = hand.corner_under(event)
    }
    on.pointerleave={@hovered = none}
    on.pointerup={hand.lift(event)}
    on.pointercancel={hand.lift(event)}
    on.keydown={press(event)}
    on.blur={@picked = none}
    on.mount={await keep_painting(element)}
  ></canvas>
  <p>"Seen from above. Drag a corner to recut the glass, or drag round it to turn it."</p>
}

fn press(event: KeyEvent) {
  if event.alt or event.ctrl or event.meta { return }
  match event.key {
    " " => pick(@keyed.map(corner => corner + 1) else 0)
    "ArrowLeft" => nudge(point(-key_step, 0.0))
    "ArrowRight" => nudge(point(key_step, 0.0))
    "ArrowUp" => nudge(point(0.0, -key_step))
    "ArrowDown" => nudge(point(0.0, key_step))
    else => return
  }

  event.prevent_default()
}

fn pick(corner: Size) {
  @picked = corner
  @hovered = none
  run(:steady)
}

fn nudge(by: Point) {
  corner = @keyed else 0
  pick(corner)
  run(:nudge(corner, by))
}

fn keep_painting(canvas: HTMLCanvasElement) {
  loop {
    _ = await Window.next_frame()
    match_screen(canvas)
    slice.paint(
      pen_of(canvas),
      play.world.at(play.chosen),
      play.world.sun,
      hand.held_corner else @hovered else @keyed,
    )
  }
}
