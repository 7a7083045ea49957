// The canvas where the chosen glass is seen from above, and recut.
import browser
import ./arrows { Arrow, arrow_in, is_press_of }
import ./commands { run }
import ./hand
import ./paint/pen { match_screen, pen_of }
import ./paint/slice
import ./play

// These are the corners that the pointer is over, and that the keyboard has picked.
var hovered: Size? = none
var picked: Size? = none

// This is both the corner that's painted gold and the one that the keys act on.
live lit: Size? = hand.held_corner else marked_among(play.glass.cut.corners.size)

pub view Slice() {
  <canvas
    id="slice"
    role="application"
    tabindex="0"
    aria-label="A slice through the glass. Space picks a corner, and the arrows move it."
    aria-disabled={not play.is_hanging}
    class={
      if not play.is_hanging { "" } else if @hovered is none { "grabbable" } else { "movable" }
    }
    on.pointerdown={hand.press_in_slice(event)}
    on.pointermove={
      hand.move(event)
      @hovered = hand.corner_under(event)
    }
    on.pointerleave={@hovered = none}
    on.pointerup={hand.lift(event)}
    on.pointercancel={hand.lift(event)}
    on.keydown={press(event)}
    on.blur={@picked = none}
    on.mount={await keep_painting(element)}
  ></canvas>
  if play.is_hanging {
    <p>"Seen from above. Drag a corner to recut the glass, or drag round it to turn it."</p>
  } else {
    <p>"Seen from above, in the drawer. Hang the glass up to recut it, or to turn it."</p>
  }
}

// The glass may have been swapped for one with fewer corners since either was marked.
fn marked_among(count: Size) -> Size? {
  if @hovered is some(corner) and corner < count { return corner }
  @picked.map(corner => corner % count)
}

fn press(event: KeyEvent) {
  if not play.is_hanging { return }
  if is_press_of(event, " ") {
    pick(@lit.map(corner => corner + 1) else 0)
  } else {
    nudge(arrow_in(event) else return)
  }

  event.prevent_default()
}

fn pick(corner: Size) {
  @picked = corner
  @hovered = none
  run(:steady)
}

fn nudge(arrow: Arrow) {
  corner = @lit else 0
  pick(corner)
  run(:nudge_corner(corner, arrow))
}

fn keep_painting(canvas: HTMLCanvasElement) {
  loop {
    _ = await Window.next_frame()
    match_screen(canvas)
    if play.is_hanging {
      slice.paint(pen_of(canvas), play.world.at(play.chosen), play.world.sun, @lit)
    } else {
      slice.paint_in_drawer(pen_of(canvas), play.world.at(play.chosen))
    }
  }
}
