// The canvas where the chosen glass is seen from above, and recut.
import browser
import ./hand
import ./paint/pen { match_screen, pen_of }
import ./paint/slice
import ./play

// The corner that the pointer is over.
var hovered: Size? = none

pub view Slice() {
  <canvas
    id="slice"
    role="img"
    aria-label="A slice through the glass, from above"
    class={if @hovered is none { "grabbable" } else { "movable" }}
    on.pointerdown={hand.press_in_slice(event)}
    on.pointermove={
      hand.move(event)
      @hovered = hand.corner_under(event)
    }
    on.pointerleave={@hovered = none}
    on.pointerup={hand.lift(event)}
    on.pointercancel={hand.lift(event)}
    on.mount={await keep_painting(element)}
  ></canvas>
  <p>"Seen from above. Drag a corner to recut the glass, or drag round it to turn it."</p>
}

fn keep_painting(canvas: HTMLCanvasElement) {
  loop {
    _ = await Window.next_frame()
    match_screen(canvas)
    slice.paint(
      pen_of(canvas),
      play.world.at(play.chosen),
      play.world.sun,
      hand.held_corner else @hovered,
    )
  }
}
