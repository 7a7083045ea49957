// The canvas that shows the room.
import browser
import ./hand
import ./paint/easel { Easel }
import ./play

pub view Room() {
  var is_over_glass = false

  <canvas
    id="room"
    role="img"
    aria-label="A dog asleep in a room, with a sunny window to hang pieces of glass in"
    class.grabbable={@is_over_glass}
    on.pointerdown={hand.press_in_room(event)}
    on.pointermove={
      @is_over_glass = hand.hook_under(event) is not none
      hand.move(event)
    }
    on.pointerup={hand.lift(event)}
    on.pointercancel={hand.lift(event)}
    on.mount={await animate(element)}
  ></canvas>
}

fn animate(canvas: HTMLCanvasElement) {
  var picture = Easel(canvas)
  var last_frame = await Window.next_frame()
  loop {
    now = await Window.next_frame()

    // A hidden tab gets no frames, so a long gap counts as a short one.
    play.advance((now - last_frame).clamp(0.0, 250.0) / 1000.0)
    last_frame = now
    picture.paint(play.world, play.chosen, now / 1000.0)
  }
}
