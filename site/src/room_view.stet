// The canvas that shows the room.
import browser
import ./arrows { arrow_in }
import ./commands { run }
import ./hand
import ./paint/easel { Easel }
import ./paint/pen
import ./play

pub view Room() {
  var is_over_glass = false

  <canvas
    id="room"
    role={if hand.is_arranging { "application" } else { "img" }}
    tabindex={if hand.is_arranging { some(0) } else { none }}
    aria-label={
      if hand.is_arranging {
        "The room. The arrows carry the chosen glass."
      } else {
        "A dog asleep in a room, with a sunny window to hang pieces of glass in"
      }
    }
    class.grabbable={@is_over_glass and not hand.is_arranging}
    class.movable={@is_over_glass and hand.is_arranging}
    on.keydown={press(event)}
    on.pointerdown={hand.press_in_room(event)}
    on.pointermove={
      @is_over_glass = hand.hook_under(event) is not none
      hand.move(event)
    }
    on.pointerup={hand.lift(event)}
    on.pointercancel={hand.lift(event)}
  ></canvas>
}

// A swipe on the room scrolls the page, since the room may fill the screen. But a touch that has
// picked up a glass mustn't, and the browser asks about that just after its pointerdown.
task keep_carries_from_scrolling {
  run while hand.is_arranging

  await next_draw()
  canvas = document.element("canvas#room")
  canvas.on_touchstart(touch => {
    if not hand.is_carrying { return }

    // While the page glides from a flick, the browser keeps the touch for scrolling.
    if not touch.cancelable {
      hand.release()
      return
    }

    // This also stops a tap from giving the room the focus.
    touch.prevent_default()
    canvas.focus(prevent_scroll: true)
  }, passive: false)
}

fn press(event: KeyEvent) {
  if not hand.is_arranging { return }
  run(:nudge_glass(arrow_in(event) else return))
  event.prevent_default()
}

// A reset of the browser's graphics wipes what the easel keeps, so it then starts with a new one.
task animate {
  restart on pen.wipes

  await next_draw()
  var picture = Easel(document.element("canvas#room"))
  var last_frame = await Window.next_frame()
  loop {
    now = await Window.next_frame()

    // A hidden tab gets no frames, so a long gap counts as a short one.
    play.advance((now - last_frame).clamp(0.0, 250.0) / 1000.0)
    last_frame = now
    picture.paint(play.world, play.chosen, hand.is_arranging, now / 1000.0)
  }
}
