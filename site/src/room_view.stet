// The canvas that shows the room.
import browser
import ./paint/easel { Easel }
import ./play

pub view Room() {
  <canvas
    id="room"
    role="img"
    aria-label="A dog asleep in a room, with three pieces of glass hanging in its sunny window"
    on.mount={await keep_painting(element)}
  ></canvas>
}

fn keep_painting(canvas: HTMLCanvasElement) {
  var picture = Easel(canvas)
  loop {
    _ = await Window.next_frame()
    picture.paint(play.world)
  }
}
