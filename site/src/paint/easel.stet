// Puts the picture of the room together, from back to front.
import browser
import ../rules/pendant { Hook }
import ../rules/room
import ../rules/scene { Scene }
import ./backdrop
import ./hanging_glass
import ./pen { Pen, begin_picture, count_wipes_of, match_screen, pen_of, spare_pen }
import ./rainbows { Stamps }
import ./sleeping_dog

// The backdrop is slow to paint, so it's kept until the canvas's size or the sun changes.
pub type Easel { front: Pen, back: Pen, stamps: Stamps, painted_for: (Int, Int, F64)? = none }

pub fn Easel.new(canvas: HTMLCanvasElement) -> Easel {
  count_wipes_of(canvas)
  Easel { front: pen_of(canvas), back: spare_pen(1, 1), stamps: Stamps() }
}

pub fn Easel.paint(edit self, shown: Scene, chosen: Hook, is_arranging: Bool, seconds: F64) {
  twitches = shown.twitches.playing
  match_screen(@front.canvas)
  @refresh_backdrop(shown.sun)
  @front.reset_transform()
  @front.draw_image(@back.canvas, 0, 0)
  begin_picture(@front, room.picture_size)
  sleeping_dog.paint(@front, twitches, seconds)
  for pendant in shown.pendants {
    rainbows.paint(@front, @stamps, pendant.cast.visible_patches())
  }

  sleeping_dog.darken_nose(@front, twitches)
  hanging_glass.paint(@front, shown.hanging(), chosen, is_arranging)
  sleeping_dog.paint_words(@front, twitches, seconds)
}

fn Easel.refresh_backdrop(edit self, sun: F64) {
  (width, height) = (@front.canvas.width, @front.canvas.height)
  if @painted_for == (width, height, sun) { return }
  @painted_for = (width, height, sun)
  @back.canvas.width = width
  @back.canvas.height = height
  @back.fill_style = "#181826"
  @back.fill_rect(0, 0, width, height)
  begin_picture(@back, room.picture_size)
  backdrop.paint(@back, sun)
}
