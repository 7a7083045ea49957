// How a picture is fitted into a canvas of any shape.
import ./plane { Point }

// `corner` is where the picture's top left corner is, in the canvas.
pub data Framing { corner: Point, scale: F64 }

// Makes the picture as large as will fit, and centers it.
pub fn Framing.new(picture: Point, canvas: Point) -> Framing {
  scale = min(canvas.x / picture.x, canvas.y / picture.y)
  Framing { corner: (canvas - picture * scale) / 2.0, scale }
}

pub fn Framing.in_picture(self, in_canvas: Point) -> Point { (in_canvas - @corner) / @scale }

test "a wide canvas has room on both sides of the picture" {
  framing = Framing(plane.point(100.0, 80.0), plane.point(300.0, 160.0))
  expect framing.in_picture(plane.point(50.0, 160.0)) == plane.point(0.0, 80.0)
}
