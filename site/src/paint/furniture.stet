// The things that make the room someone's home.
import browser
import math { tau }
import ../rules/plane { point }
import ../rules/room { half_width, seen }
import ./pen { Pen, circle, draw_at, fill, oval, polygon, shade, stroke }

const shadow = "#0d0a1450"

pub fn paint(pen: Pen) {
  paint_rug(pen)
  paint_portrait(pen)
  draw_at(pen, seen(1.3, 0.5, 0.0), () => paint_plant(pen))
  draw_at(pen, seen(-1.25, 0.62, 0.0), () => paint_bowl(pen))
  draw_at(pen, seen(-1.32, 2.0, 0.0), () => paint_ball(pen))
}

fn paint_rug(pen: Pen) {
  rings = [
    (1.02, shadow),
    (1.0, "#24394a"),
    (0.95, "#6b5448"),
    (0.93, "#24394a"),
    (0.86, "#59373f"),
    (0.8, "#2a4152"),
    (0.6, "#24394a"),
  ]
  for (size, color) in rings { fill(pen, color, rug_ring(size)) }
  pen.set_line_dash([1.0, 9.0])
  for size in [0.83, 0.72] { stroke(pen, "#c9a87860", 2.5, rug_ring(size)) }
  pen.set_line_dash([])
}

fn rug_ring(size: F64) -> Path2D {
  polygon(List.filled_by(90, i => {
    angle = tau * F64(i) / 90.0
    seen(0.05 + 1.36 * size * angle.cos(), 1.86 + 0.74 * size * angle.sin(), 0.0)
  }))
}

// The dog has a picture of a bone.
fn paint_portrait(pen: Pen) {
  frame = polygon(room.upright(point(half_width, 1.4), point(half_width, 1.95), 1.5, 1.95))
  fill(pen, "#27343f", frame)
  stroke(pen, "#70583a", 6.0, frame)
  draw_at(pen, seen(half_width, 1.7, 1.72), () => {
    pen.transform(0.62, -0.3, 0.1, 0.9, 0, 0)
    fill(
      pen,
      "#8f887f",
      Path2D("M-20-6a9 9 0 1 0-12 6a9 9 0 1 0 12 6h40a9 9 0 1 0 12-6a9 9 0 1 0-12-6z"),
    )
  })
}

fn paint_plant(pen: Pen) {
  fill(pen, shadow, oval(point(4.0, 0.0), 36.0, 9.0))
  leaves = [
    (-0.85, 0.75), (0.8, 0.8), (-0.45, 1.05), (0.42, 1.1), (-0.05, 1.25), (0.2, 0.8), (-0.28, 0.7),
  ]
  for i, (lean, size) in leaves {
    draw_at(pen, point(0.0, -46.0), angle: lean, () => {
      pen.scale(size, size)
      fill(
        pen,
        ["#2a5546", "#356a50", "#437d58"][i * 3 / leaves.size],
        Path2D("M0-34C-24-56-16-96 0-118C16-96 24-56 0-34z"),
      )
      stroke(pen, "#1f4035", 2.0, Path2D("M0 0V-100"))
    })
  }

  shade(
    pen,
    point(-28.0, 0.0),
    point(28.0, 0.0),
    ["#a5634a", "#673b36"],
    Path2D("M-30-54h60v12h-3l-7 41q-20 7-40 0l-7-41h-3z"),
  )
}

fn paint_bowl(pen: Pen) {
  fill(pen, shadow, oval(point(0.0, 2.0), 36.0, 10.0))
  fill(pen, "#8c4148", Path2D("M-25-17h50l7 17q-32 14-64 0z"))
  fill(pen, "#ad5a5c", oval(point(0.0, -17.0), 25.0, 7.0))
  fill(pen, "#587d96", oval(point(0.0, -16.5), 20.0, 4.5))
}

fn paint_ball(pen: Pen) {
  fill(pen, shadow, oval(point(2.0, 0.0), 20.0, 6.0))
  shade(
    pen,
    point(6.0, -34.0),
    point(-6.0, 0.0),
    ["#b6c25a", "#5f7036"],
    circle(point(0.0, -16.0), 17.0),
  )
  stroke(pen, "#e8ecc8a0", 1.8, Path2D("M-11-28Q2-17-10-4M12-27Q3-16 12-5"))
}
