// The window, the view through it, and the sunlight that misses the glass.
import browser
import ../rules/plane { Point, point }
import ../rules/room { seen }
import ./pen { Pen, circle, draw_at, draw_light, fill, glow, polygon, shade, stroke }

// These are in meters.
const half_width = 1.08
const sill = 0.8
const top = 2.38
const crossbar = 1.98

// How steeply the sunlight comes down.
const sun_fall = 0.95

const cloud = "M0 0a11 11 0 0 1 9-17a17 17 0 0 1 31-6a13 13 0 0 1 19 9a7 7 0 0 1 0 14z"

pub fn paint(pen: Pen, sun: F64) {
  opening = on_wall(half_width, sill, top)
  pen.save()
  pen.clip(opening)
  shade(
    pen,
    seen(0.0, 0.0, top),
    seen(0.0, 0.0, sill),
    ["#3f86c9", "#6fb0dc", "#b5d6de", "#fbe9bd"],
    opening,
  )
  paint_view(pen, sun)
  pen.restore()

  fill(pen, "#cfc2b0", on_wall(half_width, crossbar - 0.016, crossbar + 0.016))
  stroke(pen, "#cfc2b0", 10.0, opening)
  fill(pen, "#8b8088", on_wall(half_width + 0.1, sill - 0.09, sill - 0.03))
  fill(pen, "#f3e4c6", on_wall(half_width + 0.14, sill - 0.04, sill + 0.01))

  stroke(pen, "#a98546", 5.0, on_wall(half_width + 0.36, 2.5, 2.5))
  for side in [-1.0, 1.0] {
    draw_at(pen, seen(side * half_width, 0.0, 2.5), () => {
      pen.scale(side, 1)
      paint_curtain(pen)
    })
  }
}

// Whether light that lands here goes back outside.
pub fn lets_out(landing: room.Location) -> Bool {
  landing.plan.y < 0.001 and landing.plan.x.abs() < half_width and sill < landing.height < top
}

// The pools of sun that the two panes leave on the floor.
pub fn paint_pools(pen: Pen, sun: F64) {
  draw_light(pen, () => {
    for (low, high) in [(sill, crossbar - 0.03), (crossbar + 0.03, top)] {
      corners = [(-half_width, low), (half_width, low), (half_width, high), (-half_width, high)]
      fill(pen, "#ffb45c1c", polygon(pool(corners, sun)))
    }
  })
}

// The outline of the light from one pane. It has many points, since it may bend up a wall.
fn pool(corners: [(F64, F64)], sun: F64) -> List<Point> {
  var outline = List<Point>()
  for i, (x, height) in corners {
    (next_x, next_height) = corners[(i + 1) % corners.size]
    for step in 0..40 {
      along = point(x, height).mix(point(next_x, next_height), F64(step) / 40.0)
      outline.push(sunlit(along.x, along.y, sun))
    }
  }

  outline
}

fn sunlit(x: F64, height: F64, sun: F64) -> Point {
  room.location(x, 0.0, height).landing(sun, sun_fall).in_picture()
}

// A rectangle that's centered on the window's wall.
fn on_wall(reach: F64, low: F64, high: F64) -> Path2D {
  polygon(room.upright(point(-reach, 0.0), point(reach, 0.0), low, high))
}

fn paint_view(pen: Pen, sun: F64) {
  disk = seen(-2.0 * sun, 0.0, 2.18)
  glow(pen, disk, 150.0, ["#fff6d0e0", "#fff0c050", "#fff0c018", "#fff0c000"])
  fill(pen, "#fffdf0", circle(disk, 19.0))
  for origin in [point(566.0, 158.0), point(418.0, 226.0)] {
    draw_at(pen, origin, () => fill(pen, "#ffffff70", Path2D(cloud)))
  }

  fill(pen, "#93bcb2", Path2D("M310 330q60-34 140-6t130-8t110 4v60h-380z"))
  fill(pen, "#79ab7f", Path2D("M310 338q90 18 190 2t190-4v50h-380z"))
  for (x, y, size) in [(372.0, 327.0, 12.0), (392.0, 334.0, 8.0), (612.0, 315.0, 11.0)] {
    stroke(pen, "#55694d", 2.5, polygon([point(x, y), point(x, y + size + 6.0)]))
    fill(pen, "#54906a", circle(point(x, y), size))
  }
}

fn paint_curtain(pen: Pen) {
  cloth = Path2D(
    "M-22-6H50C54 90 48 170 50 216C58 260 58 300 60 338Q36 346 8 338C10 290 20 250 24 216C-6 170-20 90-22-6z"
  )
  shade(pen, point(-22.0, 0.0), point(60.0, 0.0), ["#e0a07c", "#b06558", "#743f48"], cloth)
  stroke(
    pen,
    "#4a243450",
    2.5,
    Path2D(
      "M-4 0C-2 90 8 160 30 214C28 260 24 300 24 338M14 0C14 90 24 160 37 214M32 0C32 90 36 160 43 214C44 260 42 300 43 338"
    ),
  )
  stroke(pen, "#d9b25f", 5.0, Path2D("M23 214Q38 222 51 212"))
  fill(pen, "#c29b52", circle(point(60.0, 0.0), 6.0))
}
