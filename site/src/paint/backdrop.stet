// The parts of the room that don't move. They're kept dim, so that the rainbows show up on them.
import browser
import ../rules/plane { Point, point }
import ../rules/room { ceiling, depth, half_width, seen }
import ./furniture
import ./pen { Pen, fill, glow, polygon, shade, stroke }
import ./sunny_window

const boards = 14
const rail_height = 0.72

pub fn paint(pen: Pen, sun: F64) {
  paint_floor(pen)
  paint_ceiling(pen)
  paint_wall(pen, point(-half_width, 0.0), point(half_width, 0.0), [
    "#2c2c42", "#3a3850", "#2c2c42",
  ])
  paint_wall(pen, point(-half_width, 0.0), point(-half_width, depth), [
    "#3a394f", "#232336", "#1c1c2c", "#1c1c2c", "#181826",
  ])
  paint_wall(pen, point(half_width, 0.0), point(half_width, depth), [
    "#434056", "#28273a", "#1c1c2c", "#1c1c2c", "#181826",
  ])
  glow(pen, seen(0.0, 0.0, 1.5), 430.0, ["#ffd9a040", "#ffd9a01a", "#ffd9a000"])
  sunny_window.paint(pen, sun)
  furniture.paint(pen)
  sunny_window.paint_pools(pen, sun)
}

// A strip of the floor or the ceiling, which runs the length of the room.
fn strip(left: F64, right: F64, height: F64) -> Path2D {
  polygon([
    seen(left, 0.0, height),
    seen(right, 0.0, height),
    seen(right, depth, height),
    seen(left, depth, height),
  ])
}

fn paint_ceiling(pen: Pen) {
  (far, near) = (seen(0.0, 0.0, ceiling), seen(0.0, 2.5, ceiling))
  shade(pen, far, near, ["#302e42", "#1b1a29"], strip(-half_width, half_width, ceiling))
}

fn paint_floor(pen: Pen) {
  width = 2.0 * half_width / F64(boards)
  fill(pen, "#3a2a26", strip(-half_width, half_width, 0.0))
  for board in 0..boards {
    left = F64(board) * width - half_width
    plank = strip(left, left + width, 0.0)
    fill(pen, ["#45322b", "#3e2d28", "#4a362d", "#412f29"][board * 7 % 4], plank)
    stroke(pen, "#291d1c", 1.2, plank)
    for joint in 0..3 {
      y = F64(board * 5 % 7) * 0.19 + F64(joint) * 1.35
      stroke(pen, "#291d1c", 1.0, polygon([seen(left, y, 0.0), seen(left + width, y, 0.0)]))
    }
  }

  (far, near) = (seen(0.0, 0.0, 0.0), seen(0.0, 3.0, 0.0))
  shade(
    pen,
    far,
    near,
    ["#14101c80", "#14101c00", "#14101c20", "#14101cb0"],
    strip(-half_width, half_width, 0.0),
  )
}

// Paints the wall between two points of the plan, with its paneling.
fn paint_wall(pen: Pen, from: Point, to: Point, colors: [Str]) {
  whole = polygon(room.upright(from, to, 0.0, ceiling))
  shade(pen, seen(from.x, from.y, 1.5), seen(to.x, to.y, 1.5), colors, whole)
  fill(pen, "#0c0c1a30", polygon(room.upright(from, to, 0.0, rail_height)))

  panels = ((to - from).length() / 0.53).round()
  for panel in 0..panels.to_int_clamped() {
    (start, end) = ((F64(panel) + 0.12) / panels, (F64(panel) + 0.88) / panels)
    stroke(
      pen,
      "#ffffff10",
      1.5,
      polygon(room.upright(from.mix(to, start), from.mix(to, end), 0.2, 0.62)),
    )
  }

  for (low, high) in [(0.0, 0.11), (rail_height, rail_height + 0.035), (ceiling - 0.07, ceiling)] {
    fill(pen, "#ffffff12", polygon(room.upright(from, to, low, high)))
  }

  stroke(pen, "#201f31", 1.5, whole)
}
