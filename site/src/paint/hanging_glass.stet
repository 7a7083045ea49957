// A pendant as it's seen from the room: a column with its cut's outline, pointed at both ends.
import browser
import math { tau }
import ../rules/cut
import ../rules/pendant { Hook, Pendant }
import ../rules/plane { Point, bearing_of, point, short_way }
import ../rules/room { Location }
import ../rules/silhouette
import ./pen { Pen, circle, draw_at, draw_light, fill, glow, polygon, shade, stroke }

const top = point(0.0, -silhouette.to_top)
const tip = point(0.0, silhouette.to_tip)
const half_column = 28.0

// This takes a cut's units to the picture's, so that the widest cut fills the silhouette.
const cut_scale = silhouette.to_side / F64(cut.reach)

// The threads go first, so that none is drawn over another's glass.
pub fn paint(pen: Pen, pendants: [Pendant], chosen: Hook, is_arranging: Bool) {
  for pendant in pendants {
    middle = pendant.position.in_room()
    hook = Location { ..middle, height: room.ceiling }.in_picture()
    paint_thread(pen, hook, middle.in_picture() + top, pendant.thread.turns())
  }

  for pendant in pendants {
    draw_at(pen, pendant.position.in_room().in_picture(), () => {
      paint_facets(pen, pendant.glass.cut.outline(pendant.thread.angle()))
      fill(pen, "#d9a84e", circle(top, 4.0))
      paint_flash(pen, flash_of(pendant))
    })
  }

  for pendant in pendants {
    draw_at(pen, pendant.position.in_room().in_picture(), () => {
      if is_arranging {
        paint_number(pen, pendant.hook, pendant.hook == chosen)
      } else if pendant.hook == chosen {
        paint_arrows(pen)
      }
    })
  }
}

// The thread has two strands, which wrap round each other once for each turn of twist.
fn paint_thread(pen: Pen, hook: Point, knot: Point, turns: F64) {
  for (side, color) in [(-1.0, "#f6ead2"), (1.0, "#c8473f")] {
    strand = Path2D()
    for step in 0..=80 {
      along = F64(step) / 80.0
      gap = 3.2 * min(1.0, 12.0 * min(along, 1.0 - along))
      core = hook.mix(knot, along)
      strand.line_to(core.x + side * gap * (turns * tau * along).cos(), core.y)
    }

    stroke(pen, color, 1.5, strand)
  }

  fill(pen, "#b98d45", circle(hook, 4.0))
}

// The chosen glass's number is on gold.
fn paint_number(pen: Pen, hook: Hook, is_chosen: Bool) {
  badge = circle(Point.zero(), 22.0)
  fill(pen, if is_chosen { "#ffd98a" } else { "#3b2f55" }, badge)
  stroke(pen, if is_chosen { "#3b2f55" } else { "#f7ecd8" }, 2.5, badge)
  pen.font = "bold 32px system-ui, sans-serif"
  pen.text_align = :center
  pen.fill_style = if is_chosen { "#3b2f55" } else { "#f7ecd8" }
  pen.fill_text(hook.label, 0, 11)
}

// These mark the chosen glass, and show which way to drag it.
fn paint_arrows(pen: Pen) {
  arrows = Path2D("M-42 64Q0 94 42 64M-38 75L-42 64L-30 63M38 75L42 64L30 63")
  stroke(pen, "#3b2f55", 6.0, arrows)
  stroke(pen, "#ffd98a", 2.8, arrows)
}

// The far facets go first, and show through the near ones.
fn paint_facets(pen: Pen, outline: [Point]) {
  for is_near in [false, true] {
    for i, a in outline {
      b = outline[(i + 1) % outline.size]
      if (b.x < a.x) == is_near {
        paint_facet(pen, a, b, if is_near { 0.62 } else { 0.4 })
      }
    }
  }
}

fn paint_facet(pen: Pen, a: Point, b: Point, opacity: F64) {
  (upper_a, upper_b) = (on_ring(a, -half_column), on_ring(b, -half_column))
  (lower_a, lower_b) = (on_ring(a, half_column), on_ring(b, half_column))
  parts = [
    polygon([top, upper_a, upper_b]),
    polygon([upper_a, upper_b, lower_b, lower_a]),
    polygon([lower_a, lower_b, tip]),
  ]

  for i, part in parts {
    facing = bearing_of(b - a) + 0.9 * F64(i)
    (first, second, third) =
      (sheen(facing, opacity), sheen(facing + 0.5, opacity * 0.7), sheen(facing + 1.1, opacity))
    shade(pen, upper_a, lower_b, [first, second, third], part)
    stroke(pen, "rgb(255 255 255 / {opacity * 2.2 - 0.45})", 1.2, part)
  }
}

fn on_ring(corner: Point, level: F64) -> Point {
  point(corner.x * cut_scale, level + corner.y * 0.07)
}

// A facet mirrors the dark room at some angles, and the bright sky at others.
fn sheen(facing: F64, opacity: F64) -> Text {
  "hsl({235.0 + 55.0 * (3.0 * facing).sin()} 70% {64.0 + 36.0 * (2.0 * facing).cos()}% / {opacity})"
}

// How much light is coming straight at the viewer, from 0 to 1.
fn flash_of(pendant: Pendant) -> F64 {
  toward_viewer = pendant.cast.visible_patches().sum(patch => {
    (low, high) = patch.edges()
    F64(patch.light()) * max(0.0, 1.0 - short_way((low + high) / 2.0).abs() / 0.2)
  })

  min((toward_viewer / 2e6).sqrt(), 1.0)
}

fn paint_flash(pen: Pen, strength: F64) {
  if strength == 0.0 { return }
  draw_light(pen, () => {
    pen.rotate(0.3)
    pen.scale(strength, strength)
    glow(pen, Point.zero(), 30.0, ["#fff8e0a0", "#fff0c020", "#fff0c000"])
    fill(pen, "#fffbe870", Path2D("M0-50L2-2L50 0L2 2L0 50L-2 2L-50 0L-2-2z"))
  })
}
