// The chosen glass from above, with the light that's traced through it.
import browser
import ../rules/beam { Segment }
import ../rules/pendant { Pendant }
import ../rules/plane { Point, direction_at, point }
import ../rules/spectrum { Color }
import ../rules/tracer { Slit, Trace, sunlight, trace_sunlight }
import ./pen { Pen, begin_picture, circle, draw_at, draw_light, fill, glow, polygon, stroke }

pub const picture_size = point(300.0, 280.0)
pub const center = picture_size / 2.0

const night = "#0d0c16"

// This is far enough to reach the edge of the picture from anywhere on the glass.
const far = 640.0

// The full beams overlap too much to follow, so two thin rays are picked out from them.
const slits = [Slit { offset: -26.0, width: 4.0 }, Slit { offset: 26.0, width: 4.0 }]

pub fn paint(pen: Pen, pendant: Pendant, sun: F64, marked_corner: Size?) {
  clear(pen)
  outline = pendant.glass.cut.outline(pendant.thread.angle())
  (material, direction) = (pendant.glass.material, direction_at(sun))
  draw_at(pen, center, () => {
    paint_sunrays(pen, outline, direction)
    fill(pen, "#1b2140", polygon(outline))
    paint_trace(pen, trace_sunlight(outline, material, direction, keeps_legs: true), 0.035)
    for slit in slits {
      paint_trace(
        pen,
        trace_sunlight(outline, material, direction, slit: slit, keeps_legs: true),
        0.9,
      )
    }

    stroke(pen, "#b9c8f5", 1.5, polygon(outline))
    fill(pen, "#c8473f", circle(Point.zero(), 2.5))
    for index, corner in outline { paint_handle(pen, corner, marked_corner == index) }
  })
}

// A glass in the drawer has no light, and no corners to pick up.
pub fn paint_in_drawer(pen: Pen, pendant: Pendant) {
  clear(pen)
  outline = polygon(pendant.glass.cut.outline(pendant.thread.angle()))
  draw_at(pen, center, () => {
    fill(pen, "#161a30", outline)
    stroke(pen, "#5d6488", 1.5, outline)
  })
}

fn clear(pen: Pen) {
  pen.reset_transform()
  pen.fill_style = night
  pen.fill_rect(0, 0, pen.canvas.width, pen.canvas.height)
  begin_picture(pen, picture_size)
}

fn paint_handle(pen: Pen, corner: Point, is_marked: Bool) {
  handle = circle(corner, if is_marked { 9.0 } else { 6.5 })
  fill(pen, if is_marked { "#f0b860" } else { night }, handle)
  stroke(pen, "#f0b860", 2.5, handle)
}

// The rays on their way in. Each stops at the glass, unless it misses.
fn paint_sunrays(pen: Pen, outline: [Point], direction: Point) {
  for slit in slits {
    ray = tracer.sunbeam(:red, direction, slit)
    strikes = ray.strikes(beam.faces_of(outline), :outside)
    if strikes.is_empty() {
      fill(pen, "#fff6dc", between(ray.start, moved(ray.start, direction * 2.0 * far)))
    }

    for strike in strikes { fill(pen, "#fff6dc", between(strike.start, strike.end)) }
  }

  glow(pen, direction * -175.0, 95.0, ["#fff3c8", "#ffe9a8c0", "#ffc86428", "#ffc86400"])
}

fn paint_trace(pen: Pen, traced: Trace, strength: F64) {
  legs = traced.legs else panic("a trace that's drawn keeps its legs")
  draw_light(pen, () => {
    for leg in legs {
      (start, end) = (leg.strike.start, leg.strike.end)
      density = F64(leg.strike.light) / leg.direction.cross(end.b - end.a).abs()
      paint_run(pen, start, end, leg.color, strength * density / sunlight)
    }

    for ray in traced.outgoing {
      end = moved(ray.start, ray.direction * far)
      paint_run(pen, ray.start, end, ray.color, strength * F64(ray.light) / ray.width() / sunlight)
    }
  })
}

fn paint_run(pen: Pen, start: Segment, end: Segment, color: Color, opacity: F64) {
  if opacity < 0.01 { return }
  pen.global_alpha = min(opacity, 1.0)
  fill(pen, "rgb({color.rgb})", between(start, end))
}

fn between(start: Segment, end: Segment) -> Path2D { polygon([start.a, start.b, end.b, end.a]) }

fn moved(segment: Segment, by: Point) -> Segment {
  Segment { a: segment.a + by, b: segment.b + by }
}
