// The few ways of drawing that all the pictures use.
import browser
import math { tau }
import ../rules/framing { Framing }
import ../rules/plane { Point, point }

pub type Pen = CanvasRenderingContext2D

// More pixels than this take longer to fill, and look no sharper.
const most_pixel_ratio = 2.0

// How often a canvas has come back blank from a reset of the browser's graphics. Whatever keeps a
// picture from one frame to the next has to paint it again when this changes.
pub var wipes = 0

// A browser restores each canvas in its own time, and may lose only some of them.
pub fn count_wipes_of(canvas: HTMLCanvasElement) { canvas.on_contextrestored(_ => @wipes += 1) }

pub fn pen_of(canvas: HTMLCanvasElement) -> Pen {
  canvas.get_context("2d") else panic("every canvas here is a 2D one")
}

// A pen for a canvas that isn't on the page.
pub fn spare_pen(width: Int, height: Int) -> Pen {
  canvas = document.create_element("canvas")
  canvas.width = width
  canvas.height = height
  count_wipes_of(canvas)
  pen_of(canvas)
}

// Gives a canvas as many pixels as it covers on the screen.
pub fn match_screen(canvas: HTMLCanvasElement) {
  ratio = min(window.device_pixel_ratio, most_pixel_ratio)
  width = (F64(canvas.client_width) * ratio).round().to_int_clamped(1)
  height = (F64(canvas.client_height) * ratio).round().to_int_clamped(1)
  if canvas.width != width { canvas.width = width }
  if canvas.height != height { canvas.height = height }
}

// From here on, the pen draws in the units of a picture of this size.
pub fn begin_picture(pen: Pen, size: Point) {
  fit = Framing(size, point(F64(pen.canvas.width), F64(pen.canvas.height)))
  pen.set_transform(fit.scale, 0, 0, fit.scale, fit.corner.x, fit.corner.y)
  pen.line_cap = :round
  pen.line_join = :round
}

// Draws about a new origin, and then puts the pen back as it was.
pub fn draw_at(pen: Pen, origin: Point, draw: fn(), angle: F64 = 0.0) {
  pen.save()
  pen.translate(origin.x, origin.y)
  pen.rotate(angle)
  draw()
  pen.restore()
}

// Draws with light, which adds to what's under it.
pub fn draw_light(pen: Pen, draw: fn()) {
  pen.save()
  pen.global_composite_operation = :lighter
  draw()
  pen.restore()
}

pub fn polygon(corners: [Point]) -> Path2D {
  path = Path2D()
  for corner in corners { path.line_to(corner.x, corner.y) }
  path.close_path()
  path
}

pub fn oval(center: Point, half_width: F64, half_height: F64) -> Path2D {
  path = Path2D()
  path.ellipse(center.x, center.y, half_width, half_height, 0, 0, tau)
  path
}

pub fn circle(center: Point, radius: F64) -> Path2D { oval(center, radius, radius) }

pub fn fill(pen: Pen, color: Str, path: Path2D) {
  pen.fill_style = color
  pen.fill(path)
}

pub fn stroke(pen: Pen, color: Str, width: F64, path: Path2D) {
  pen.stroke_style = color
  pen.line_width = width
  pen.stroke(path)
}

// Fills a path with colors that are evenly spaced between two points.
pub fn shade(pen: Pen, from: Point, to: Point, colors: [Str], path: Path2D) {
  pen.fill_style = with_colors(pen.create_linear_gradient(from.x, from.y, to.x, to.y), colors)
  pen.fill(path)
}

// Fills a circle with colors that are evenly spaced from its center to its edge.
pub fn glow(pen: Pen, center: Point, radius: F64, colors: [Str]) {
  rings = pen.create_radial_gradient(center.x, center.y, 0, center.x, center.y, radius)
  pen.fill_style = with_colors(rings, colors)
  pen.fill(circle(center, radius))
}

fn with_colors(gradient: CanvasGradient, colors: [Str]) -> CanvasGradient {
  for i, color in colors {
    gradient.add_color_stop(F64(i) / F64(colors.size - 1), color)
  }

  gradient
}
