// The patches of light, and the faint shafts that lead to them.
//
// Each color of a patch is a soft spot of its own. They add up as light does. Colors that
// haven't been spread apart would add up to a dull gray, so they're drawn as one spot of sunlight.
import browser
import ../rules/patch { Band, Patch, half_height }
import ../rules/plane { Point, point }
import ../rules/room { Location }
import ../rules/spectrum { Color }
import ./pen { Pen, draw_light, fill, glow, polygon, shade, spare_pen }
import ./sunny_window

const stamp_size = 64
const fade_across = ["#0000", "#0002", "#0008", "#000d", "#000", "#000d", "#0008", "#0002", "#0000"]
const fade_up = ["#0000", "#0005", "#000d", "#000", "#000", "#000", "#000d", "#0005", "#0000"]

// A spot fades out gradually, so it's drawn this much wider and taller than its band is.
const wider = 2.0
const taller = 1.3

// This is an angle, like the half width of a band.
const widest_spot = 0.035

// A picture of one spot in each color and one of sunlight, to be stretched into place.
pub type Stamps { by_color: List<HTMLCanvasElement>, sunlight: HTMLCanvasElement }

// `across` and `up` go from the middle of a spot to its edges, in the picture.
data Spot { middle: Point, across: Point, up: Point }

pub fn Stamps.new() -> Stamps {
  Stamps { by_color: Color.all.map(make_stamp), sunlight: make_sunlight_stamp() }
}

pub fn paint(pen: Pen, stamps: Stamps, patches: [Patch]) {
  draw_light(pen, () => {
    for shown in patches {
      (crowding, whiteness) = (shown.crowding(), shown.whiteness())
      if whiteness > 0.0 { paint_sunlight(pen, stamps.sunlight, shown, whiteness) }
      if whiteness == 1.0 { continue }
      for band in shown.bands {
        // Unless crowded colors were dimmed, they would glare beside those that have spread.
        strength = (1.0 - whiteness) * brightness(band) / crowding
        paint_shaft(pen, shown, band, strength)
        paint_band(pen, stamps.by_color[Int(band.color)], shown, band, strength)
      }
    }
  })
}

// A wide band is made of several spots, so that it can bend round a corner of the room.
fn paint_band(pen: Pen, stamp: HTMLCanvasElement, shown: Patch, band: Band, strength: F64) {
  parts = (band.half_width / widest_spot).ceil().to_int_clamped(1)
  half_width = band.half_width / F64(parts)
  for part in 1 - parts..parts {
    spot = spot_at(shown, band.bearing + 2.0 * half_width * F64(part), half_width) else continue
    paint_spot(pen, stamp, spot, strength * (1.0 - F64(part.abs()) / F64(parts)))
  }
}

// Faint sunlight is drawn smaller rather than dimmer, since a dim spot looks like a smudge.
fn paint_sunlight(pen: Pen, stamp: HTMLCanvasElement, shown: Patch, strength: F64) {
  (low, high) = shown.edges()
  spot = spot_at(shown, (low + high) / 2.0, (high - low) / 2.0) else return
  size = 0.55 + 0.6 * brightness(shown.bands[0])
  paint_spot(pen, stamp, Spot { ..spot, across: spot.across * size, up: spot.up * size }, strength)
}

fn paint_spot(pen: Pen, stamp: HTMLCanvasElement, spot: Spot, strength: F64) {
  pen.save()
  pen.global_alpha = strength
  pen.transform(spot.across.x, spot.across.y, spot.up.x, spot.up.y, spot.middle.x, spot.middle.y)
  pen.draw_image(stamp, -wider, -taller, 2.0 * wider, 2.0 * taller)
  pen.restore()
}

fn paint_shaft(pen: Pen, shown: Patch, band: Band, strength: F64) {
  opacity = 0.22 * (strength - 0.3)
  if opacity <= 0.0 { return }
  glass = shown.source.in_picture()
  left = landing(shown, band.bearing - band.half_width).in_picture()
  right = landing(shown, band.bearing + band.half_width).in_picture()
  (near, far) = ("rgb({band.color.rgb} / {opacity})", "rgb({band.color.rgb} / {opacity / 3.0})")
  shade(pen, glass, left.mix(right, 0.5), [near, far], polygon([glass, left, right]))
}

// The same light is dimmer when it's spread wider. The root is because eyes and screens both make
// much of a little light.
fn brightness(band: Band) -> F64 {
  min((F64(band.light) / band.half_width / 1.3e7).sqrt(), 0.85)
}

// This is none for light that goes out of the window, or past the viewer.
fn spot_at(shown: Patch, bearing: F64, half_width: F64) -> Spot? {
  middle = landing(shown, bearing)
  if sunny_window.lets_out(middle) or middle.plan.y > room.depth - 0.5 { return none }

  (left, right) = (landing(shown, bearing - half_width), landing(shown, bearing + half_width))
  (low, high) =
    (landing(shown, bearing, rise: -half_height), landing(shown, bearing, rise: half_height))
  Spot {
    middle: middle.in_picture(),
    across: (right.in_picture() - left.in_picture()) / 2.0,
    up: (high.in_picture() - low.in_picture()) / 2.0,
  }
}

// Where one of a patch's rays lands, if it sets out `rise` above the middle of the glass.
fn landing(shown: Patch, bearing: F64, rise: F64 = 0.0) -> Location {
  start = Location { ..shown.source, height: shown.source.height + rise }
  start.landing(bearing, shown.track.fall(bearing))
}

fn make_stamp(color: Color) -> HTMLCanvasElement {
  pen = spare_pen(stamp_size, stamp_size)
  whole = Path2D("M0 0H{stamp_size}V{stamp_size}H0z")
  fill(pen, "rgb({color.rgb})", whole)

  // These rub it out toward its sides, and then toward its ends.
  pen.global_composite_operation = :destination_in
  shade(pen, Point.zero(), point(F64(stamp_size), 0.0), fade_across, whole)
  shade(pen, Point.zero(), point(0.0, F64(stamp_size)), fade_up, whole)
  pen.canvas
}

// A bright core in a golden glow. It has little blue, since the walls have plenty.
fn make_sunlight_stamp() -> HTMLCanvasElement {
  pen = spare_pen(stamp_size, stamp_size)
  radius = F64(stamp_size) / 2.0
  glow(pen, point(radius, radius), radius, [
    "#e6cc88", "#e6c878", "#e6bc54e8", "#e6b03480", "#e6a82020", "#e6a82000",
  ])
  pen.canvas
}
