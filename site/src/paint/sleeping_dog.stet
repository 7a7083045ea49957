// The dog. It's drawn outward from its nose, so that's just where the rules think it is.
import browser
import math { pi, tau }
import ../rules/lane { word_half_width }
import ../rules/plane { Point, point }
import ../rules/room
import ../rules/twitch { Gesture, Twitch }
import ./pen { Pen, circle, draw_at, fill, oval, shade, stroke }

const coat = ["#b98049", "#96602f", "#6f4425"]
const dark_coat = ["#5c3620", "#3d2318"]
const pale_coat = ["#bfae98", "#8f7c6c"]
const ink = "#2a1a16"
const crease = "#3d231870"

const body = "M160-50C190-120 280-136 350-128C430-136 505-96 512-30C516 15 480 36 430 36H190C150 22 146-20 160-50z"
const head = "M0-15C22-27 48-30 62-46C76-84 112-103 150-96C195-88 214-50 204-14C196 18 160 31 120 29C80 31 42 31 20 25C2 19-6 0 0-15z"

// `seconds` is a running clock, for the dog's breathing.
pub fn paint(pen: Pen, twitches: [Twitch], seconds: F64) {
  breath = (seconds * tau / 4.2).sin()
  draw_at(pen, room.nose.in_picture(), () => {
    fill(pen, "#0d0a1430", oval(point(270.0, 42.0), 305.0, 42.0))
    fill(pen, "#0d0a1440", oval(point(270.0, 40.0), 280.0, 28.0))
    draw_at(pen, point(498.0, -8.0), angle: 0.3 * wiggle(twitches, :tail), () => paint_tail(pen))
    paint_body(pen, breath)
    paint_hind_leg(pen, wiggle(twitches, :paw))
    paint_paw(pen, point(32.0, 34.0), 140.0)
    paint_front_leg(pen, wiggle(twitches, :paw))

    // A sneeze turns the head about the nose, so that the nose stays put.
    draw_at(
      pen,
      Point.zero(),
      angle: -0.13 * wiggle(twitches, :sneeze).abs(),
      () => paint_head(pen, twitches),
    )
    paint_nose(pen, twitches)
  })
}

// A black nose gives back less light than fur does, so it's painted again, faintly, over the
// rainbows.
pub fn darken_nose(pen: Pen, twitches: [Twitch]) {
  draw_at(pen, room.nose.in_picture(), () => {
    pen.global_alpha = 0.5
    paint_nose(pen, twitches)
  })
}

// What the dog has to say about it, or else its snores.
pub fn paint_words(pen: Pen, twitches: [Twitch], seconds: F64) {
  pen.text_align = :center
  for it in twitches {
    if it.lane is some(way) {
      float_word(pen, it.gesture().word, way.point_at(it.progress), it.progress)
    }
  }

  if not twitches.is_empty() { return }
  for snore in 0..3 {
    progress = (seconds / 4.2 + F64(snore) / 3.0).floor_mod(1.0)
    float_word(pen, "z", point(120.0, -114.0) + point(40.0, -70.0) * progress, progress)
  }
}

fn float_word(pen: Pen, word: Str, from_nose: Point, progress: F64) {
  middle = room.nose.in_picture() + from_nose
  pen.font = "italic 23px Georgia, 'Liberation Serif', serif"
  pen.fill_style = "rgb(255 240 214 / {(pi * progress).sin()})"

  // Its baseline is a little below its middle. A wide font is squeezed to fit its lane.
  pen.fill_text(word, middle.x, middle.y + 6.0, 2 * word_half_width)
}

// A shake that dies away, from -1 to 1.
fn shake(it: Twitch) -> F64 {
  (3.0 * tau * it.progress).sin() * (1.0 - it.progress).powi(2)
}

fn wiggle(twitches: [Twitch], gesture: Gesture) -> F64 {
  twitches.filter(it => it.gesture() == gesture).sum(shake).clamp(-1.0, 1.0)
}

fn paint_tail(pen: Pen) {
  tail = Path2D("M-10-24C40-20 72 20 48 52C28 80-34 88-88 68C-44 68 4 58 12 34C16 20 4 12-14 12z")
  shade(pen, point(0.0, -40.0), point(0.0, 110.0), coat, tail)
  pen.clip(tail)
  shade(
    pen,
    point(0.0, 50.0),
    point(0.0, 95.0),
    pale_coat,
    Path2D("M-22 50l8 14l-12 2l12 7l-12 3l6 14h-80v-40z"),
  )
}

fn paint_body(pen: Pen, breath: F64) {
  draw_at(pen, point(0.0, -0.7 * breath), () => {
    pen.scale(1, 1.0 + 0.02 * breath)
    shade(pen, point(0.0, -130.0), point(0.0, 36.0), coat, Path2D(body))
    pen.clip(Path2D(body))
    saddle = Path2D("M222-140C218-80 256-48 304-54C336-58 352-76 392-70C440-64 490-50 530-70V-140z")
    shade(pen, point(0.0, -130.0), point(0.0, -50.0), dark_coat, saddle)
    shade(pen, point(0.0, -30.0), point(0.0, 30.0), pale_coat, oval(point(312.0, 38.0), 76.0, 34.0))
    stroke(pen, "#ffd9a030", 7.0, Path2D(body))
  })
}

fn paint_hind_leg(pen: Pen, kick: F64) {
  paint_paw(pen, point(322.0 - 10.0 * kick, 36.0), 120.0)
  haunch = Path2D(
    "M384 22C340-8 352-80 420-84C482-86 514-40 503 4C494 40 462 52 404 51C390 44 392 32 384 22z"
  )
  shade(pen, point(0.0, -90.0), point(0.0, 66.0), coat, haunch)
  stroke(pen, crease, 2.5, Path2D("M430 22Q402 24 384 22C340-8 352-80 420-84"))
}

fn paint_front_leg(pen: Pen, kick: F64) {
  draw_at(
    pen,
    point(230.0, 40.0),
    angle: 0.09 * kick - 0.08,
    () => paint_paw(pen, point(-134.0, 0.0), 130.0),
  )
  shoulder =
    Path2D("M236-40C282-24 286 50 236 55L172 60Q160 44 172 29L196 22C194-10 208-46 236-40z")
  shade(pen, point(0.0, -130.0), point(0.0, 80.0), coat, shoulder)
  stroke(pen, crease, 2.5, Path2D("M258-24C280 4 278 50 236 55"))
}

// A white sock, with its toes at `toes`.
fn paint_paw(pen: Pen, toes: Point, length: F64) {
  draw_at(pen, toes, () => {
    shade(
      pen,
      point(0.0, -14.0),
      point(0.0, 20.0),
      pale_coat,
      Path2D("M{length}-14H44C30-20-2-18 0 4Q1 16 20 16L{length} 15z"),
    )
    stroke(pen, crease, 1.8, Path2D("M2-2Q10-6 19-4M3 9Q11 4 20 6"))
  })
}

fn paint_head(pen: Pen, twitches: [Twitch]) {
  stroke(pen, "#2f7f86", 13.0, Path2D("M186-80C220-56 222 0 176 24"))
  fill(pen, "#d9a84e", circle(point(178.0, 36.0), 7.0))
  shade(pen, point(0.0, -90.0), point(0.0, 70.0), coat, Path2D(head))
  draw_at(pen, Point.zero(), () => {
    pen.clip(Path2D(head))
    muzzle =
      Path2D("M-10-30L60-70L128-104C96-86 84-66 76-44C70-20 84-10 104-2C122 6 130 20 126 36H-10z")
    shade(pen, point(0.0, -50.0), point(0.0, 36.0), pale_coat, muzzle)
  })

  stroke(pen, "#2a1a16b0", 2.2, Path2D("M8 12C26 22 62 20 84 10Q92 7 94 1"))
  for freckle in [point(32.0, 2.0), point(42.0, -3.0), point(44.0, 6.0)] {
    fill(pen, crease, circle(freckle, 1.4))
  }

  peeking = twitches.filter(it => it.gesture() == :peek).sum(it => 1.6 * (pi * it.progress).sin())
  draw_at(pen, point(102.0, -42.0), () => paint_eye(pen, min(peeking, 1.0)))
  flick = wiggle(twitches, :ear) + wiggle(twitches, :sneeze)
  draw_at(pen, point(152.0, -86.0), angle: -0.4 * flick, () => paint_ear(pen))
}

fn paint_eye(pen: Pen, openness: F64) {
  eye = Path2D("M-14-2Q0 12 15 0Q0 {12.0 - 28.0 * openness}-14-2z")
  stroke(pen, crease, 3.0, Path2D("M-10 {-17.0 - 6.0 * openness}q9-7 20-2"))
  stroke(pen, ink, 3.2, eye)
  fill(pen, "#e6dccb", eye)
  pen.clip(eye)
  fill(pen, ink, circle(point(-4.0, -1.0), 7.5))
  fill(pen, "#fff", circle(point(-6.0, -4.0), 2.0))
}

fn paint_ear(pen: Pen) {
  ear = Path2D("M-14-6C10-20 44-4 54 34C62 68 52 102 28 102C4 100-8 68-12 44C-16 24-24 4-14-6z")
  shade(pen, point(0.0, -10.0), point(0.0, 110.0), dark_coat, ear)
  stroke(pen, "#ffd9a024", 2.5, Path2D("M-6-5C14-12 36 2 45 28"))
}

fn paint_nose(pen: Pen, twitches: [Twitch]) {
  wrinkle = twitches.sum(shake).clamp(-1.0, 1.0)
  draw_at(pen, Point.zero(), angle: 0.3 * wrinkle, () => {
    pen.scale(1.0 + 0.2 * wrinkle.abs(), 1.0 + 0.2 * wrinkle.abs())
    fill(pen, "#2b2226", Path2D("M-15-9C-10-19 12-22 17-12C21-2 12 13 1 14C-10 13-19 0-15-9z"))
    stroke(pen, "#0f0b0d", 3.0, Path2D("M-5 2Q0-2 5 2"))
    fill(pen, "#ffffff38", oval(point(0.0, -11.0), 7.0, 2.8))
  })
}
