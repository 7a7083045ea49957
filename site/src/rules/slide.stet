// Chooses where to trace a glass's light, while one of its corners slides to a new point.
//
// The corner goes in a straight line, so the outline is convex all the way, as it is at both ends.
// It isn't rounded to whole units on the way, which would make the patches zigzag and arrive twice.
import ./cast { Cast }
import ./cut { Corner }
import ./hidden_visit { may_hide_a_visit }
import ./pendant { Pendant }
import ./plane { Point, turned }
import ./pose { angle_of, ticks_in }
import ./sweep { longest_step }

// A corner slides in notches, as a glass turns in ticks. So a straight drag passes through the same
// outlines however it's divided into moves, and has one right number of stirs.
const notches_per_unit = 100

// A face that turns by itself, with rays bouncing off it, swings them about this many times as far
// as if the whole glass had turned.
const face_leverage = 4.0

data Slide { pendant: read Pendant, index: Size, to: Point, notches: Int }

// The glass partway through a slide. `shortest_face` is of the two that meet at the corner.
data Stage { notch: Int, corner: Point, shortest_face: F64, light: Cast }

// The light along the way, in order, as a corner goes to `to`. That leaves out both ends.
pub fn casts_while_sliding(pendant: Pendant, index: Size, to: Corner) -> List<Cast> {
  from = pendant.glass.cut.corners[index]
  notches = notches_per_unit * max((Int(to.x) - from.x).abs(), (Int(to.y) - from.y).abs())
  if notches == 0 { return [] }

  slide = Slide { pendant, index, to: to.point(), notches }
  slide.casts_between(slide.stage_at(0), slide.stage_at(notches))
}

// A stretch is halved until it moves the patches no further than a step of a turn does, and then
// for as long as it may hide a visit to the nose.
fn Slide.casts_between(self, from: Stage, to: Stage) -> List<Cast> {
  if to.notch - from.notch <= 1 { return [] }
  face_turn = (to.corner - from.corner).length() / min(from.shortest_face, to.shortest_face)
  ticks = ticks_in(face_leverage * face_turn)
  if ticks <= longest_step and not may_hide_a_visit(from.light, to.light, ticks) { return [] }

  middle = @stage_at((from.notch + to.notch) / 2)
  var casts = @casts_between(from, middle)
  later = @casts_between(middle, to)
  casts.push(take middle.light)
  casts.append(later)
  casts
}

fn Slide.stage_at(self, notch: Int) -> Stage {
  (glass, at) = (@pendant.glass, @pendant.cast.pose)
  corner = glass.cut.corners[@index].point().mix(@to, F64(notch) / F64(@notches))
  var outline = glass.cut.outline(angle_of(at.glass))
  outline[@index] = turned(corner, angle_of(at.glass))

  before = outline[(@index + outline.size - 1) % outline.size]
  after = outline[(@index + 1) % outline.size]
  Stage {
    notch,
    corner,
    shortest_face: min((outline[@index] - before).length(), (outline[@index] - after).length()),
    light: Cast.through(outline, glass.material, @pendant.position.in_room(), at),
  }
}
