// A piece of glass on its thread, with the light that it's casting.
import json { Json }
import ./cast { Cast }
import ./cut { Cut, Shape }
import ./patch { Patch }
import ./plane { Point }
import ./pose { Pose, ticks_in, ticks_per_degree }
import ./position { Across, High, Position }
import ./spectrum { Material }
import ./sweep { casts_toward }
import ./thread { Thread }

// Each glass has a hook of its own, which goes where it goes. The columns say how each begins.
pub table Hook | label: Str | across: Across | high: High | shape: Shape | material: Material {
  one          | "1"        | -62            | 160        | :kite        | :crystal
  two          | "2"        | 0              | 138        | :prism       | :crystal
  three        | "3"        | 62             | 168        | :wedge       | :crown
  four         | "4"        | 0              | 195        | :gem         | :diamond
  five         | "5"        | -35            | 100        | :drop        | :crystal
  six          | "6"        | 35             | 100        | :prism       | :crown
}

pub data Glass { cut: Cut, material: Material }
pub Glass is Json

pub data Pendant { hook: Hook, glass: Glass, position: Position, thread: Thread, cast: Cast }

// It's at its hook's first place, and has no light yet.
pub fn Pendant.new(hook: Hook, take glass: Glass, thread: Thread) -> Pendant {
  Pendant { hook, glass, position: hook.first_position(), thread, cast: Cast.dark() }
}

// The pendant that a press at this point of the picture would catch. One whose glass is under the
// press comes before any thread, and otherwise it's the nearest glass or thread that's in reach.
pub fn hook_under(pendants: [Pendant], press: Point) -> Hook? {
  var caught: Hook? = none, best = (true, F64.infinity(), 0.0)
  for pendant in pendants {
    offset = press - pendant.position.in_room().in_picture()
    if offset.x.abs() > 59.0 or offset.y > 100.0 { continue }

    // A glass is drawn 42 to each side of its middle, 50 above it and 66 below.
    to_glass = max(offset.x.abs() - 42.0, max(-50.0 - offset.y, offset.y - 66.0))
    to_thread = if offset.y < 0.0 { offset.x.abs() } else { F64.infinity() }
    rank = (to_glass > 0.0, max(min(to_glass, to_thread), 0.0), offset.length())
    if rank < best { (caught, best) = (pendant.hook, rank) }
  }

  caught
}

pub fn Hook.first_position(self) -> Position { Position { across: @across, high: @high } }

pub fn Hook.first_glass(self) -> Glass { Glass { cut: @shape.cut(), material: @material } }

// Works out the light that the glass would cast in this pose.
pub fn Pendant.cast_at(self, at: Pose) -> Cast {
  claim result.pose == at and is_cast_by(result, @glass, @position)

  Cast(@glass.cut, @glass.material, @position.in_room(), at)
}

// Whether this is the very light that a glass casts from a place, in that pose.
pub spec fn is_cast_by(light: Cast, glass: Glass, from: Position) -> Bool {
  identical(light, Cast(glass.cut, glass.material, from.in_room(), light.pose))
}

// The light that Tickle rests on the nose. That's the glass's best rainbow, or else its best plain
// sunlight. It's none if no light gets there.
pub fn Pendant.cast_for_nose(self, sun: F64) -> Cast? {
  claim if result is some(light) {
    light.has_light_on_nose()
      and is_cast_by(light, @glass, @position)
      and light.pose.sun == ticks_in(sun)
  }

  claim every degrees in 0..360 {
    is_no_worse(result, @cast_at(Pose { glass: degrees * ticks_per_degree, sun: ticks_in(sun) }))
  }

  start = Pose { sun: ticks_in(sun) }
  by_degrees =
    List.filled_by(360, degrees => @cast_at(Pose { ..start, glass: degrees * ticks_per_degree }))
  best = best_of(by_degrees)
  if best is some(light)
      and light.patches.any(it => it.is_rainbow() and it.shows_on_middle_of_nose()) {
    return best
  }

  // A visit may last less than a degree, so it looks as closely as a turn does before it settles
  // for a rainbow's edge or for sunlight, or gives up.
  whole_turn = Pose { ..start, glass: 360 * ticks_per_degree }
  best_of(by_degrees + casts_toward(Pendant { ..self, cast: by_degrees[0] }, whole_turn))
}

// Whether `found` has light on the nose if `other` has, and a rainbow there if `other` has one.
spec fn is_no_worse(found: Cast?, other: Cast) -> Bool {
  if not other.has_light_on_nose() { return true }
  light = found else return false
  light.has_rainbow_on_nose() or not other.has_rainbow_on_nose()
}

fn best_of(trials: [Cast]) -> Cast? {
  claim if result is some(light) {
    light.has_light_on_nose() and any trial in trials { identical(trial, light) }
  }

  claim every trial in trials { is_no_worse(result, trial) }

  arrivals = trials.filter(it => it.has_light_on_nose())
  rainbows = arrivals.filter(it => it.has_rainbow_on_nose())
  if rainbows.is_empty() { arrivals.max_by(rank_of) } else { rainbows.max_by(rank_of) }
}

// Sunlight that shares the nose with a rainbow counts for nothing.
fn rank_of(trial: Cast) -> (Bool, F64) {
  has_rainbow = trial.has_rainbow_on_nose()
  found = trial.patches.filter(it => it.contact() == :on_nose and it.is_rainbow() == has_rainbow)
  (found.any(it => it.shows_on_nose()), found.sum(tickle_of))
}

// The best rainbow is bright, centered on the nose, and wide enough to show its colors.
fn tickle_of(found: Patch) -> F64 {
  (low, high) = found.edges()
  centering = max(1.0 - 2.0 * found.angle_from_nose() / (high - low), 0.01)
  aim = if found.heads_for_nose() { 1.0 } else { 0.01 }
  F64(found.light()) * min(high - low, 0.2) * centering * centering * aim
}
