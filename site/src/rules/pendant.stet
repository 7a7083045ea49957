// A piece of glass on its thread, with the light that it's casting.
import json { Json }
import math { tau }
import ./cast { Cast }
import ./cut { Cut, Shape }
import ./patch { Patch }
import ./plane { Point }
import ./pose { Pose, angle_of }
import ./room { Place }
import ./spectrum { Material }
import ./sweep { casts_toward }
import ./thread { Thread }

// The three places in the window, and what hangs at each to begin with.
pub table Hook | label: Str | x: F64 | height: F64 | shape: Shape | material: Material {
  one          | "1"     | -0.62  | 1.6         | :kite        | :crystal
  two          | "2"   | 0.0    | 1.38        | :prism       | :crystal
  three        | "3"    | 0.62   | 1.68        | :wedge       | :crown
}

pub data Glass { cut: Cut, material: Material }
pub Glass is Json

pub data Pendant { hook: Hook, glass: Glass, thread: Thread, cast: Cast = Cast.dark() }

// Where the middle of the glass is.
pub fn Hook.place(self) -> Place { room.place(@x, 0.7, @height) }

// The pendant that a press at this point of the picture would catch, by its glass or its thread.
pub fn Hook.under(press: Point) -> Hook? {
  Hook.all.first_where(hook => {
    offset = press - hook.place().in_picture()
    offset.x.abs() <= 59.0 and offset.y <= 100.0
  })
}

pub fn Hook.first_glass(self) -> Glass { Glass { cut: @shape.cut(), material: @material } }

// Works out the light that the glass would cast in this pose.
pub fn Pendant.cast_at(self, at: Pose) -> Cast {
  claim result.pose == at and is_cast_by(result, @glass, @hook)

  Cast(@glass.cut, @glass.material, @hook.place(), at)
}

// Whether this is the very light that a glass casts from a hook, in that pose.
pub spec fn is_cast_by(light: Cast, glass: Glass, hook: Hook) -> Bool {
  identical(light, Cast(glass.cut, glass.material, hook.place(), light.pose))
}

// The angle at which the glass puts its best rainbow on the nose, or none if it never puts one
// there.
pub fn Pendant.angle_for_nose(self, sun: F64) -> F64? {
  by_degrees = List.filled_by(360, degrees => @cast_at(Pose.near(F64(degrees).to_radians(), sun)))
  if best_angle(by_degrees) is some(angle) { return angle }

  // A visit may last less than a degree, so it looks as closely as a turn does before it gives up.
  best_angle(casts_toward(Pendant { ..self, cast: by_degrees[0] }, Pose.near(tau, sun)))
}

fn best_angle(trials: [Cast]) -> F64? {
  var best: F64? = none, best_score = 0.0
  for trial in trials {
    score = trial.patches.filter(it => it.contact() == :on_nose).sum(tickle_of)
    if score > best_score { (best, best_score) = (angle_of(trial.pose.glass), score) }
  }

  best
}

// The best rainbow is bright, centered on the nose, and wide enough to show its colors.
fn tickle_of(found: Patch) -> F64 {
  (low, high) = found.edges()
  centering = max(1.0 - 2.0 * found.angle_from_nose() / (high - low), 0.01)
  F64(found.light()) * min(high - low, 0.2) * centering * centering
}
