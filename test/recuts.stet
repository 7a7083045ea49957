// Checks the dog's count while a corner is dragged in a straight line, slowly or all at once,
// against a slow model that looks at the light at every hundredth of a unit on the way.
//
// For a longer search, say how many trials to run: stet run test/recuts.stet -- 2000
import random
import /site/src/rules/arrangement { Arrangement }
import /site/src/rules/cut { Corner }
import /site/src/rules/patch { patches_of }
import /site/src/rules/pendant { Glass, Hook, Pendant }
import /site/src/rules/plane { direction_at, turned }
import /site/src/rules/scene { Scene }
import /site/src/rules/thread { Thread }
import /site/src/rules/tracer { trace_sunlight }
import ./arrivals { Arrival, arrivals_over, judge_drag }
import ./draws
import ./trials { Outcome }

const usual_trials = 90

// The corner `index` goes through `stops`, which are in a straight line from where it starts.
data Trial { hook: Hook, glass: Glass, angle: F64, sun: F64, index: Size, stops: List<Corner> }

fn main() -> u8 {
  outcomes = trials.run(usual_trials, draw_trial, run_trial)
  arrivals = outcomes.sum(it => it.found)
  trials.report(outcomes, "{arrivals} arrivals", 2 * arrivals >= outcomes.size)
}

// The corner goes in even strides for as long as it can.
fn draw_trial(number: Int) -> Trial {
  var rng = random.new(u64(number)), stops = List<Corner>()
  glass = draws.ready_made_glass(number)
  index = rng.below(glass.cut.corners.size)
  while stops.size < 4 {
    stride = plane.point(F64(rng.below(13) - 6), F64(rng.below(13) - 6))
    var recut = copy glass.cut
    stops.clear()
    while stride.length() > 0.0 {
      next = recut.corners[index].point() + stride
      recut.move_corner(index, Corner.near(next))
      if recut.corners[index].point() != next { break }
      stops.push(recut.corners[index])
    }
  }

  (angle, sun) = (F64(rng.below(360)).to_radians(), F64(draws.sun_degrees(edit rng)).to_radians())
  Trial { hook: draws.hanging_hook(edit rng), glass, angle, sun, index, stops }
}

fn run_trial(trial: Trial) -> Outcome<Int> {
  (slowly, at_once) = (stirs_in_scene(trial, trial.stops), stirs_in_scene(trial, [trial.end()]))
  judge_drag(trial.title(), model_arrivals(trial), slowly, at_once)
}

fn stirs_in_scene(trial: Trial, stops: [Corner]) -> Int {
  pendants = Hook.all.map(hook => Pendant(hook, trial.glass, Thread(trial.angle)))
  var scene = Scene(pendants, Arrangement(), trial.sun)
  before = scene.dog.stirs
  for stop in stops { scene.move_corner(trial.hook, trial.index, stop) }
  scene.dog.stirs - before
}

fn model_arrivals(trial: Trial) -> List<Arrival> {
  var outline = trial.glass.cut.outline(trial.angle)
  (from, to) = (outline[trial.index], turned(trial.end().point(), trial.angle))
  way = trial.end().point() - trial.glass.cut.corners[trial.index].point()
  steps = (100.0 * max(way.x.abs(), way.y.abs())).to_int_clamped()
  arrivals_over(steps, step => {
    outline[trial.index] = from.mix(to, F64(step) / F64(steps))
    traced = trace_sunlight(outline, trial.glass.material, direction_at(trial.sun))
    patches_of(traced, trial.hook.first_position().in_room())
  })
}

fn Trial.end(self) -> Corner { @stops[@stops.size - 1] }

fn Trial.title(self) -> Text {
  "{@hook.name} {@glass.material.name} with {@glass.cut.corners.size} corners, "
    + "at {@angle.to_degrees().round()}, sun at {@sun.to_degrees().round()}, "
    + "corner {@index} to ({@end().x}, {@end().y})"
}
