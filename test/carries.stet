// Checks the dog's count while a glass is carried in a straight line, slowly or all at once,
// against a slow model that looks at the light at every centimeter on the way.
//
// For a longer search, say how many trials to run: stet run test/carries.stet -- 20000
import random
import /site/src/rules/arrangement { Arrangement }
import /site/src/rules/patch { patches_of }
import /site/src/rules/pendant { Glass, Hook, Pendant }
import /site/src/rules/plane { direction_at }
import /site/src/rules/position { Position }
import /site/src/rules/room
import /site/src/rules/scene { Scene }
import /site/src/rules/thread { Thread }
import /site/src/rules/tracer { trace_sunlight }
import ./arrivals { Arrival, arrivals_over, judge_drag }
import ./draws
import ./trials { Outcome }

const usual_trials = 900

// The glass is alone in the window, and goes through `stops`, which are evenly spaced on a line.
data Trial { glass: Glass, angle: F64, sun: F64, from: Position, stops: List<Position> }

fn main() -> u8 {
  outcomes = trials.run(usual_trials, draw_trial, run_trial)
  arrivals = outcomes.sum(it => it.found)
  trials.report(outcomes, "{arrivals} arrivals", 10 * arrivals >= outcomes.size)
}

fn draw_trial(number: Int) -> Trial {
  var rng = random.new(u64(number))
  moves = rng.below(3)
  glass = draws.hand_made_glass(edit rng, number, moves, :corner_first)
  from = draws.position(edit rng)
  var stops = List<Position>()
  while stops.size < 8 {
    // An odd stride never passes just halfway between two places.
    (right, up) = (rng.below(11) - 5, rng.below(7) - 3)
    if max(right.abs(), up.abs()) % 2 == 0 { continue }
    stops.clear()
    while (stops.last() else from).moved(right, up) is some(next) { stops.push(next) }
  }

  (angle, sun) = (F64(rng.below(360)).to_radians(), F64(draws.sun_degrees(edit rng)).to_radians())
  Trial { glass, angle, sun, from, stops }
}

fn run_trial(trial: Trial) -> Outcome<Int> {
  (slowly, at_once) = (stirs_in_scene(trial, trial.stops), stirs_in_scene(trial, [trial.end()]))
  judge_drag(trial.title(), model_arrivals(trial), slowly, at_once)
}

fn stirs_in_scene(trial: Trial, stops: [Position]) -> Int {
  var alone = Arrangement()
  for hook in [Hook.two, :three] { alone.take_down(hook) }
  alone.move(:one, trial.from)
  var scene =
    Scene(Hook.all.map(hook => Pendant(hook, trial.glass, Thread(trial.angle))), alone, trial.sun)
  before = scene.dog.stirs_by(:one)
  for stop in stops { scene.carry_toward(:one, stop.point()) }
  scene.dog.stirs_by(:one) - before
}

fn model_arrivals(trial: Trial) -> List<Arrival> {
  traced = trace_sunlight(
    trial.glass.cut.outline(trial.angle),
    trial.glass.material,
    direction_at(trial.sun),
  )
  way = trial.end().point() - trial.from.point()
  steps = max(way.x.abs(), way.y.abs()).to_int_clamped()
  arrivals_over(steps, step => {
    here = trial.from.point() + way * F64(step) / F64(steps)
    patches_of(traced, room.location(here.x.round() / 100.0, 0.7, here.y.round() / 100.0))
  })
}

fn Trial.end(self) -> Position { @stops[@stops.size - 1] }

fn Trial.title(self) -> Text {
  "{@glass.material.name} with {@glass.cut.corners.size} corners, "
    + "at {@angle.to_degrees().round()}, sun at {@sun.to_degrees().round()}, "
    + "from ({@from.across}, {@from.high}) to ({@end().across}, {@end().high})"
}
