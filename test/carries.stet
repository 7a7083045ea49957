// Checks the dog's count while a glass is carried in a straight line, slowly or all at once,
// against a slow model that looks at the light at every centimeter on the way.
//
// For a longer search, say how many trials to run: stet run test/carries.stet -- 20000
import parallel
import random
import /site/src/rules/arrangement { Arrangement }
import /site/src/rules/cut { Corner, Shape }
import /site/src/rules/patch { patches_of }
import /site/src/rules/pendant { Glass, Hook, Pendant }
import /site/src/rules/plane { direction_at }
import /site/src/rules/position { Position }
import /site/src/rules/room
import /site/src/rules/scene { Scene }
import /site/src/rules/spectrum { Material }
import /site/src/rules/thread { Thread }
import /site/src/rules/tracer { trace_sunlight }

const usual_trials = 900

// The glass is alone in the window, and goes through `stops`, which are evenly spaced on a line.
data Trial { glass: Glass, angle: F64, sun: F64, from: Position, stops: List<Position> }

data Outcome { arrivals: Int, fault: Text? }

fn main() -> u8 {
  trials = Env.args().first()?.to_int() else usual_trials
  outcomes = parallel.map(List.filled_by(trials, draw_trial), run_trial)
  faults = outcomes.filter_map(it => it.fault)
  for fault in faults { Console.print(fault) }

  arrivals = outcomes.sum(it => it.arrivals)
  Console.print("{trials} trials had {arrivals} arrivals, and {faults.size} faults.")
  if faults.is_empty() and 10 * arrivals >= trials { 0 } else { 1 }
}

fn draw_trial(number: Int) -> Trial {
  var rng = random.new(u64(number)), cut = Shape.all[number % 5].cut()
  for _ in 0..rng.below(3) {
    cut.move_corner(rng.below(cut.corners.size), Corner {
      x: rng.below(201) - 100,
      y: rng.below(201) - 100,
    })
  }

  from = Position { across: rng.below(151) - 75, high: 100 + rng.below(101) }
  var stops = List<Position>()
  while stops.size < 8 {
    // An odd stride never passes just halfway between two places.
    (right, up) = (rng.below(11) - 5, rng.below(7) - 3)
    if max(right.abs(), up.abs()) % 2 == 0 { continue }
    stops.clear()
    while (stops.last() else from).moved(right, up) is some(next) { stops.push(next) }
  }

  (angle, sun) = (F64(rng.below(360)).to_radians(), F64(rng.below(51) - 25).to_radians())
  Trial { glass: Glass { cut, material: Material.all[number % 3] }, angle, sun, from, stops }
}

fn run_trial(trial: Trial) -> Outcome {
  arrivals = model_arrivals(trial)
  slowly = stirs_in_scene(trial, trial.stops)
  at_once = stirs_in_scene(trial, [trial.end()])
  if slowly == arrivals and at_once == arrivals { return Outcome { arrivals, fault: none } }

  Outcome {
    arrivals,
    fault: "{trial.title()}: {slowly} stirs slowly and {at_once} at once, for {arrivals} arrivals",
  }
}

fn stirs_in_scene(trial: Trial, stops: [Position]) -> Int {
  var alone = Arrangement()
  for hook in [Hook.two, :three] { alone.take_down(hook) }
  alone.move(:one, trial.from)
  var scene =
    Scene(Hook.all.map(hook => Pendant(hook, trial.glass, Thread(trial.angle))), alone, trial.sun)
  before = scene.dog.stirs_by(:one)
  for stop in stops { scene.carry_toward(:one, stop.point()) }
  scene.dog.stirs_by(:one) - before
}

// This shares the optics with the page, but nothing of its scene, its way or its dog.
fn model_arrivals(trial: Trial) -> Int {
  var arrivals = 0, visiting = List<Int>()
  traced = trace_sunlight(
    trial.glass.cut.outline(trial.angle),
    trial.glass.material,
    direction_at(trial.sun),
  )
  way = trial.end().point() - trial.from.point()
  steps = max(way.x.abs(), way.y.abs()).to_int_clamped()
  for step in 0..=steps {
    here = trial.from.point() + way * F64(step) / F64(steps)
    patches = patches_of(traced, room.place(here.x.round() / 100.0, 0.7, here.y.round() / 100.0))
    visiting.retain(route => patches.any(it => it.route.digits == route and it.contact() != :away))
    for found in patches {
      if found.contact() != :on_nose or visiting.has(found.route.digits) { continue }
      visiting.push(found.route.digits)
      if step > 0 { arrivals += 1 }
    }
  }

  arrivals
}

fn Trial.end(self) -> Position { @stops[@stops.size - 1] }

fn Trial.title(self) -> Text {
  "{@glass.material.name} with {@glass.cut.corners.size} corners, "
    + "at {@angle.to_degrees().round()}, sun at {@sun.to_degrees().round()}, "
    + "from ({@from.across}, {@from.high}) to ({@end().across}, {@end().high})"
}
