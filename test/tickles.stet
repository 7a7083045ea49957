// Checks Tickle's answer for hand-made cuts. An angle has to put a patch on the nose, and a refusal
// is compared with a slow model that looks at the light at every tick.
//
// For a longer search, say how many trials to run: stet run test/tickles.stet -- 5000
import parallel
import random
import /site/src/rules/cut { Corner, Shape }
import /site/src/rules/pendant { Glass, Hook, Pendant }
import /site/src/rules/pose { Pose, angle_of, ticks_per_degree }
import /site/src/rules/position { Position }
import /site/src/rules/spectrum { Material }
import /site/src/rules/thread { Thread }

const usual_trials = 1200

data Trial { hanging: Pendant, sun: Int }

type Outcome = reached | out_of_reach | fault(Text)

fn main() -> u8 {
  trials = Env.args().first()?.to_int() else usual_trials
  outcomes = parallel.map(List.filled_by(trials, draw_trial), run_trial)
  for outcome in outcomes {
    if outcome is :fault(fault) { Console.print(fault) }
  }

  (refusals, faults) =
    (outcomes.count(it => it is :out_of_reach), outcomes.count(it => it is :fault(_)))
  Console.print("{trials} trials had {refusals} true refusals, and {faults} faults.")
  if faults == 0 and refusals > 0 { 0 } else { 1 }
}

fn draw_trial(number: Int) -> Trial {
  var rng = random.new(u64(number)), cut = Shape.all[number % 5].cut()
  for _ in 0..=rng.below(5) {
    target = Corner { x: rng.below(201) - 100, y: rng.below(201) - 100 }
    cut.move_corner(rng.below(cut.corners.size), target)
  }

  glass = Glass { cut, material: Material.all[number % 3] }
  var hanging = Pendant(Hook.all[rng.below(3)], glass, Thread(0.0))
  sun = (rng.below(51) - 25) * ticks_per_degree
  if number % 1200 >= 900 {
    hanging.position = Position { across: rng.below(151) - 75, high: 100 + rng.below(101) }
  }

  Trial { hanging, sun }
}

fn run_trial(trial: Trial) -> Outcome {
  if trial.hanging.angle_for_nose(angle_of(trial.sun)) is some(angle) {
    if trial.is_on_nose(Pose.near(angle, 0.0).glass) { return :reached }
    return :fault("{trial.title()}: nothing is on the nose at {angle.to_degrees()}°")
  }

  for tick in 0..360 * ticks_per_degree {
    if trial.is_on_nose(tick) {
      return :fault("{trial.title()}: refused, but tick {tick} would do")
    }
  }

  :out_of_reach
}

fn Trial.is_on_nose(self, tick: Int) -> Bool {
  @hanging.cast_at(Pose { glass: tick, sun: @sun }).patches.any(it => it.contact() == :on_nose)
}

fn Trial.title(self) -> Text {
  corners = @hanging.glass.cut.corners.map(it => "({it.x}, {it.y})").join(", ")
  "({@hanging.position.across}, {@hanging.position.high}) {@hanging.glass.material.name} [{corners}], sun at {@sun}"
}
