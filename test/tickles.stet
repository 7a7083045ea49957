// Checks Tickle's answer for hand-made cuts. An angle has to put a patch on the nose, which has to
// be a rainbow if any whole degree gives one. A refusal is compared with a slow model that looks at
// the light at every tick.
//
// For a longer search, say how many trials to run: stet run test/tickles.stet -- 5000
import parallel
import random
import /site/src/rules/cut { Corner, Shape }
import /site/src/rules/patch { Patch }
import /site/src/rules/pendant { Glass, Hook, Pendant }
import /site/src/rules/pose { Pose, angle_of, ticks_per_degree }
import /site/src/rules/position { Position }
import /site/src/rules/spectrum { Material }
import /site/src/rules/thread { Thread }

const usual_trials = 1200

data Trial { hanging: Pendant, sun: Int }

type Outcome = rainbow | sunlight | out_of_reach | fault(Text)

fn main() -> u8 {
  trials = Env.args().first()?.to_int() else usual_trials
  outcomes = parallel.map(List.filled_by(trials, draw_trial), run_trial)
  for outcome in outcomes {
    if outcome is :fault(fault) { Console.print(fault) }
  }

  (refusals, faults) =
    (outcomes.count(it => it is :out_of_reach), outcomes.count(it => it is :fault(_)))
  golden = outcomes.count(it => it is :sunlight)
  Console.print(
    "{trials} trials had {golden} of sunlight, {refusals} true refusals, and {faults} faults."
  )
  if faults == 0 and golden > 0 and refusals > 0 { 0 } else { 1 }
}

fn draw_trial(number: Int) -> Trial {
  var rng = random.new(u64(number)), cut = Shape.all[number % 5].cut()
  for _ in 0..=rng.below(5) {
    target = Corner { x: rng.below(201) - 100, y: rng.below(201) - 100 }
    cut.move_corner(rng.below(cut.corners.size), target)
  }

  glass = Glass { cut, material: Material.all[number % 3] }
  var hanging = Pendant(Hook.all[rng.below(3)], glass, Thread(0.0))
  sun = (rng.below(51) - 25) * ticks_per_degree
  if number % 1200 >= 900 {
    hanging.position = Position { across: rng.below(151) - 75, high: 100 + rng.below(101) }
  }

  Trial { hanging, sun }
}

fn run_trial(trial: Trial) -> Outcome {
  if trial.hanging.cast_for_nose(angle_of(trial.sun)) is some(light) {
    return trial.judge(light.pose.glass)
  }

  for tick in 0..360 * ticks_per_degree {
    if not trial.on_nose(tick).is_empty() {
      return :fault("{trial.title()}: refused, but tick {tick} would do")
    }
  }

  :out_of_reach
}

fn Trial.judge(self, tick: Int) -> Outcome {
  if @on_nose(tick).is_empty() {
    return :fault("{@title()}: nothing is on the nose at tick {tick}")
  }

  if @on_nose(tick).any(it => it.is_rainbow()) { return :rainbow }
  for degrees in 0..360 {
    if @on_nose(degrees * ticks_per_degree).any(it => it.is_rainbow()) {
      return :fault("{@title()}: only sunlight at tick {tick}, but {degrees}° gives a rainbow")
    }
  }

  :sunlight
}

fn Trial.on_nose(self, tick: Int) -> List<Patch> {
  @hanging.cast_at(Pose { glass: tick, sun: @sun }).patches.filter(it => it.contact() == :on_nose)
}

fn Trial.title(self) -> Text {
  corners = @hanging.glass.cut.corners.map(it => "({it.x}, {it.y})").join(", ")
  "({@hanging.position.across}, {@hanging.position.high}) {@hanging.glass.material.name} [{corners}], sun at {@sun}"
}
