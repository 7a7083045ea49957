// Checks Tickle's answer for hand-made cuts. An angle has to put a patch on the nose, which has to
// be a rainbow if any whole degree gives one. A refusal is compared with a slow model that looks at
// the light at every tick.
//
// For a longer search, say how many trials to run: stet run test/tickles.stet -- 5000
import random
import /site/src/rules/contact { contact_of }
import /site/src/rules/patch { Patch }
import /site/src/rules/pendant { Pendant }
import /site/src/rules/pose { Pose, angle_of, ticks_per_degree }
import /site/src/rules/thread { Thread }
import /site/src/rules/tickle
import ./draws { Round }
import ./trials { Outcome }

const round = Round { at_first_place: 900, somewhere_new: 300 }

data Trial { pendant: Pendant, sun: Int }

type Answer = rainbow | sunlight | out_of_reach | wrong

fn main() -> u8 {
  outcomes = trials.run(round.size(), draw_trial, run_trial)
  golden = outcomes.count(it => it.found is :sunlight)
  refusals = outcomes.count(it => it.found is :out_of_reach)
  findings = "{golden} of sunlight, {refusals} true refusals"
  trials.report(outcomes, findings, golden > 0 and refusals > 0)
}

fn draw_trial(number: Int) -> Trial {
  var rng = random.new(u64(number))
  moves = 1 + rng.below(5)
  glass = draws.hand_made_glass(edit rng, number, moves, :target_first)
  var pendant = Pendant(draws.hanging_hook(edit rng), glass, Thread(0.0))
  sun = draws.sun_degrees(edit rng) * ticks_per_degree
  if round.hangs_somewhere_new(number) { pendant.position = draws.position(edit rng) }
  Trial { pendant, sun }
}

fn run_trial(trial: Trial) -> Outcome<Answer> {
  if tickle.best_light(trial.pendant, angle_of(trial.sun)) is some(light) {
    return trial.judge(light.pose.glass)
  }

  for tick in 0..360 * ticks_per_degree {
    if not trial.on_nose(tick).is_empty() {
      return trial.fault("refused, but tick {tick} would do")
    }
  }

  Outcome { found: :out_of_reach }
}

fn Trial.judge(self, tick: Int) -> Outcome<Answer> {
  if @on_nose(tick).is_empty() { return @fault("nothing is on the nose at tick {tick}") }

  if @on_nose(tick).any(it => it.is_rainbow()) { return Outcome { found: :rainbow } }
  for degrees in 0..360 {
    if @on_nose(degrees * ticks_per_degree).any(it => it.is_rainbow()) {
      return @fault("only sunlight at tick {tick}, but {degrees}° gives a rainbow")
    }
  }

  Outcome { found: :sunlight }
}

fn Trial.fault(self, what: Str) -> Outcome<Answer> {
  Outcome { found: :wrong, faults: ["{@title()}: {what}"] }
}

fn Trial.on_nose(self, tick: Int) -> List<Patch> {
  @pendant.cast_at(Pose { glass: tick, sun: @sun }).patches.filter(it => contact_of(it) == :on_nose)
}

fn Trial.title(self) -> Text {
  corners = @pendant.glass.cut.corners.map(it => "({it.x}, {it.y})").join(", ")
  "({@pendant.position.across}, {@pendant.position.high}) {@pendant.glass.material.name} [{corners}], sun at {@sun}"
}
