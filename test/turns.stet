// Checks the dog's count over whole turns and sweeps of the sun, against a slow model that looks at
// the light at every tick.
//
// For a longer search, say how many trials to run: stet run test/turns.stet -- 2000
import random
import /site/src/rules/arrangement { Arrangement }
import /site/src/rules/pendant { Glass, Hook, Pendant }
import /site/src/rules/pose { Pose, angle_of, ticks_per_degree }
import /site/src/rules/position { Position }
import /site/src/rules/scene { Scene }
import /site/src/rules/thread { Thread }
import ./arrivals { Arrival, arrivals_over }
import ./draws { Round }
import ./trials { Outcome }

const round = Round { at_first_place: 30, somewhere_new: 15 }
const whole_turn = 360 * ticks_per_degree
const frame_counts = [1, 7, 40, 315, 1000, 3600]

// A patch that comes back this soon, while its glass turns one way, looks as if it never left.
const soonest_return = 3 * ticks_per_degree

// The glass at `hook` is turned by `turn`, and then the sun is by `sun_turn`. If it has a
// `position`, it hangs there alone.
data Trial { hook: Hook, glass: Glass, start: Pose, turn: Int, sun_turn: Int, position: Position? }

fn main() -> u8 {
  outcomes = trials.run(round.size(), draw_trial, run_trial)
  arrivals = outcomes.sum(it => it.found)
  trials.report(outcomes, "{arrivals} arrivals", arrivals >= 3 * outcomes.size)
}

// Any thirty in a row have each cut in each material, both as it comes and recut by hand.
fn draw_trial(number: Int) -> Trial {
  var rng = random.new(u64(number))
  moves = if number % 2 == 0 { 0 } else { 1 + rng.below(5) }
  glass = draws.hand_made_glass(edit rng, number, moves, :target_first)
  (sun, last_sun) = (draws.sun_degrees(edit rng), draws.sun_degrees(edit rng))
  Trial {
    hook: draws.hanging_hook(edit rng),
    glass,
    start: Pose { glass: rng.below(whole_turn), sun: sun * ticks_per_degree },
    turn: if rng.below(2) == 0 { whole_turn } else { -whole_turn },
    sun_turn: (last_sun - sun) * ticks_per_degree,

    // Swooping patches reach the nose only from the right half of the window.
    position: if round.hangs_somewhere_new(number) {
      draws.position(edit rng, leftmost: -20)
    } else {
      none
    },
  }
}

fn run_trial(trial: Trial) -> Outcome<Int> {
  var faults = List<Text>(), arrivals = 0
  for pendant in trial.scene().hanging() {
    turn = if pendant.hook == trial.hook { trial.turn } else { 0 }
    for arrival in model_arrivals(trial, pendant, turn) {
      arrivals += 1
      if arrival.step <= turn.abs() and is_too_soon(arrival) {
        faults.push("{trial.title()}: {arrival.route} came straight back")
      }
    }
  }

  for frames in frame_counts {
    stirs = stirs_in_scene(trial, frames)
    if stirs != arrivals {
      faults.push("{trial.title()}: {stirs} stirs in {frames} frames, for {arrivals} arrivals")
    }
  }

  Outcome { found: arrivals, faults }
}

fn is_too_soon(arrival: Arrival) -> Bool {
  arrival.last_on_nose is some(last) and arrival.step - last <= soonest_return
}

fn stirs_in_scene(trial: Trial, frames: Int) -> Int {
  var scene = trial.scene()
  for frame in 1..=frames {
    angle = angle_of(trial.start.glass + trial.turn * frame / frames)
    scene.change_thread(trial.hook, (edit it) => it.hold(angle))
    scene.advance(1.0)
  }

  for frame in 1..=frames {
    scene.move_sun(angle_of(trial.start.sun + trial.sun_turn * frame / frames))
    scene.advance(1.0)
  }

  scene.dog.stirs
}

// Each step is a tick. The glass has its `turn` first, and then the sun moves.
fn model_arrivals(trial: Trial, pendant: Pendant, turn: Int) -> List<Arrival> {
  arrivals_over(turn.abs() + trial.sun_turn.abs(), tick => {
    glass = trial.start.glass + turn.sign() * min(tick, turn.abs())
    sun = trial.start.sun + trial.sun_turn.sign() * max(tick - turn.abs(), 0)
    pendant.cast_at(Pose { glass, sun }).patches
  })
}

fn Trial.scene(self) -> Scene {
  var arranged = Arrangement()
  if @position is some(position) {
    for other in Hook.all.filter(it => it != @hook) { arranged.take_down(other) }
    arranged.move(@hook, position)
  }

  Scene(@pendants(), arranged, angle_of(@start.sun))
}

fn Trial.pendants(self) -> List<Pendant> {
  Hook.all.map(
    hook => Pendant(
      hook,
      if hook == @hook { @glass } else { hook.first_glass() },
      Thread(angle_of(@start.glass)),
    )
  )
}

fn Trial.title(self) -> Text {
  corners = @glass.cut.corners.map(it => "({it.x}, {it.y})").join(", ")
  place = @position else @hook.first_position()
  "({place.across}, {place.high}) {@glass.material.name} [{corners}], from {@start.glass} by {@turn}, "
    + "sun from {@start.sun} by {@sun_turn}"
}
