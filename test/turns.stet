// Checks the dog's count over whole turns and sweeps of the sun, against a slow model that looks at
// the light at every tick. It's a script so that the trials can run on every core.
//
// For a longer search, say how many trials to run: stet run test/turns.stet -- 2000
import parallel
import random
import /site/src/rules/arrangement { Arrangement }
import /site/src/rules/cut { Corner, Shape }
import /site/src/rules/pendant { Glass, Hook, Pendant }
import /site/src/rules/pose { Pose, angle_of, ticks_per_degree }
import /site/src/rules/position { Position }
import /site/src/rules/scene { Scene }
import /site/src/rules/spectrum { Material }
import /site/src/rules/thread { Thread }

const usual_trials = 45
const whole_turn = 360 * ticks_per_degree
const frame_counts = [1, 7, 40, 315, 1000, 3600]

// A patch that comes back this soon, while its glass turns one way, looks as if it never left.
const soonest_return = 3 * ticks_per_degree

// The glass at `hook` is turned by `turn`, and then the sun is by `sun_turn`. If it has a
// `position`, it hangs there alone.
data Trial { hook: Hook, glass: Glass, start: Pose, turn: Int, sun_turn: Int, position: Position? }

data Arrival { route: Int, is_too_soon: Bool }
data Outcome { arrivals: Int, faults: List<Text> }

fn main() -> u8 {
  trials = Env.args().first()?.to_int() else usual_trials
  outcomes = parallel.map(List.filled_by(trials, draw_trial), run_trial)
  faults = outcomes.flat_map(it => it.faults)
  for fault in faults { Console.print(fault) }

  arrivals = outcomes.sum(it => it.arrivals)
  Console.print("{trials} trials had {arrivals} arrivals, and {faults.size} faults.")
  if faults.is_empty() and arrivals >= 3 * trials { 0 } else { 1 }
}

// Any thirty in a row have each cut in each material, both as it comes and recut by hand.
fn draw_trial(number: Int) -> Trial {
  var rng = random.new(u64(number)), cut = Shape.all[number % 5].cut()
  recuts = if number % 2 == 0 { 0 } else { 1 + rng.below(5) }
  for _ in 0..recuts {
    target = Corner { x: rng.below(201) - 100, y: rng.below(201) - 100 }
    cut.move_corner(rng.below(cut.corners.size), target)
  }

  (sun, last_sun) = (rng.below(51) - 25, rng.below(51) - 25)
  Trial {
    hook: Hook.all[rng.below(3)],
    glass: Glass { cut, material: Material.all[number % 3] },
    start: Pose { glass: rng.below(whole_turn), sun: sun * ticks_per_degree },
    turn: if rng.below(2) == 0 { whole_turn } else { -whole_turn },
    sun_turn: (last_sun - sun) * ticks_per_degree,

    // Swooping patches reach the nose only from the right half of the window.
    position: if number % 45 < 30 {
      none
    } else {
      Position { across: rng.below(96) - 20, high: 100 + rng.below(101) }
    },
  }
}

fn run_trial(trial: Trial) -> Outcome {
  var faults = List<Text>()
  arrivals = trial.scene().hanging().flat_map(hanging => model_arrivals(trial, hanging))
  for arrival in arrivals {
    if arrival.is_too_soon {
      faults.push("{trial.title()}: {arrival.route} came straight back")
    }
  }

  for frames in frame_counts {
    stirs = stirs_in_scene(trial, frames)
    if stirs != arrivals.size {
      faults.push("{trial.title()}: {stirs} stirs in {frames} frames, for {arrivals.size} arrivals")
    }
  }

  Outcome { arrivals: arrivals.size, faults }
}

fn stirs_in_scene(trial: Trial, frames: Int) -> Int {
  var scene = trial.scene()
  for frame in 1..=frames {
    angle = angle_of(trial.start.glass + trial.turn * frame / frames)
    scene.change_thread(trial.hook, (edit it) => it.hold(angle))
    scene.advance(1.0)
  }

  for frame in 1..=frames {
    scene.move_sun(angle_of(trial.start.sun + trial.sun_turn * frame / frames))
    scene.advance(1.0)
  }

  scene.dog.stirs
}

// This shares the optics with the page, but nothing of its scene, its sweep or its dog.
fn model_arrivals(trial: Trial, hanging: Pendant) -> List<Arrival> {
  var arrivals = List<Arrival>(), visiting = List<Int>(), last_on_nose = Map<Int, Int>()
  turn = if hanging.hook == trial.hook { trial.turn } else { 0 }
  var at = trial.start
  for tick in 0..=turn.abs() + trial.sun_turn.abs() {
    patches = hanging.cast_at(at).patches
    visiting.retain(route => patches.any(it => it.route.digits == route and it.contact() != :away))
    for found in patches {
      route = found.route.digits
      if found.contact() != :on_nose { continue }
      if not visiting.has(route) {
        is_too_soon = tick <= turn.abs()
          and last_on_nose.get(route) is some(last)
          and tick - last <= soonest_return
        arrivals.push(Arrival { route, is_too_soon })
        visiting.push(route)
      }

      last_on_nose[route] = tick
    }

    if tick < turn.abs() { at.glass += turn.sign() } else { at.sun += trial.sun_turn.sign() }
  }

  arrivals
}

fn Trial.scene(self) -> Scene {
  var arranged = Arrangement()
  if @position is some(position) {
    for other in Hook.all.filter(it => it != @hook) { arranged.take_down(other) }
    arranged.move(@hook, position)
  }

  Scene(@pendants(), arranged, angle_of(@start.sun))
}

fn Trial.pendants(self) -> List<Pendant> {
  Hook.all.map(
    hook => Pendant(
      hook,
      if hook == @hook { @glass } else { hook.first_glass() },
      Thread(angle_of(@start.glass)),
    )
  )
}

fn Trial.title(self) -> Text {
  corners = @glass.cut.corners.map(it => "({it.x}, {it.y})").join(", ")
  place = @position else @hook.first_position()
  "({place.across}, {place.high}) {@glass.material.name} [{corners}], from {@start.glass} by {@turn}, "
    + "sun from {@start.sun} by {@sun_turn}"
}
