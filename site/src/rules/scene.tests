import math { tau }

// At this angle there are patches close enough to the nose for the sun alone to bring them to it.
const start = 0.8

fn still_scene() -> Scene {
  Scene(
    Hook.all.map(hook => Pendant { hook, glass: hook.first_glass(), thread: Thread(start) }),
    0.35,
  )
}

// Counts arrivals without the Dog, by looking at the light 2,000 times on the way.
fn count_arrivals(take hanging: Pendant, turn: F64, sun_turn: F64 = 0.0) -> Int {
  var arrivals = 0
  for step in 1..=2000 {
    before = hanging.patches.filter(it => it.contact() == :on_nose).map(it => it.route)
    hanging.shine(start + turn * F64(step) / 2000.0, 0.35 + sun_turn * F64(step) / 2000.0)
    arrivals += hanging.patches.count(it => it.contact() == :on_nose and not before.has(it.route))
  }

  arrivals
}

test "each patch that crosses the nose is felt, even if a whole turn takes one frame" {
  (hook, frames) = (each(Hook.left, Hook.middle, Hook.right), each(1, 500))
  var scene = still_scene()
  before = scene.dog.stirs
  expected = count_arrivals(scene.at(hook), tau)
  scene.change_thread(hook, (edit it) => it.hold(start + tau))
  for _ in 0..frames { scene.advance(1.0 / F64(frames)) }
  expect expected > 0 and scene.dog.stirs - before == expected
}

test "moving the sun sweeps patches across the nose too" {
  var scene = still_scene()
  before = scene.dog.stirs
  expected = scene.pendants.sum(it => count_arrivals(it, 0.0, sun_turn: -0.8))
  scene.move_sun(-0.45)
  scene.advance(0.01)
  expect expected > 0 and scene.dog.stirs - before == expected
}

test "a glass that's hung casts its own light at once" {
  var scene = still_scene()
  scene.hang(:middle, Hook.left.first_glass())
  expect scene.at(:middle).traced == scene.at(:left).traced
}
