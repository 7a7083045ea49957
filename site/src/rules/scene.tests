import math { tau }
import ./contact { contact_of }
import ./cut { Corner, Cut, Shape }

// At this angle there are patches close enough to the nose for the sun alone to bring them to it.
const start = 1.0

fn still_scene() -> Scene {
  Scene(Hook.all.map(hook => Pendant(hook, hook.first_glass(), Thread(start))), Arrangement(), 0.35)
}

fn swap(edit scene: Scene, hook: Hook, glass: Glass) {
  var kept = Collection()
  kept.recut(hook, glass.cut)
  kept.make_of(hook, glass.material)
  scene.take_on(kept)
}

// Counts the patches that ever touch the nose, by looking at the light 2,000 times on the way. With
// these cuts and this sun, none of them comes to it twice in one turn.
fn count_arrivals(pendant: Pendant, turn: F64, sun_turn: F64 = 0.0) -> Int {
  var routes = Set<Int>(), at_start = 0
  for step in 0..=2000 {
    at = Pose.near(start + turn * F64(step) / 2000.0, 0.35 + sun_turn * F64(step) / 2000.0)
    for found in pendant.cast_at(at).patches {
      if contact_of(found) == :on_nose { routes.add(found.route.digits) }
    }

    if step == 0 { at_start = routes.size }
  }

  routes.size - at_start
}

test "each patch that crosses the nose is felt, even if a whole turn takes one frame" {
  (hook, frames) = (each(Hook.one, Hook.two, Hook.three), each(1, 500))
  var scene = still_scene()
  before = scene.dog.stirs
  expected = count_arrivals(scene.at(hook), tau)
  scene.change_thread(hook, (edit it) => it.hold(start + tau))
  for _ in 0..frames { scene.advance(1.0 / F64(frames)) }
  expect expected > 0 and scene.dog.stirs - before == expected
}

test "moving the sun sweeps patches across the nose too" {
  var scene = still_scene()
  before = scene.dog.stirs
  expected = scene.hanging().sum(it => count_arrivals(it, 0.0, sun_turn: -0.8))
  scene.move_sun(-0.45)
  scene.advance(0.01)
  expect expected > 0 and scene.dog.stirs - before == expected
}

test "a glass that's hung casts its own light at once" {
  var scene = still_scene()
  swap(edit scene, :two, Hook.one.first_glass())
  expect scene.at(:two).cast.traced == scene.at(:one).cast.traced
}

test "a rainbow that loses its colors one by one on the nose is still one patch" {
  var scene = still_scene()
  swap(edit scene, :three, Glass { cut: Shape.prism.cut(), material: :crystal })
  before = scene.dog.stirs
  expected = count_arrivals(scene.at(:three), tau)
  scene.change_thread(:three, (edit it) => it.hold(start + tau))
  scene.advance(1.0)
  expect scene.dog.stirs - before == expected
}

test "a recut that brings a patch to the nose stirs the dog, though nothing turns" {
  var scene = still_scene()
  scene.change_thread(:two, (edit it) => it.turn_to((256.0).to_radians()))
  scene.advance(1.0)
  swap(edit scene, :two, Glass { cut: Shape.prism.cut(), material: :diamond })
  before = scene.dog.stirs
  swap(edit scene, :two, Hook.two.first_glass())
  expect scene.dog.stirs == before + 1
}

fn scene_with(hook: Hook, glass: Glass, angle: F64, slider: Int) -> Scene {
  Scene(
    Hook.all.map(
      it => Pendant(it, if it == hook { glass } else { it.first_glass() }, Thread(angle))
    ),
    Arrangement(),
    F64(-slider).to_radians(),
  )
}

test "a patch whose light hovers at the least that shows stirs the dog once" {
  // Route 12312 is on the nose from 65.6°, and is just too faint to show for a degree before 67.4°.
  wedge = Glass { cut: Shape.wedge.cut(), material: :diamond }
  scene = scene_with(:one, wedge, (65.0).to_radians(), 25)
  expect stirs_in_turn(scene, :one, (4.0).to_radians(), each(1, 40, 400)) == 1
}

// How often the dog stirs while a hand turns one glass, in this many even frames.
fn stirs_in_turn(take scene: Scene, hook: Hook, turn: F64, frames: Int) -> Int {
  (before, from) = (scene.dog.stirs, scene.at(hook).thread.angle())
  for frame in 1..=frames {
    scene.change_thread(hook, (edit it) => it.hold(from + turn * F64(frame) / F64(frames)))
    scene.advance(1.0)
  }

  scene.dog.stirs - before
}

test "a patch that's on the nose for less than a step is felt, whatever the frames" {
  scene = scene_with(:two, Glass { cut: Shape.kite.cut(), material: :crystal }, 1.0, -25)
  expect stirs_in_turn(scene, :two, tau, each(1, 7, 315, 3600)) == 8
}

test "a flare is felt even if the patch loses another color in the same step" {
  // Route 5124563 gains red, which is on the nose for 0.4°, and then loses its bluest color.
  pairs: [(Int, Int)] = [(-3, -1), (68, 18), (58, 62), (36, 72), (-58, 62), (-68, 18)]
  recut = Cut { corners: pairs.map(((x, y)) => Corner { x, y }) }
  scene = scene_with(:three, Glass { cut: recut, material: :crystal }, (229.35).to_radians(), 14)
  expect stirs_in_turn(scene, :three, (1.2).to_radians(), each(1, 120)) == 1
}

// The stirs whose twitches have started, by the time that all three have unwound and slowed again.
fn twitches_in_half_a_swing(frames_a_second: Int) -> List<Int> {
  var scene = Scene(
    Hook.all.map(hook => Pendant(hook, hook.first_glass(), Thread(start, turns: 1.5))),
    Arrangement(),
    0.35,
  )
  var started = List<Int>()
  for _ in 0..12 * frames_a_second {
    scene.advance(1.0 / F64(frames_a_second))
    started += scene.twitches.playing.filter(it => it.progress == 0.0).map(it => it.stir)
  }

  started
}

test "with all three whirling, each arrival starts one twitch, at any frame rate" {
  // Each glass goes from 1.5 turns of twist to e^(-0.03 × 12) of that, the other way.
  turn = -1.5 * tau * (1.0 + (-0.36).exp())
  arrivals = Hook.all.sum(hook => stirs_in_turn(still_scene(), hook, turn, 100))
  expect arrivals > 20
  expect twitches_in_half_a_swing(each(4, 60, 144)) == List.filled_by(arrivals, stir => Int(stir))
}

test "a carried glass turns as it would have, and the others are left alone" {
  var carried = Scene(
    Hook.all.map(hook => Pendant(hook, hook.first_glass(), Thread(start, turns: 1.5))),
    Arrangement(),
    0.35,
  )
  var alone = copy carried
  for frame in 0..20 {
    carried.carry_toward(:two, plane.point(F64(frame * 37 % 150 - 75), F64(100 + frame * 53 % 100)))
    carried.advance(0.25)
    alone.advance(0.25)
  }

  expect carried.at(:two).position != alone.at(:two).position
  expect carried.at(:two).thread == alone.at(:two).thread
  for hook in Hook.all.filter(it => it != :two) {
    expect carried.at(hook) == alone.at(hook)
      and carried.dog.stirs_by(hook) == alone.dog.stirs_by(hook)
  }
}

test "a glass in the drawer can't be carried, wound or recut" {
  var scene = still_scene()
  scene.carry_toward(:five, plane.point(-70.0, 100.0))
  scene.carry_straight(:five, Position { across: -40, high: 100 })
  scene.change_thread(:five, (edit it) => it.wind())
  scene.move_corner(:five, 0, Corner { x: 0, y: -80 })
  scene.advance(1.0)
  expect scene.at(:five) == still_scene().at(:five)
}

test "with six glasses whirling, no two words overlap and the glasses' stirs add up" {
  are_drops = each(false, true)
  var arranged = Arrangement(), most_words = 0, left_out = 0
  for hook in Hook.all { arranged.hang_up(hook) }
  drop = Glass { cut: Shape.drop.cut(), material: :diamond }
  var scene = Scene(
    Hook.all.map(
      hook => Pendant(
        hook,
        if are_drops { drop } else { hook.first_glass() },
        Thread(start, turns: 1.5),
      )
    ),
    arranged,
    0.35,
  )
  for _ in 0..600 {
    scene.advance(0.05)
    expect Hook.all.sum(hook => scene.dog.stirs_by(hook)) == scene.dog.stirs
    words = scene.twitches.playing.filter_map(it => it.lane.map(way => way.point_at(it.progress)))
    for i, a in words {
      expect words[..i].all(b => (a.x - b.x).abs() > 92.0 or (a.y - b.y).abs() > 32.0)
    }

    most_words = max(most_words, words.size)
    left_out = max(left_out, scene.twitches.playing.size - words.size)
  }

  expect most_words == 4 and left_out > 0
}

test "the glass comes to rest with the light that Tickle picked, even if the sun has just moved" {
  var scene = still_scene()
  scene.move_sun(each(0.35, 0.1, -0.4))
  light = scene.light_for_tickle(:three) else panic("it can't")
  scene.change_thread(:three, (edit it) => it.turn_to(pose.angle_of(light.pose.glass)))
  scene.advance(1.0)
  rested = scene.at(:three).cast
  expect rested.has_rainbow_on_nose() and rested.pose.sun == light.pose.sun
  expect rested.pose.glass.floor_mod(36000) == light.pose.glass
}
