// Which way a glass and the sunlight are turned. A glass's light depends on that, and on its cut,
// its material and its position.
//
// Angles are counted in whole ticks, which are too small to see. So a turn passes through the same
// poses however it's divided into frames, and has one right number of stirs.

pub const ticks_per_degree = 100

pub data Pose { glass: Int = 0, sun: Int = 0 }

// The nearest pose to a glass's angle and the sunlight's bearing.
pub fn Pose.near(angle: F64, sun: F64) -> Pose {
  Pose { glass: ticks_in(angle), sun: ticks_in(sun) }
}

pub fn ticks_in(angle: F64) -> Int {
  (angle.to_degrees() * F64(ticks_per_degree)).round().to_int() else panic("an angle is finite")
}

pub fn angle_of(ticks: Int) -> F64 { (F64(ticks) / F64(ticks_per_degree)).to_radians() }

// How many ticks the glass and the sun have to turn by, in all, to get from one pose to another.
pub spec fn ticks_between(from: Pose, to: Pose) -> Int {
  max(to.glass - from.glass, from.glass - to.glass) + max(to.sun - from.sun, from.sun - to.sun)
}

pub fn Pose.distance(self, other: Pose) -> Int {
  claim result == ticks_between(self, other)

  (other.glass - @glass).abs() + (other.sun - @sun).abs()
}

// The pose that's this many ticks along the way to `goal`. The sun turns first, and then the glass.
pub fn Pose.toward(self, goal: Pose, ticks: Size) -> Pose {
  claim ticks_between(self, result) == min(ticks, ticks_between(self, goal))
  claim ticks_between(self, result) + ticks_between(result, goal) == ticks_between(self, goal)

  sun_turn = (goal.sun - @sun).clamp(-ticks, ticks)
  left = ticks - sun_turn.abs()
  Pose { glass: @glass + (goal.glass - @glass).clamp(-left, left), sun: @sun + sun_turn }
}

expect Pose.near(1.0, (-25.0).to_radians()) == Pose { glass: 5730, sun: -2500 }
expect angle_of(-4500).tan().is_near(-1.0, 1e-12)

test "the sun turns first, and neither goes past its goal" {
  goal = Pose { glass: -30, sun: 20 }
  expect Pose {}.distance(goal) == 50
  expect Pose {}.toward(goal, 15) == Pose { glass: 0, sun: 15 }
  expect Pose {}.toward(goal, 25) == Pose { glass: -5, sun: 20 }
  expect Pose {}.toward(goal, 99) == goal
}
