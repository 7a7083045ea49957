// A thread that stores twist, and spins its glass one way and then the other.
import math { tau }
import ./plane { short_way }

// Angles are in radians, and times are in seconds.
pub const most_twist = 4.0 * tau
const twist_per_wind = 1.5 * tau

// A hand turns the glass no faster than this.
const hand_speed = 12.0

// A swing there and back takes 24 seconds, and air slows it by this fraction each second.
const swing_rate = tau / 24.0
const air_drag = 0.03

// With less swing left than this, the glass stops.
const least_swing = 0.02

// Each case has the twist or the angle that the hand is turning the glass to. When it gets there, a
// hand that's `holding` stays on, and the others let go. `turning` turns the hook too, so it adds
// no twist.
type Hand = off | holding(twist: F64) | winding(twist: F64) | turning(angle: F64)

// `rest` is the glass's angle when the thread has no twist.
pub type Thread { rest: F64, twist: F64, speed: F64 = 0.0, hand: Hand = :off }
  // It never has more than four turns of twist, and no hand is taking it there.
  claim is_within_limit(@twist)
  claim if @hand is :holding(goal) | :winding(goal) { is_within_limit(goal) }

spec fn is_within_limit(twist: F64) -> Bool { -4.0 * tau <= twist <= 4.0 * tau }

pub table Motion | label: Str {
  still          | "Hanging still"
  held           | "In your hand"
  unwinding      | "Unwinding"
  slowing        | "Slowing"
}

pub fn Thread.new(angle: F64, turns: F64 = 0.0) -> Thread {
  twist = limited(turns * tau)
  Thread { rest: angle - twist, twist }
}

pub fn Thread.angle(self) -> F64 { @rest + @twist }

// How many turns of twist the thread has in it. The sign says which way.
pub fn Thread.turns(self) -> F64 { @twist / tau }

pub fn Thread.motion(self) -> Motion {
  if @hand is not :off { return :held }
  if @speed == 0.0 and @twist == 0.0 { return :still }
  if @speed * @turns() > 0.0 { :slowing } else { :unwinding }
}

// The angle that a drag of this length twists a glass by. It starts gently, so that a rainbow can
// be steered, and then grows, so that a thread can be wound right up within the picture.
pub fn twist_for_pull(distance: F64) -> F64 { distance * (0.005 + 0.0002 * distance.abs()) }

// Twists the glass toward an angle, and keeps it there until `let_go`.
pub fn Thread.hold(edit self, goal: F64) { @hand = :holding(limited(goal - @rest)) }

// The hand finishes its turn first, so a quick flick stores as much as a slow pull.
pub fn Thread.let_go(edit self) {
  if @hand is :holding(goal) { @hand = :winding(goal) }
}

// Adds to the twist, whichever way that goes, and then lets go.
pub fn Thread.wind(edit self) {
  from = if @hand is :winding(goal) { goal } else { @twist }
  @hand = :winding(limited(from + twist_per_wind.copysign(from)))
}

// Lets the twist out, turns the glass the short way round to an angle, and leaves it still.
pub fn Thread.turn_to(edit self, goal: F64) {
  require goal.is_finite()

  @let_twist_out()
  @hand = :turning(@rest + short_way(goal - @rest))
}

// The same, but by an angle. That's added to any turn that's under way, however far it has to go.
pub fn Thread.turn_by(edit self, by: F64) {
  require by.is_finite()

  from = if @hand is :turning(goal) { goal } else { @angle() }
  @let_twist_out()
  @hand = :turning(from + by)
}

// Stops the glass where it is, at once, with no twist and no hand on it.
pub fn Thread.stop(edit self) {
  @let_twist_out()
  @hand = :off
}

pub fn Thread.advance(edit self, seconds: F64) {
  require 0.0 <= seconds

  // Left alone, it never gains swing, beyond rounding.
  claim if old @hand is :off {
    @hand is :off and @swing_squared() <= old @swing_squared() + 1e-9
  }

  match @hand {
    :off => @swing(seconds)
    :holding(goal) | :winding(goal) => {
      (@twist, @speed) = (turned_by_hand(@twist, goal, seconds), 0.0)
      if @hand is :winding(_) and @twist == goal { @hand = :off }
    }
    :turning(goal) => {
      @rest = turned_by_hand(@rest, goal, seconds)
      if @rest == goal { @hand = :off }
    }
  }
}

fn limited(twist: F64) -> F64 {
  require not twist.is_nan()

  twist.clamp(-most_twist, most_twist)
}

fn turned_by_hand(from: F64, goal: F64, seconds: F64) -> F64 {
  goal.clamp(from - hand_speed * seconds, from + hand_speed * seconds)
}

// Stops the glass where it is.
fn Thread.let_twist_out(edit self) { (@rest, @twist, @speed) = (@angle(), 0.0, 0.0) }

// The twist that it would have a quarter of a swing from now, if it lost none to the air.
fn Thread.lead(self) -> F64 { (@speed + air_drag * @twist) / swing_rate }

// The swing is the size of the thread's motion, counting both its twist and its speed.
fn Thread.swing_squared(self) -> F64 { @twist * @twist + @lead() * @lead() }

// This is the exact motion of a damped spring, so it's the same at any frame rate.
fn Thread.swing(edit self, seconds: F64) {
  if @swing_squared() < least_swing * least_swing {
    @let_twist_out()
    return
  }

  fade = (-air_drag * seconds).exp()
  @swing_through(fade * (swing_rate * seconds).cos(), fade * (swing_rate * seconds).sin())
}

// `cos` and `sin` are of the part of a swing that has passed, less what the air has taken.
fn Thread.swing_through(edit self, cos: F64, sin: F64) {
  // The prover can't follow `cos`, `sin` or `exp`, so these are checked as the page runs.
  require cos.abs() <= 1.0, sin.abs() <= 1.0, cos * cos + sin * sin <= 1.0 + 1e-14
  require @speed.abs() <= 10.0
  claim @swing_squared() <= old @swing_squared() + 1e-9

  (twist, lead) = (@twist, @lead())
  (next_twist, next_lead) = (twist * cos + lead * sin, lead * cos - twist * sin)
  proof turning_scales(twist, lead, cos, sin)
  prove next_twist * next_twist + next_lead * next_lead <= twist * twist + lead * lead + 1e-10

  @twist = limited(next_twist)
  @speed = swing_rate * next_lead - air_drag * @twist

  // The limit only takes twist away, and the speed gives back the lead that it was made from.
  prove @twist.abs() <= next_twist.abs()
  prove @twist * @twist <= next_twist * next_twist + 1e-10
  prove (@lead() - next_lead).abs() <= 1e-12
  prove @lead() * @lead() <= next_lead * next_lead + 2e-10
}

// Turning a point multiplies the square of its length by cos² + sin², apart from rounding.
proof fn turning_scales(x: F64, y: F64, cos: F64, sin: F64) {
  require x.abs() <= 26.0, y.abs() <= 42.0, cos.abs() <= 1.0, sin.abs() <= 1.0

  spec (u, v) = (x * cos + y * sin, y * cos - x * sin)
  claim (u * u + v * v - (x * x + y * y) * (cos * cos + sin * sin)).abs() <= 3e-11
}
