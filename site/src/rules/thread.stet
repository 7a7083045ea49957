// A thread that stores twist, and spins its glass one way and then the other.
import math { tau }
import ./plane { short_way }

// Angles are in radians, and times are in seconds.
pub const most_twist = 4.0 * tau
const twist_per_wind = 1.5 * tau

// A hand turns the glass no faster than this.
const hand_speed = 12.0

// A swing there and back takes 24 seconds, and air slows it by this fraction each second.
const swing_rate = tau / 24.0
const air_drag = 0.03

// With less swing left than this, the glass stops.
const least_swing = 0.02

// Each case has the angle that the hand is turning the glass to. When it gets there, a hand that's
// `holding` stays on, and the others let go. `placing` turns the hook too, so it adds no twist.
type Hand = off | holding(F64) | winding(F64) | placing(F64)

// `rest` is the glass's angle when the thread has no twist.
pub type Thread { pub readonly angle: F64, rest: F64, speed: F64 = 0.0, hand: Hand = :off }

pub table Motion | label: Str {
  still          | "Hanging still"
  held           | "In your hand"
  unwinding      | "Unwinding"
  slowing        | "Slowing"
}

pub fn Thread.new(angle: F64, turns: F64 = 0.0) -> Thread {
  Thread { angle, rest: angle - turns * tau }
}

// How many turns of twist the thread has in it. The sign says which way.
pub fn Thread.turns(self) -> F64 { (@angle - @rest) / tau }

pub fn Thread.motion(self) -> Motion {
  if @hand is not :off { return :held }
  if @speed == 0.0 and @angle == @rest { return :still }
  if @speed * @turns() > 0.0 { :slowing } else { :unwinding }
}

// The angle that a drag of this length twists a glass by. It starts gently, so that a rainbow can
// be steered, and then grows, so that a thread can be wound right up within the picture.
pub fn twist_for_pull(distance: F64) -> F64 { distance * (0.005 + 0.0002 * distance.abs()) }

// Twists the glass toward an angle, and keeps it there until `let_go`.
pub fn Thread.hold(edit self, goal: F64) { @hand = :holding(@within_limit(goal)) }

// The hand finishes its turn first, so a quick flick stores as much as a slow pull.
pub fn Thread.let_go(edit self) {
  if @hand is :holding(goal) { @hand = :winding(goal) }
}

// Adds to the twist, whichever way that goes, and then lets go.
pub fn Thread.wind(edit self) {
  from = if @hand is :winding(goal) { goal } else { @angle }
  @hand = :winding(@within_limit(from + twist_per_wind.copysign(from - @rest)))
}

// Lets the twist out, turns the glass the short way round to an angle, and leaves it still.
pub fn Thread.place(edit self, goal: F64) {
  @rest = @angle
  @hand = :placing(@angle + short_way(goal - @angle))
}

pub fn Thread.advance(edit self, seconds: F64) {
  match @hand {
    :off => @swing(seconds)
    :holding(goal) => @turn_toward(goal, seconds)
    :winding(goal) | :placing(goal) => {
      @turn_toward(goal, seconds)
      if @hand is :placing(_) { @rest = @angle }
      if @angle == goal { @hand = :off }
    }
  }
}

fn Thread.within_limit(self, goal: F64) -> F64 {
  goal.clamp(@rest - most_twist, @rest + most_twist)
}

fn Thread.turn_toward(edit self, goal: F64, seconds: F64) {
  @angle = goal.clamp(@angle - hand_speed * seconds, @angle + hand_speed * seconds)
  @speed = 0.0
}

// This is the exact motion of a damped spring, so it's the same at any frame rate.
fn Thread.swing(edit self, seconds: F64) {
  twist = @angle - @rest
  lead = (@speed + air_drag * twist) / swing_rate
  if twist.hypot(lead) < least_swing {
    (@rest, @speed) = (@angle, 0.0)
    return
  }

  (cos, sin) = ((swing_rate * seconds).cos(), (swing_rate * seconds).sin())
  fade = (-air_drag * seconds).exp()
  next_twist = fade * (twist * cos + lead * sin)
  @angle = @rest + next_twist
  @speed = fade * swing_rate * (lead * cos - twist * sin) - air_drag * next_twist
}
