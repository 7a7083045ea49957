fn Thread.run(edit self, seconds: Int, frames_a_second: Int = 10) {
  for _ in 0..seconds * frames_a_second { @advance(1.0 / F64(frames_a_second)) }
}

test "a twisted thread whirls, slows, and unwinds the other way" {
  var thread = Thread(1.0, turns: 2.0)
  thread.run(3)
  expect thread.motion() == :unwinding and thread.speed < -1.0
  thread.run(6)
  expect thread.motion() == :slowing and thread.speed < -1.0

  // After half a swing, it has e^(-0.03 × 12) of its twist, the other way.
  thread.run(3)
  expect thread.turns().is_near(-1.3954, 1e-4) and thread.speed.abs() < 1e-9
  thread.run(3)
  expect thread.motion() == :unwinding and thread.speed > 1.0
  thread.run(240)
  expect thread.motion() == :still
}

test "the frame rate makes no difference" {
  var slow = Thread(0.0, turns: 3.0), fast = Thread(0.0, turns: 3.0)
  slow.run(20, frames_a_second: 4)
  fast.run(20, frames_a_second: 144)
  expect slow.angle().is_near(fast.angle(), 1e-9)
}

test "a held glass stays put until it's let go" {
  var thread = Thread(0.0)
  thread.hold(tau)
  thread.run(30)
  expect (thread.turns(), thread.motion()) == (1.0, :held)
  thread.let_go()
  thread.run(1)
  expect thread.motion() == :unwinding
}

test "a flick stores all of its twist, up to the limit" {
  (pulled, stored) = each((2.0, 2.0), (50.0, 4.0), (-50.0, -4.0))
  var thread = Thread(0.0)
  thread.hold(pulled * tau)
  thread.let_go()
  while thread.motion() == :held { thread.advance(0.01) }
  expect thread.turns() == stored
}

test "winding adds to the twist that's there" {
  (before, winds, after) = each((0.0, 1, 1.5), (-1.0, 1, -2.5), (0.0, 2, 3.0), (0.0, 9, 4.0))
  var thread = Thread(0.0, turns: before)
  for _ in 0..winds { thread.wind() }
  while thread.motion() == :held { thread.advance(0.01) }
  expect thread.turns().is_near(after, 1e-9)
}

test "a glass that's turned to an angle goes the short way, and stays there" {
  var thread = Thread(3.0 * tau, turns: 2.0)
  thread.turn_to(-1.0)
  thread.run(10)
  expect thread.angle().is_near(3.0 * tau - 1.0, 1e-9) and thread.motion() == :still
}

test "every turn counts, however the frames fall between them, and the glass is left still" (
  presses: List<(i8, Milliseconds?)>,
) {
  var thread = Thread(1.0, turns: 2.0)
  thread.run(3)
  var expected = thread.angle()
  for (degrees, frame) in presses + [(1, none)] {
    thread.turn_by(F64(degrees).to_radians())
    expected += F64(degrees).to_radians()
    if frame is some(lasts) { thread.advance(F64(lasts) / 1000.0) }
  }

  thread.run(60)
  expect thread.angle().is_near(expected, 1e-9) and thread.motion() == :still
}

test "turns that pile up past half a circle don't go the short way" {
  var thread = Thread(0.0)
  for _ in 0..400 { thread.turn_by(1.0.to_radians()) }
  thread.run(1)
  expect thread.angle().to_degrees().is_near(400.0, 1e-9)
}

test "from its full twist it moves as a damped spring does, so the limit never cuts a swing short" {
  turns = each(4.0, -4.0)
  var thread = Thread(0.0, turns: turns), twist = turns * tau, speed = 0.0
  for _ in 0..300 {
    // This follows the forces, in steps of 0.1 ms.
    for _ in 0..1000 {
      speed -= 1e-4 * (stiffness * twist + 2.0 * 0.03 * speed)
      twist += 1e-4 * speed
    }

    thread.advance(0.1)
    expect thread.angle().is_near(twist - turns * tau, 1e-3) and thread.speed.is_near(speed, 1e-3)
  }
}

// A swing takes 24 seconds, and loses 3% a second.
const stiffness = (tau / 24.0).powi(2) + 0.03 * 0.03

fn Thread.energy(self) -> F64 { stiffness * @twist * @twist + @speed * @speed }

type Milliseconds = Int where 0 <= it <= 250
type Move = hold(i8) | let_go | wind | turn_to(i8) | turn_by(i8) | wait(frames: u8, Milliseconds)

test "however it's handled, it only loses energy once it's left, and comes to rest" (
  moves: List<Move>,
) {
  var thread = Thread(1.0, turns: 0.5)
  for move in moves {
    before = thread.angle()
    match move {
      :hold(goal) => thread.hold(F64(goal))
      :let_go => thread.let_go()
      :wind => thread.wind()
      :turn_to(goal) => thread.turn_to(F64(goal))
      :turn_by(degrees) => thread.turn_by(F64(degrees).to_radians())
      :wait(frames, each_lasts) => for _ in 0..frames {
        thread.watch_frame(F64(each_lasts) / 1000.0)
      }
    }

    expect move is :wait(_, _) or thread.angle() == before
  }

  thread.let_go()
  for _ in 0..1000 { thread.watch_frame(0.25) }
  expect thread.motion() == :still
}

// In one frame the glass doesn't jump, and gains no energy except from a hand.
fn Thread.watch_frame(edit self, seconds: F64) {
  before = copy self
  @advance(seconds)
  expect (@angle() - before.angle()).abs() <= 12.0 * seconds + 1e-12
  expect before.motion() == :held or @energy() <= before.energy() * (1.0 + 1e-14)
}
