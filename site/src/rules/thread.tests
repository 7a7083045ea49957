fn Thread.run(edit self, seconds: Int, frames_a_second: Int = 10) {
  for _ in 0..seconds * frames_a_second { @advance(1.0 / F64(frames_a_second)) }
}

test "a twisted thread whirls, slows, and unwinds the other way" {
  var thread = Thread(1.0, turns: 2.0)
  thread.run(3)
  expect thread.motion() == :unwinding and thread.speed < -1.0
  thread.run(6)
  expect thread.motion() == :slowing and thread.speed < -1.0

  // After half a swing, it has e^(-0.03 × 12) of its twist, the other way.
  thread.run(3)
  expect thread.turns().is_near(-1.3954, 1e-4) and thread.speed.abs() < 1e-9
  thread.run(3)
  expect thread.motion() == :unwinding and thread.speed > 1.0
  thread.run(240)
  expect thread.motion() == :still
}

test "the frame rate makes no difference" {
  var slow = Thread(0.0, turns: 3.0), fast = Thread(0.0, turns: 3.0)
  slow.run(20, frames_a_second: 4)
  fast.run(20, frames_a_second: 144)
  expect slow.angle.is_near(fast.angle, 1e-9)
}

test "a held glass stays put until it's let go" {
  var thread = Thread(0.0)
  thread.hold(tau)
  thread.run(30)
  expect (thread.turns(), thread.motion()) == (1.0, :held)
  thread.let_go()
  thread.run(1)
  expect thread.motion() == :unwinding
}

test "a flick stores all of its twist, up to the limit" {
  (pulled, stored) = each((2.0, 2.0), (50.0, 4.0), (-50.0, -4.0))
  var thread = Thread(0.0)
  thread.hold(pulled * tau)
  thread.let_go()
  while thread.motion() == :held { thread.advance(0.01) }
  expect thread.turns() == stored
}

test "winding adds to the twist that's there" {
  (before, winds, after) = each((0.0, 1, 1.5), (-1.0, 1, -2.5), (0.0, 2, 3.0), (0.0, 9, 4.0))
  var thread = Thread(0.0, turns: before)
  for _ in 0..winds { thread.wind() }
  while thread.motion() == :held { thread.advance(0.01) }
  expect thread.turns().is_near(after, 1e-9)
}

test "a glass that's placed goes the short way, and stays there" {
  var thread = Thread(3.0 * tau, turns: 2.0)
  thread.place(-1.0)
  thread.run(10)
  expect thread.angle.is_near(3.0 * tau - 1.0, 1e-9) and thread.motion() == :still
}
