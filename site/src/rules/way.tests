import random
import ./plane { point }
import ./position { at }

fn end_of_drag(from: Position, x: F64, y: F64, others: [Position]) -> Position {
  way_toward(from, point(x, y), others).last() else from
}

test "a straight way stops at the first place that isn't free" {
  expect straight_way(at(20, 138), at(25, 138), [at(62, 168)]) == [at(21, 138), at(22, 138)]
  expect straight_way(at(-50, 150), at(75, 150), [at(0, 150)]).is_empty()
  expect straight_way(at(0, 100), at(6, 102), []).map(it => it.high)
    == [100, 101, 101, 101, 102, 102]
}

test "a glass slides along an edge" {
  expect end_of_drag(at(0, 138), 20.4, -300.0, []) == at(20, 100)
  expect end_of_drag(at(0, 138), 900.0, 900.0, []) == at(75, 200)
}

test "a glass goes round one that's dead ahead, without doubling back" {
  way = way_toward(at(-70, 150), point(70.0, 150.0), [at(0, 150)])
  expect way.last() == at(70, 150) and way.map(it => it.across) == way.map(it => it.across).sorted()
  expect way.size < 160
}

test "a glass squeezes through a gap that just fits, and not through a narrower one" {
  expect end_of_drag(at(0, 200), 0.0, 100.0, [at(-50, 150), at(50, 150)]) == at(0, 100)
  expect end_of_drag(at(0, 200), 0.0, 100.0, [at(-50, 150), at(49, 150)]) == at(0, 160)
}

test "a glass stays where it is if nowhere is nearer" {
  expect way_toward(at(-50, 150), point(0.0, 150.0), [at(0, 150)]).is_empty()
}

fn is_open(x: Int, y: Int, others: [Position]) -> Bool {
  -75 <= x <= 75
    and 100 <= y <= 200
    and others.all(it => (x - it.across).pow(2) + (y - it.high).pow(2) >= 2500)
}

// Every place that a glass could be slid to.
fn model_reach(from: Position, others: [Position]) -> Set<(Int, Int)> {
  var waiting: List<(Int, Int)> = [(from.across, from.high)], reach = Set<(Int, Int)>()
  while waiting.pop() is some((x, y)) {
    if reach.has((x, y)) or not is_open(x, y, others) { continue }
    reach.add((x, y))
    for i in 0..9 { waiting.push((x + i % 3 - 1, y + i / 3 - 1)) }
  }

  reach
}

test "a glass gets as near as it can be slid, in free steps of a centimeter" (seed: u32) {
  var rng = random.new(seed)
  from = at(rng.below(151) - 75, 100 + rng.below(101))
  others = List
    .filled_by(5, _ => at(rng.below(151) - 75, 100 + rng.below(101)))
    .filter(it => it.is_clear_of(from))
  target = point(240.0 * rng.float() - 120.0, 60.0 + 180.0 * rng.float())

  var here = from
  for next in way_toward(from, target, others) {
    expect is_open(next.across, next.high, others) and 1 <= here.gap_squared(next) <= 2
    here = next
  }

  gaps = model_reach(from, others).keys().map(((x, y)) => (point(F64(x), F64(y)) - target).length())
  expect gaps.min() == (here.point() - target).length()
}
