// The way that a carried glass goes, a centimeter at a time. `others` are where the other glasses
// are hanging, and a way leaves out the place that it starts from.
import ./plane { Point }
import ./position { Position, position_count }

// Goes straight to `to`, or as far as is free.
pub fn straight_way(from: Position, to: Position, others: [Position]) -> List<Position> {
  claim is_free_way(from, result, others)

  steps = max((Int(to.across) - from.across).abs(), (Int(to.high) - from.high).abs())
  var way = List<Position>()
  for step in 1..=steps {
    here = way.last() else from
    on_line = Position.near(from.point().mix(to.point(), F64(step) / F64(steps)))
    next = here.step_toward(on_line)
    if not next.is_free(others) { break }
    way.push(next)
  }

  way
}

// Goes as near to `target` as a glass can get, round the others if they're in the way.
pub fn way_toward(from: Position, target: Point, others: [Position]) -> List<Position> {
  claim is_free_way(from, result, others)

  nearest = Position.near(target)
  if is_in_sight(from, nearest, others) { return straight_way(from, nearest, others) }

  // A trail may wander, which would take the light with it. So it's pulled tight.
  var trail = trail_toward(from, target, others), way = List<Position>()
  loop {
    here = way.last() else from
    furthest = trail.find_last_where(stop => is_in_sight(here, stop, others)) else return way
    way.append(straight_way(here, trail[furthest], others))
    trail.remove_range(0, furthest + 1)
  }
}

// Every place on it is free, and is next to the one before. So it can't go through another glass.
pub spec fn is_free_way(from: Position, way: [Position], others: [Position]) -> Bool {
  every i, place in way {
    place.is_free(others) and are_neighbors(if i == 0 { from } else { way[i - 1] }, place)
  }
}

pub spec fn are_neighbors(a: Position, b: Position) -> Bool {
  -1 <= a.across - b.across <= 1 and -1 <= a.high - b.high <= 1
}

fn is_in_sight(from: Position, to: Position, others: [Position]) -> Bool {
  (straight_way(from, to, others).last() else from) == to
}

// Only taking steps that get nearer would leave a glass stuck behind another. So this spreads out
// over every place that can be reached. Of those that are nearest, it takes the first that it
// finds.
fn trail_toward(from: Position, target: Point, others: [Position]) -> List<Position> {
  var came_from: List<Position?> = List.filled(position_count, none)
  var reached: List<Position> = [from], done = 0
  came_from[from.index()] = from
  while reached.get(done) is some(here) {
    done += 1
    for (right, up) in steps_round {
      next = here.moved(right, up) else continue
      if came_from[next.index()] is not none { continue }
      came_from[next.index()] = here
      if next.is_free(others) { reached.push(next) }
    }
  }

  var trail = List<Position>()
  var stop =
    reached.min_by(it => (it.point() - target).length_squared()) else panic("it has `from`")
  while stop != from {
    trail.push(stop)
    stop = came_from[stop.index()] else panic("it was reached from somewhere")
  }

  trail.reversed()
}

const steps_round = [(0, 1), (-1, 0), (1, 0), (0, -1), (-1, 1), (1, 1), (-1, -1), (1, -1)]
