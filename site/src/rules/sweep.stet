// Chooses where to trace a glass's light, on its way from one frame to the next.
import ./cast { Cast }
import ./hidden_visit { may_hide_a_visit }
import ./pendant { Pendant, is_cast_by }
import ./pose { Pose, ticks_between }

// A whirling glass can carry a patch right across the nose between two frames. So the light is
// traced at least each time that the glass or the sun has turned by this many ticks. A patch goes
// about twice as fast as its glass, and takes at least three times this angle to cross the nose.
pub const longest_step = 120

// The light along the way from the pendant's pose to `goal`, in order.
pub fn casts_toward(pendant: Pendant, goal: Pose) -> List<Cast> {
  claim end_of(pendant.cast.pose, result) == goal
  claim has_short_steps(pendant.cast.pose, result)
  claim never_turns_back(pendant.cast.pose, result, goal)
  claim every light in result { is_cast_by(light, pendant.glass, pendant.position) }
  claim every light in result { is_between(pendant.cast.pose, light.pose, goal) }
  claim result.is_empty() == (pendant.cast.pose == goal)

  var casts = List<Cast>()
  loop {
    from: read Cast = casts.last() else pendant.cast
    if from.pose == goal { return casts }

    to = pendant.cast_at(from.pose.toward(goal, longest_step))
    casts.append(casts_between(pendant, from, to))
    casts.push(to)
  }
}

pub spec fn end_of(start: Pose, casts: [Cast]) -> Pose {
  if casts.size == 0 { start } else { casts[casts.size - 1].pose }
}

spec fn has_short_steps(start: Pose, casts: [Cast]) -> Bool {
  every i, light in casts {
    ticks_between(if i == 0 { start } else { casts[i - 1].pose }, light.pose) <= longest_step
  }
}

spec fn never_turns_back(start: Pose, casts: [Cast], goal: Pose) -> Bool {
  every i, light in casts {
    is_between(if i == 0 { start } else { casts[i - 1].pose }, light.pose, goal)
  }
}

spec fn is_between(from: Pose, middle: Pose, to: Pose) -> Bool {
  ticks_between(from, middle) + ticks_between(middle, to) == ticks_between(from, to)
}

// Some visits to the nose are shorter than a step. So a step that may hide one is halved, until the
// visit is found or no tick is left for it to hide in.
fn casts_between(pendant: Pendant, from: Cast, to: Cast) -> List<Cast> {
  claim every light in result { is_cast_by(light, pendant.glass, pendant.position) }
  claim every light in result { is_between(from.pose, light.pose, to.pose) }
  claim never_turns_back(from.pose, result, to.pose)

  ticks = from.pose.distance(to.pose)
  if ticks <= 1 or not may_hide_a_visit(from, to, ticks) { return [] }

  middle = pendant.cast_at(from.pose.toward(to.pose, ticks / 2))
  var casts = casts_between(pendant, from, middle)
  later = casts_between(pendant, middle, to)
  casts.push(middle)
  casts.append(later)
  casts
}
