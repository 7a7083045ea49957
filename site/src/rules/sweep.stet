// Chooses where to trace a glass's light, on its way from one frame to the next.
import ./cast { Cast }
import ./pendant { Pendant }
import ./pose { Pose }

// A whirling glass can carry a patch right across the nose between two frames. So the light is
// traced each time that the glass or the sun has turned by this many ticks. A patch goes about
// twice as fast as its glass, and is on the nose for at least three times this angle.
const longest_step = 120

// The light along the way from the pendant's pose to `goal`, in order.
pub fn casts_toward(hanging: Pendant, goal: Pose) -> List<Cast> {
  var casts = List<Cast>(), reached = hanging.cast.pose
  while reached != goal {
    reached = reached.toward(goal, longest_step)
    casts.push(hanging.cast_at(reached))
  }

  casts
}
