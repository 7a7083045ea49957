// Tickle's search for the angle at which a glass puts its best rainbow on the nose.
import ./cast { Cast }
import ./contact { contact_of, nose_radius, reaches }
import ./patch { Patch, least_light, middle_of }
import ./pendant { Pendant, is_cast_by }
import ./plane { bearing_of, short_way }
import ./pose { Pose, ticks_in, ticks_per_degree }
import ./room
import ./spectrum { Color }
import ./sweep { casts_toward }

// Light that lands within this many meters of the nose's very middle has hit it.
const bullseye_radius = 0.001

// A patch that spreads over this angle shows its colors well, and a wider one is no better.
const ample_spread = 0.2

// A patch that's off center or off track gets this much credit for that, where the best gets 1. It
// isn't 0, so that the brighter of two such patches still wins.
const least_credit = 0.01

// The light that Tickle rests on the nose. That's the glass's best rainbow, or else its best plain
// sunlight. It's none if no light gets there.
pub fn best_light(pendant: Pendant, sun: F64) -> Cast? {
  claim if result is some(light) {
    light.has_light_on_nose()
      and is_cast_by(light, pendant.glass, pendant.position)
      and light.pose.sun == ticks_in(sun)
  }

  claim every degrees in 0..360 {
    tickles_as_well(result, pendant.cast_at(Pose {
      glass: degrees * ticks_per_degree,
      sun: ticks_in(sun),
    }))
  }

  start = Pose { sun: ticks_in(sun) }
  by_degrees = List.filled_by(360, degrees => pendant.cast_at(Pose {
    ..start,
    glass: degrees * ticks_per_degree,
  }))

  best = best_of(by_degrees)
  if best is some(light)
      and light.patches.any(
        it => it.is_rainbow() and has_bright_color_within(it, bullseye_radius)
      ) {
    return best
  }

  // A visit may last less than a degree, so it looks as closely as a turn does before it settles
  // for a rainbow's edge or for sunlight, or gives up.
  whole_turn = Pose { ..start, glass: 360 * ticks_per_degree }
  best_of(by_degrees + casts_toward(Pendant { ..pendant, cast: by_degrees[0] }, whole_turn))
}

// Whether `found` has light on the nose if `other` has, and a rainbow there if `other` has one.
spec fn tickles_as_well(found: Cast?, other: Cast) -> Bool {
  if not other.has_light_on_nose() { return true }
  light = found else return false
  light.has_rainbow_on_nose() or not other.has_rainbow_on_nose()
}

fn best_of(trials: [Cast]) -> Cast? {
  claim if result is some(light) {
    light.has_light_on_nose() and any trial in trials { identical(trial, light) }
  }

  claim every trial in trials { tickles_as_well(result, trial) }

  arrivals = trials.filter(it => it.has_light_on_nose())
  rainbows = arrivals.filter(it => it.has_rainbow_on_nose())
  if rainbows.is_empty() { arrivals.max_by(rank_of) } else { rainbows.max_by(rank_of) }
}

// Light that can be seen on the nose comes first, and then the higher score. Sunlight that shares
// the nose with a rainbow counts for nothing.
fn rank_of(trial: Cast) -> (Bool, F64) {
  has_rainbow = trial.has_rainbow_on_nose()
  found = trial.patches.filter(it => contact_of(it) == :on_nose and it.is_rainbow() == has_rainbow)
  (found.any(it => has_bright_color_within(it, nose_radius)), found.sum(score_of))
}

// The best rainbow is bright, centered on the nose, and wide enough to show its colors.
fn score_of(found: Patch) -> F64 {
  (low, high) = found.edges()
  centering = max(centering_of(found), least_credit)
  aim = if is_on_track_for_bullseye(found) { 1.0 } else { least_credit }
  F64(found.light()) * min(high - low, ample_spread) * centering * centering * aim
}

// From side to side, this is 1 if the nose is at the patch's middle, and 0 if it's at an edge.
fn centering_of(found: Patch) -> F64 {
  (low, high) = found.edges()
  off_center = short_way(bearing_to_nose(found) - middle_of((low, high))).abs()
  1.0 - 2.0 * off_center / (high - low)
}

// Whether the patch is at the right height to cross the bullseye, and not just the nose's edge.
// This is about its track, wherever along that its colors are now.
fn is_on_track_for_bullseye(found: Patch) -> Bool {
  ahead = bearing_to_nose(found)
  reaches(found, (ahead, ahead), bullseye_radius)
}

// Whether a color that lands this near the nose's middle has its share of the light that a patch
// needs to be drawn. A flare can get there with next to none, however bright its patch is.
fn has_bright_color_within(found: Patch, radius: F64) -> Bool {
  found.bands.any(band => {
    band.light >= least_light / Color.all.size
      and reaches(found, (band.bearing - band.half_width, band.bearing + band.half_width), radius)
  })
}

fn bearing_to_nose(found: Patch) -> F64 { bearing_of(room.nose.plan - found.source.plan) }
