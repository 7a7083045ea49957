// Judges whether a patch is on the nose, just beside it, or away.
import ./patch { Band, Patch, half_height, least_light, middle_of }
import ./plane { bearing_of, short_way }
import ./room

// A patch's light can waver by a fifth as it crosses the nose. So one that has arrived hasn't left
// until it has less than this, though it may have been too faint to draw for a moment.
const least_lingering_light = least_light / 2

// These two are in meters. A patch has left the nose once it's clear of the whiskers.
pub const nose_radius = 0.06
const whisker_radius = 0.11

// Near the critical angle, each color in turn flares out from the blue end of its patch until it
// skims the face that it leaves by, and is lost. That happens only in a patch that's within the
// first of these angles of the face, and a flare's band spreads past the face by up to the second.
const widest_flare = 0.35
const flare_overshoot = 0.13

pub type Contact = on_nose | beside | away

pub fn contact_of(patch: Patch) -> Contact {
  // She never feels a patch arrive that's too faint to be drawn.
  claim if result == :on_nose { patch.is_visible() }

  if patch.light() < least_lingering_light { return :away }
  if patch.is_visible() and reaches(patch, patch.edges(), nose_radius) { return :on_nose }
  if reaches(patch, widest_edges(patch), whisker_radius) { :beside } else { :away }
}

// Whether any of the patch's light would land within `radius` of the nose's middle, both sideways
// and along its way, if the patch had these edges.
pub fn reaches(patch: Patch, edges: (F64, F64), radius: F64) -> Bool {
  to_nose = room.nose.plan - patch.source.plan
  (distance, ahead) = (to_nose.length(), bearing_of(to_nose))
  (aside, half_width) = (short_way(middle_of(edges) - ahead), (edges.1 - edges.0) / 2.0)
  low = max(aside - half_width, -radius / distance)
  high = min(aside + half_width, radius / distance)
  if low > high { return false }

  // A swooping patch can fall short at one side of the nose, and pass over it at the other.
  (first, last) = (patch.track.fall(ahead + low), patch.track.fall(ahead + high))
  height = patch.source.height - room.nose.height
  max(first, last) * (distance + radius) >= height - half_height
    and min(first, last) * (distance - radius) <= height + half_height
}

// A patch's edge jumps as a color comes or goes at that end. These edges take in such a color, so
// that the jump doesn't count as leaving the nose and coming back.
fn widest_edges(patch: Patch) -> (F64, F64) {
  var edges = patch.edges()
  last = patch.bands.size - 1
  (reddest, bluest) = (patch.bands[0], patch.bands[last])
  if reddest.color != :red and last > 0 { widen(edit edges, edge_after(patch.bands[1], reddest)) }
  if bluest.color == :violet { return edges }

  if last > 0 { widen(edit edges, edge_after(patch.bands[last - 1], bluest)) }
  if bluest.to_face.abs() < widest_flare {
    widen(edit edges, bluest.bearing + bluest.to_face + flare_overshoot.copysign(bluest.to_face))
  }

  edges
}

// The far edge of the band that would follow these two.
fn edge_after(first: Band, second: Band) -> F64 {
  step = second.bearing - first.bearing
  second.bearing + step + second.half_width.copysign(step)
}

fn widen(edit edges: (F64, F64), bearing: F64) {
  edges = (min(edges.0, bearing), max(edges.1, bearing))
}
