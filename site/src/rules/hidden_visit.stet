// Judges whether a patch may have visited the nose between two looks at a glass's light.
import ./cast { Cast }
import ./contact { contact_of, nose_radius, reaches }
import ./patch { Patch, least_light, middle_of }
import ./plane { short_way }
import ./pose { angle_of }

// How much brighter a faint patch may get between two poses than it is at either, for each tick
// that they're apart. That's twice what 800 drawn cuts needed.
const fastest_brightening = 500

pub fn may_hide_a_visit(from: Cast, to: Cast, ticks: Int) -> Bool {
  from.patches.any(it => may_slip_by(it, to.patches, ticks))
    or to.patches.any(it => may_slip_by(it, from.patches, ticks))
}

// Whether the patch may visit the nose between its own pose and another, though it's on the nose in
// neither. That pose is `ticks` away, and casts `others`. A patch can do that by flaring, by fading
// just after it arrives, by brightening just before it leaves, or by swooping over one corner of
// the nose. Ask this from both poses, since only the brighter one may say so.
fn may_slip_by(patch: Patch, others: [Patch], ticks: Int) -> Bool {
  if patch.light() + fastest_brightening * ticks < least_light { return false }

  reach = flare_within(ticks)
  at = others.find_where(it => it.route == patch.route)
    else return reaches(patch, flared(patch.edges(), reach), nose_radius)
      and contact_of(patch) != :on_nose

  other = others[at]
  flare = if has_same_colors(patch, other) { 0.0 } else { reach }
  reaches(patch, flared(spanning(patch.edges(), other.edges()), flare), nose_radius)
    and contact_of(patch) != :on_nose
    and contact_of(other) != :on_nose
}

// The furthest that a patch's edge can flare while the glass turns by this much. A ray that's about
// to be trapped swings out by the root of twice the turn, and its band's edge half as far again.
// The rest is a margin.
fn flare_within(ticks: Int) -> F64 { 1.75 * (2.0 * angle_of(ticks)).sqrt() }

fn has_same_colors(patch: Patch, other: Patch) -> Bool {
  other.bands.size == patch.bands.size
    and every i, band in patch.bands { band.color == other.bands[i].color }
}

fn flared(edges: (F64, F64), by: F64) -> (F64, F64) { (edges.0 - by, edges.1 + by) }

// The bearings that a patch covers as it goes the short way round from one pair of edges to
// another.
fn spanning(from: (F64, F64), to: (F64, F64)) -> (F64, F64) {
  middle = middle_of(from) + short_way(middle_of(to) - middle_of(from))
  half_width = (to.1 - to.0) / 2.0
  (min(from.0, middle - half_width), max(from.1, middle + half_width))
}
