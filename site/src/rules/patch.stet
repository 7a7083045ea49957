// Gathers the light that leaves a glass into patches, and finds which of them are on the nose.
import ./beam { Beam }
import ./plane { bearing_of, short_way }
import ./pose { angle_of }
import ./room { Location }
import ./route { Route }
import ./spectrum { Color }
import ./tracer { Trace }

// A patch with less light than this isn't drawn, and can't arrive on the nose.
pub const least_light = 120_000

// A patch's light can waver by a fifth as it crosses the nose. So one that has arrived hasn't left
// until it has less than this, though it may have been too faint to draw for a moment.
const least_lingering_light = least_light / 2

// These three are in meters. A patch has left the nose once it's clear of the whiskers.
pub const half_height = 0.15
pub const nose_radius = 0.06
const whisker_radius = 0.11

// Near the critical angle, each color in turn flares out from the blue end of its patch until it
// skims the face that it leaves by, and is lost. That happens only in a patch that's within the
// first of these angles of the face, and a flare's band spreads past the face by up to the second.
const widest_flare = 0.35
const flare_overshoot = 0.13

// How much brighter a faint patch may get between two poses than it is at either, for each tick
// that they're apart. That's twice what 800 drawn cuts needed.
const fastest_brightening = 500

// The part of a patch that's one color. `half_width` is an angle, and `to_face` is the turn that
// would bring its rays along the face that they leave by.
pub data Band { color: Color, bearing: F64, half_width: F64, light: Size, to_face: F64 }

// How far a ray drops for each meter that it goes, straight into the room or off to one side.
pub data Track { ahead: F64, aside: F64 }

// A patch's bearings never wrap round between one band and the next.
pub data Patch { route: Route, source: Location, track: Track, bands: List<Band> }

pub type Contact = on_nose | beside | away

// The patches that are cast by a glass that hangs at `source`, however faint they are.
pub fn patches_of(traced: Trace, source: Location) -> List<Patch> {
  claim light_in(result) == traced.light_out()

  var by_route = Map<Int, Patch>()
  for beam in traced.outgoing {
    route = beam.route
    edit found = by_route.get_or_insert(route.digits, Patch {
      route,
      source,
      track: track_of(route, source),
      bands: [],
    })

    found.add(beam)
  }

  var patches = by_route.values()
  for edit found in patches { found.close_gaps() }
  patches
}

pub spec fn light_in(patches: [Patch]) -> Int {
  patches.sum(it => it.bands.sum(band => band.light))
}

pub fn Patch.light(self) -> Int { @bands.sum(band => band.light) }

pub fn Patch.is_visible(self) -> Bool { @light() >= least_light }

// The lowest and highest bearings that the patch covers.
pub fn Patch.edges(self) -> (F64, F64) {
  var low = F64.infinity(), high = -F64.infinity()
  for band in @bands {
    low = min(low, band.bearing - band.half_width)
    high = max(high, band.bearing + band.half_width)
  }

  (low, high)
}

// How many of the patch's colors lie on top of each other, on average.
pub fn Patch.crowding(self) -> F64 {
  (low, high) = @edges()
  @bands.sum(band => 2.0 * band.half_width) / (high - low)
}

// How much of the patch is drawn as golden sunlight. This is 1 for a glint, whose seven colors lie
// together, and falls to 0 as they spread apart.
pub fn Patch.whiteness(self) -> F64 { ((@crowding() - 4.0) / 2.0).clamp(0.0, 1.0) }

// A rainbow is drawn in its colors alone, with no gold.
pub fn Patch.is_rainbow(self) -> Bool { @whiteness() == 0.0 }

pub fn middle_of(edges: (F64, F64)) -> F64 { (edges.0 + edges.1) / 2.0 }

pub fn Patch.contact(self) -> Contact {
  // She never feels a patch arrive that's too faint to be drawn.
  claim if result == :on_nose { @is_visible() }

  if @light() < least_lingering_light { return :away }
  if @is_visible() and @reaches(@edges(), nose_radius) { return :on_nose }
  if @reaches(@widest_edges(), whisker_radius) { :beside } else { :away }
}

// A patch's edge jumps as a color comes or goes at that end. These edges take in such a color, so
// that the jump doesn't count as leaving the nose and coming back.
fn Patch.widest_edges(self) -> (F64, F64) {
  var edges = @edges()
  last = @bands.size - 1
  (reddest, bluest) = (@bands[0], @bands[last])
  if reddest.color != :red and last > 0 { widen(edit edges, edge_after(@bands[1], reddest)) }
  if bluest.color == :violet { return edges }

  if last > 0 { widen(edit edges, edge_after(@bands[last - 1], bluest)) }
  if bluest.to_face.abs() < widest_flare {
    widen(edit edges, bluest.bearing + bluest.to_face + flare_overshoot.copysign(bluest.to_face))
  }

  edges
}

// The far edge of the band that would follow these two.
fn edge_after(first: Band, second: Band) -> F64 {
  step = second.bearing - first.bearing
  second.bearing + step + second.half_width.copysign(step)
}

fn widen(edit edges: (F64, F64), bearing: F64) {
  edges = (min(edges.0, bearing), max(edges.1, bearing))
}

// Whether the patch may visit the nose between its own pose and another, though it's on the nose in
// neither. That pose is `ticks` away, and casts `others`. A patch can do that by flaring, by fading
// just after it arrives, by brightening just before it leaves, or by swooping over one corner of
// the nose. Ask this from both poses, since only the brighter one may say so.
pub fn Patch.may_slip_by(self, others: [Patch], ticks: Int) -> Bool {
  if @light() + fastest_brightening * ticks < least_light { return false }

  reach = flare_within(ticks)
  at = others.find_where(it => it.route == @route)
    else return @reaches(flared(@edges(), reach), nose_radius) and @contact() != :on_nose

  other = others[at]
  flare = if @has_colors_of(other) { 0.0 } else { reach }
  @reaches(flared(spanning(@edges(), other.edges()), flare), nose_radius)
    and @contact() != :on_nose
    and other.contact() != :on_nose
}

// The furthest that a patch's edge can flare while the glass turns by this much. A ray that's about
// to be trapped swings out by the root of twice the turn, and its band's edge half as far again.
// The rest is a margin.
fn flare_within(ticks: Int) -> F64 { 1.75 * (2.0 * angle_of(ticks)).sqrt() }

fn Patch.has_colors_of(self, other: Patch) -> Bool {
  other.bands.size == @bands.size and every i, band in @bands { band.color == other.bands[i].color }
}

fn flared(edges: (F64, F64), by: F64) -> (F64, F64) { (edges.0 - by, edges.1 + by) }

// The bearings that a patch covers as it goes the short way round from one pair of edges to
// another.
fn spanning(from: (F64, F64), to: (F64, F64)) -> (F64, F64) {
  middle = middle_of(from) + short_way(middle_of(to) - middle_of(from))
  half_width = (to.1 - to.0) / 2.0
  (min(from.0, middle - half_width), max(from.1, middle + half_width))
}

// Whether any of the patch's light would land within `radius` of the nose's middle, both sideways
// and along its way, if the patch had these edges.
pub fn Patch.reaches(self, edges: (F64, F64), radius: F64) -> Bool {
  to_nose = room.nose.plan - @source.plan
  (distance, ahead) = (to_nose.length(), bearing_of(to_nose))
  (aside, half_width) = (short_way(middle_of(edges) - ahead), (edges.1 - edges.0) / 2.0)
  low = max(aside - half_width, -radius / distance)
  high = min(aside + half_width, radius / distance)
  if low > high { return false }

  // A swooping patch can fall short at one side of the nose, and pass over it at the other.
  (first, last) = (@track.fall(ahead + low), @track.fall(ahead + high))
  height = @source.height - room.nose.height
  max(first, last) * (distance + radius) >= height - half_height
    and min(first, last) * (distance - radius) <= height + half_height
}

fn Patch.add(edit self, beam: Beam) {
  var bearing = bearing_of(beam.direction)
  if @bands.last() is some(last) { bearing = last.bearing + short_way(bearing - last.bearing) }

  // The sun isn't a point, so even the thinnest beam spreads a little.
  half_width = 0.014 + beam.width() * 0.0002
  to_face = beam.turn_to_start()
  @bands.push(Band { color: beam.color, bearing, half_width, light: beam.light, to_face })
}

// Each traced color stands for the hues on either side of it, so it spreads to meet its neighbors.
fn Patch.close_gaps(edit self) {
  for i in 1..@bands.size {
    half_gap = (@bands[i].bearing - @bands[i - 1].bearing).abs() / 2.0
    @bands[i].half_width = max(@bands[i].half_width, half_gap)
    @bands[i - 1].half_width = max(@bands[i - 1].half_width, half_gap)
  }
}

// A level slice gives each patch's bearing, but not its height. So each route is given a track, as
// if the faces were beveled. A fall of 1 here reaches the floor as far off as the nose is. The
// other tracks swoop down one wall, over the dog's back and up the other wall.
const tracks = [
  Track { ahead: 1.0, aside: 1.0 },
  Track { ahead: 1.8, aside: -0.1 },
  Track { ahead: 2.0, aside: 0.2 },
  Track { ahead: 1.0, aside: 1.0 },
  Track { ahead: 2.1, aside: -0.5 },
  Track { ahead: 1.0, aside: 1.0 },
  Track { ahead: 1.6, aside: 0.45 },
]

// Glints keep to the walls.
const glint_tracks = [Track { ahead: -0.45, aside: -0.45 }, Track { ahead: -0.1, aside: 0.2 }]

fn track_of(route: Route, source: Location) -> Track {
  choice = route.last_face() + 3 * route.bounces()
  track = if route.is_glint() {
    glint_tracks[choice % glint_tracks.size]
  } else {
    tracks[choice % tracks.size]
  }

  to_nose = (source.height - room.nose.height) / (room.nose.plan - source.plan).length()
  Track { ahead: track.ahead * to_nose, aside: track.aside * to_nose }
}

pub fn Track.fall(self, bearing: F64) -> F64 {
  @aside + (@ahead - @aside) * max(bearing.cos(), 0.0).powi(2)
}
