// Gathers the light that leaves a glass into patches.
import ./beam { Beam }
import ./plane { bearing_of, short_way }
import ./room { Location }
import ./route { Route }
import ./spectrum { Color }
import ./tracer { Trace }
import ./track { Track, track_of }

// A patch with less light than this isn't drawn, and can't arrive on the nose.
pub const least_light = 120_000

// A patch is this many meters from its middle to its top, as it leaves the glass.
pub const half_height = 0.15

// The part of a patch that's one color. `half_width` is an angle, and `to_face` is the turn that
// would bring its rays along the face that they leave by.
pub data Band { color: Color, bearing: F64, half_width: F64, light: Size, to_face: F64 }

// A patch's bearings never wrap round between one band and the next.
pub data Patch { route: Route, source: Location, track: Track, bands: List<Band> }

// The patches that are cast by a glass that hangs at `source`, however faint they are.
pub fn patches_of(traced: Trace, source: Location) -> List<Patch> {
  claim light_in(result) == traced.light_out()

  var by_route = Map<Int, Patch>()
  for beam in traced.outgoing {
    route = beam.route
    edit found = by_route.get_or_insert(route.digits, Patch {
      route,
      source,
      track: track_of(route, source),
      bands: [],
    })

    found.add(beam)
  }

  var patches = by_route.values()
  for edit found in patches { found.close_gaps() }
  patches
}

pub spec fn light_in(patches: [Patch]) -> Int {
  patches.sum(it => it.bands.sum(band => band.light))
}

pub fn Patch.light(self) -> Int { @bands.sum(band => band.light) }

pub fn Patch.is_visible(self) -> Bool { @light() >= least_light }

// The lowest and highest bearings that the patch covers.
pub fn Patch.edges(self) -> (F64, F64) {
  var low = F64.infinity(), high = -F64.infinity()
  for band in @bands {
    low = min(low, band.bearing - band.half_width)
    high = max(high, band.bearing + band.half_width)
  }

  (low, high)
}

// How many of the patch's colors lie on top of each other, on average.
pub fn Patch.crowding(self) -> F64 {
  (low, high) = @edges()
  @bands.sum(band => 2.0 * band.half_width) / (high - low)
}

// How much of the patch is drawn as golden sunlight. This is 1 for a glint, whose seven colors lie
// together, and falls to 0 as they spread apart.
pub fn Patch.whiteness(self) -> F64 { ((@crowding() - 4.0) / 2.0).clamp(0.0, 1.0) }

// A rainbow is drawn in its colors alone, with no gold.
pub fn Patch.is_rainbow(self) -> Bool { @whiteness() == 0.0 }

pub fn middle_of(edges: (F64, F64)) -> F64 { (edges.0 + edges.1) / 2.0 }

fn Patch.add(edit self, beam: Beam) {
  var bearing = bearing_of(beam.direction)
  if @bands.last() is some(last) { bearing = last.bearing + short_way(bearing - last.bearing) }

  // The sun isn't a point, so even the thinnest beam spreads a little.
  half_width = 0.014 + beam.width() * 0.0002
  to_face = beam.turn_to_start()
  @bands.push(Band { color: beam.color, bearing, half_width, light: beam.light, to_face })
}

// Each traced color stands for the hues on either side of it, so it spreads to meet its neighbors.
fn Patch.close_gaps(edit self) {
  for i in 1..@bands.size {
    half_gap = (@bands[i].bearing - @bands[i - 1].bearing).abs() / 2.0
    @bands[i].half_width = max(@bands[i].half_width, half_gap)
    @bands[i - 1].half_width = max(@bands[i - 1].half_width, half_gap)
  }
}
