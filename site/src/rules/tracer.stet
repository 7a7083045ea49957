// Follows sunlight of every color through a slice of glass.
import ./beam { Beam, Face, Segment, Strike, faces_of }
import ./cut { reach }
import ./plane { Point }
import ./route { Route }
import ./spectrum { Color, Material }
import ./surface

// How much light of each color there is in a sunbeam that's one unit wide.
pub const sunlight = 10_000.0

// Light is given up once it's this faint, or has met this many faces and is still inside.
const faintest = 1000
const most_faces = 7

// The part of the sunlight that's let through. `offset` is how far its middle is from the thread.
pub data Slit { offset: F64, width: F64 }

const wide_open = Slit { offset: 0.0, width: 4.0 * F64(reach) }

// One straight run of a beam inside the glass.
pub data Leg { color: Color, direction: Point, strike: Strike }

// `caught` is all the light that fell on the glass. `legs` are kept only if they're asked for,
// since they take most of the memory, and a whirling glass is traced many times in a frame.
pub data Trace { caught: Int = 0, outgoing: List<Beam> = [], legs: List<Leg>? = none }

pub spec fn Trace.light_out(self) -> Int { @outgoing.sum(it => it.light) }

// `outline` has to be convex and clockwise, as a Cut's is. `sun` is the way that the light goes.
pub fn trace_sunlight(
  outline: [Point],
  material: Material,
  sun: Point,
  slit: Slit = wide_open,
  keeps_legs: Bool = false,
) -> Trace {
  claim result.light_out() <= result.caught

  faces = faces_of(outline)
  var traced = Trace { legs: if keeps_legs { List<Leg>() } else { none } }
  for color in Color.all {
    invariant traced.light_out() <= traced.caught

    incoming = sunbeam(color, sun, slit)
    for strike in incoming.strikes(faces, :outside) {
      traced.caught += strike.light
      traced.enter(incoming, strike, faces, material)
    }
  }

  traced
}

pub fn sunbeam(color: Color, direction: Point, slit: Slit) -> Beam {
  middle = direction.perpendicular() * slit.offset - direction * 2.0 * F64(reach)
  across = direction.perpendicular() * slit.width / 2.0
  start = Segment { a: middle - across, b: middle + across }
  Beam { color, route: Route {}, start, direction, light: (slit.width * sunlight).to_int_clamped() }
}

fn Trace.enter(edit self, incoming: Beam, strike: Strike, faces: [Face], material: Material) {
  claim @light_out() <= old @light_out() + strike.light
  claim @caught == old @caught

  face = faces[strike.face]
  sine = face.sine_of(incoming.direction)
  split = surface.enter(strike.light, sine, incoming.color, material)
  @outgoing.push(onward(incoming, strike, face.ray(:outside, sine), split.reflected))
  if split.bent is some(bent) {
    @follow(onward(incoming, strike, face.ray(:inside, bent), split.passed), faces, material)
  }
}

// Follows a beam that's inside the glass, and all that splits off it.
fn Trace.follow(edit self, inner: Beam, faces: [Face], material: Material) {
  claim @light_out() <= old @light_out() + inner.light
  claim @caught == old @caught

  if inner.light < faintest or inner.route.length >= most_faces { return }
  strikes = inner.strikes(faces, :inside)
  for at, strike in strikes {
    invariant @light_out() <= old @light_out() + strikes[..at].sum(it => it.light)

    if edit @legs is some(legs) {
      legs.push(Leg { color: inner.color, direction: inner.direction, strike })
    }

    face = faces[strike.face]
    sine = face.sine_of(inner.direction)
    split = surface.leave(strike.light, sine, inner.color, material)
    if split.bent is some(bent) {
      @outgoing.push(onward(inner, strike, face.ray(:outside, bent), split.passed))
    }

    @follow(onward(inner, strike, face.ray(:inside, sine), split.reflected), faces, material)
  }
}

// A beam that sets out from where another one struck a face.
fn onward(from: Beam, strike: Strike, direction: Point, light: Size) -> Beam {
  Beam {
    color: from.color,
    route: from.route.then(strike.face),
    start: strike.end,
    direction,
    light,
  }
}
