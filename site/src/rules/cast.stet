// The light that one glass casts, in one pose.
import ./contact { Contact, contact_of }
import ./cut { Cut }
import ./patch { Patch, light_in, patches_of }
import ./plane { Point, direction_at }
import ./pose { Pose, angle_of }
import ./room { Location }
import ./route { Route }
import ./spectrum { Material }
import ./tracer { Trace, trace_sunlight }

pub type Cast {
  pub readonly pose: Pose,
  pub readonly traced: Trace,
  pub readonly patches: List<Patch>,
  pub readonly contacts: List<(Route, Contact)>,
}
  claim @contacts == contacts_of(@patches)
  // The patches have just the light that came out of the glass, which is no more than fell on it.
  claim light_in(@patches) == @traced.light_out() and @traced.light_out() <= @traced.caught

// The glass hangs at `source`.
pub fn Cast.new(shape: Cut, material: Material, source: Location, at: Pose) -> Cast {
  claim result.pose == at

  Cast.through(shape.outline(angle_of(at.glass)), material, source, at)
}

// The same for any convex outline, which has already been turned to the pose's angle.
pub fn Cast.through(outline: [Point], material: Material, source: Location, at: Pose) -> Cast {
  claim result.pose == at

  traced = trace_sunlight(outline, material, direction_at(angle_of(at.sun)))
  patches = patches_of(traced, source)
  Cast { pose: at, traced, contacts: contacts_of(patches), patches }
}

// What a glass casts while it isn't in the window.
pub fn Cast.dark() -> Cast {
  Cast { pose: Pose {}, traced: Trace {}, patches: [], contacts: [] }
}

fn contacts_of(patches: [Patch]) -> List<(Route, Contact)> {
  claim result.size == patches.size
  claim every i, found in patches { result[i] == (found.route, contact_of(found)) }

  patches.map(it => (it.route, contact_of(it)))
}

pub fn Cast.has_light_on_nose(self) -> Bool { @patches.any(it => contact_of(it) == :on_nose) }

pub fn Cast.has_rainbow_on_nose(self) -> Bool {
  @patches.any(it => contact_of(it) == :on_nose and it.is_rainbow())
}

// The patches that are drawn.
pub fn Cast.visible_patches(self) -> List<Patch> {
  claim light_in(result) <= @traced.caught
  claim every found in @patches {
    if contact_of(found) == :on_nose {
      any shown in result { identical(shown, found) }
    }
  }

  @patches.filter(it => it.is_visible())
}
