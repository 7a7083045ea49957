// The light that one glass casts, in one pose.
import ./cut { Cut }
import ./patch { Patch, light_in, patches_of }
import ./plane { direction_at }
import ./pose { Pose, angle_of }
import ./room { Place }
import ./spectrum { Material }
import ./tracer { Trace, trace_sunlight }

pub type Cast {
  pub readonly pose: Pose,
  pub readonly traced: Trace,
  pub readonly patches: List<Patch>,
}
  // The patches have just the light that came out of the glass, which is no more than fell on it.
  claim light_in(@patches) == @traced.light_out() and @traced.light_out() <= @traced.caught

// The glass hangs at `source`.
pub fn Cast.new(shape: Cut, material: Material, source: Place, at: Pose) -> Cast {
  claim result.pose == at

  outline = shape.outline(angle_of(at.glass))
  traced = trace_sunlight(outline, material, direction_at(angle_of(at.sun)))
  patches = patches_of(traced, source)
  Cast { pose: at, traced, patches }
}

// What a glass casts before it's put in the window.
pub fn Cast.dark() -> Cast { Cast { pose: Pose {}, traced: Trace {}, patches: [] } }

// The patches that are drawn.
pub fn Cast.visible_patches(self) -> List<Patch> {
  claim light_in(result) <= @traced.caught

  @patches.filter(it => it.is_visible())
}
