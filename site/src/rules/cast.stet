// The light that one glass casts, in one pose.
import ./patch { Patch }
import ./pose { Pose }
import ./tracer { Trace }

pub data Cast { pose: Pose = Pose {}, traced: Trace = Trace {}, patches: List<Patch> = [] }

// The patches that are drawn.
pub fn Cast.visible_patches(self) -> List<Patch> { @patches.filter(it => it.is_visible()) }
