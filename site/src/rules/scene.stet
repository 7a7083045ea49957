// The sun, the three pendants and the dog, as time passes.
import ./dog { Dog, PatchId }
import ./pendant { Glass, Hook, Pendant }
import ./thread { Thread }

// A whirling glass can carry a patch right across the nose between two frames. So the light is
// traced each time that the glass or the sun has turned this far. A patch goes about twice as fast
// as its glass, and is on the nose for at least three times this angle.
const sweep_step = 0.02

// `sun` is the bearing that the sunlight travels along.
pub type Scene {
  pub readonly pendants: List<Pendant>,
  pub readonly dog: Dog,
  pub readonly sun: F64,
  next_sun: F64,
}

pub fn Scene.new(take pendants: List<Pendant>, sun: F64) -> Scene {
  require pendants.map(it => it.hook) == Hook.all

  for edit hanging in pendants { hanging.shine(copy hanging.thread.angle, sun) }
  var scene = Scene { pendants, dog: Dog(), sun, next_sun: sun }
  scene.tell_dog()
  scene
}

pub fn Scene.at(self, hook: Hook) -> read Pendant { @pendants[Int(hook)] }

// The light catches up with any change to a thread at the next `advance`.
pub fn Scene.change_thread(edit self, hook: Hook, change: fn(edit Thread)) {
  change(edit @pendants[Int(hook)].thread)
}

// The sun sweeps to this bearing at the next `advance`.
pub fn Scene.move_sun(edit self, bearing: F64) { @next_sun = bearing }

pub fn Scene.hang(edit self, hook: Hook, take glass: Glass) {
  edit hanging = @pendants[Int(hook)]
  hanging.glass = glass
  hanging.shine(copy hanging.thread.angle, @sun)
  @tell_dog()
}

pub fn Scene.advance(edit self, seconds: F64) {
  for hook in Hook.all {
    from = @at(hook).thread.angle
    @pendants[Int(hook)].thread.advance(seconds)
    @sweep(hook, from, @at(hook).thread.angle)
  }

  @sun = @next_sun
}

// Takes one pendant's light through all that has happened to it since the last frame.
fn Scene.sweep(edit self, hook: Hook, from: F64, to: F64) {
  (turn, sun_turn) = (to - from, @next_sun - @sun)
  steps = ((turn.abs() + sun_turn.abs()) / sweep_step).ceil().to_int_clamped()
  for steps_left in reverse 0..steps {
    left = F64(steps_left) / F64(steps)
    @pendants[Int(hook)].shine(to - turn * left, @next_sun - sun_turn * left)
    @tell_dog()
  }
}

fn Scene.tell_dog(edit self) {
  var on_nose = Set<PatchId>(), beside = Set<PatchId>()
  for glass, hanging in @pendants {
    for patch in hanging.patches {
      match patch.contact() {
        :on_nose => on_nose.add(PatchId { glass, route: patch.route })
        :beside => beside.add(PatchId { glass, route: patch.route })
        :away => continue
      }
    }
  }

  @dog.feel(on_nose, beside)
}
