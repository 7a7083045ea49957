// The sun, the three pendants and the dog, as time passes.
import ./cast { Cast }
import ./dog { Dog, PatchId }
import ./pendant { Glass, Hook, Pendant }
import ./pose { Pose }
import ./sweep { casts_toward }
import ./thread { Thread }

// `sun` is the bearing that the sunlight travels along.
pub type Scene {
  pub readonly pendants: List<Pendant>,
  pub readonly dog: Dog,
  pub readonly sun: F64,
  next_sun: F64,
}

pub fn Scene.new(take pendants: List<Pendant>, sun: F64) -> Scene {
  require pendants.map(it => it.hook) == Hook.all

  for edit hanging in pendants {
    hanging.cast = hanging.cast_at(Pose.near(hanging.thread.angle, sun))
  }

  var scene = Scene { pendants, dog: Dog(), sun, next_sun: sun }
  scene.tell_dog()
  scene
}

pub fn Scene.at(self, hook: Hook) -> read Pendant { @pendants[Int(hook)] }

// The light catches up with any change to a thread at the next `advance`.
pub fn Scene.change_thread(edit self, hook: Hook, change: fn(edit Thread)) {
  change(edit @pendants[Int(hook)].thread)
}

// The sun sweeps to this bearing at the next `advance`.
pub fn Scene.move_sun(edit self, bearing: F64) { @next_sun = bearing }

pub fn Scene.hang(edit self, hook: Hook, take glass: Glass) {
  edit hanging = @pendants[Int(hook)]
  hanging.glass = glass
  @show(hook, hanging.cast_at(hanging.cast.pose))
}

pub fn Scene.advance(edit self, seconds: F64) {
  @sun = @next_sun
  for hook in Hook.all {
    @pendants[Int(hook)].thread.advance(seconds)
    @sweep(hook)
  }
}

// Takes one pendant's light through all that has happened to it since the last frame.
fn Scene.sweep(edit self, hook: Hook) {
  casts = casts_toward(@at(hook), Pose.near(@at(hook).thread.angle, @sun))
  for next in take casts { @show(hook, next) }
}

fn Scene.show(edit self, hook: Hook, take next: Cast) {
  @pendants[Int(hook)].cast = next
  @tell_dog()
}

fn Scene.tell_dog(edit self) {
  var on_nose = Set<PatchId>(), beside = Set<PatchId>()
  for glass, hanging in @pendants {
    for patch in hanging.cast.patches {
      match patch.contact() {
        :on_nose => on_nose.add(PatchId { glass, route: patch.route })
        :beside => beside.add(PatchId { glass, route: patch.route })
        :away => continue
      }
    }
  }

  @dog.feel(on_nose, beside)
}
