// The scene that's on the page, and the things that a person can do to it.
import ./rules/pendant { Hook, Pendant }
import ./rules/scene { Scene }
import ./rules/thread { Thread }

const first_sun = 0.35

pub var world = opening_scene()

fn opening_scene() -> Scene {
  Scene(
    Hook.all.map(hook => Pendant { hook, glass: hook.first_glass(), thread: Thread(0.0) }),
    first_sun,
  )
}
