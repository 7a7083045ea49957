// The slow model of what stirs the dog. It shares the optics with the page, but nothing of its
// scene, its dog, or its choice of when to look.
import /site/src/rules/contact { contact_of }
import /site/src/rules/patch { Patch }
import ./trials { Outcome }

// `last_on_nose` is the step at which the patch's previous visit last touched the nose.
pub data Arrival { route: Int, step: Int, last_on_nose: Int? }

// Looks at one glass's patches at every step from 0 to `steps`. Those that are on the nose to begin
// with arrive at step 0.
pub fn arrivals_over(steps: Int, patches_at: fn(Int) -> List<Patch>) -> List<Arrival> {
  var arrivals = List<Arrival>(), visiting = List<Int>(), last_on_nose = Map<Int, Int>()
  for step in 0..=steps {
    patches = patches_at(step)
    visiting.retain(
      route => patches.any(it => it.route.digits == route and contact_of(it) != :away)
    )
    for found in patches {
      route = found.route.digits
      if contact_of(found) != :on_nose { continue }
      if not visiting.has(route) {
        arrivals.push(Arrival { route, step, last_on_nose: last_on_nose.get(route) })
        visiting.push(route)
      }

      last_on_nose[route] = step
    }
  }

  arrivals
}

// A drag has to stir her once for each patch that it brings to her nose, at either speed.
pub fn judge_drag(title: Str, model: [Arrival], slowly: Int, at_once: Int) -> Outcome<Int> {
  arrivals = model.count(it => it.step > 0)
  if slowly == arrivals and at_once == arrivals { return Outcome { found: arrivals } }

  Outcome {
    found: arrivals,
    faults: ["{title}: {slowly} stirs slowly and {at_once} at once, for {arrivals} arrivals"],
  }
}
