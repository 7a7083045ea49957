// Rules about several calls in a row. The page never runs these functions, which are here for their
// claims. They aren't lemmas, since a lemma can't assume that the calls return.
import ./collection { Collection }
import ./dog { Dog, PatchId }
import ./pendant { Hook }
import ./scene { Scene }

// A patch arrives, stays for any number of moments on the nose or at its edge, and goes.
pub fn one_visit_is_one_stir(edit dog: Dog, patch: PatchId, is_at_edge: [Bool]) {
  require not dog.lingering.has(patch)
  claim dog.stirs == old dog.stirs + 1 and not dog.lingering.has(patch)

  var just_it = Set<PatchId>()
  just_it.add(patch)
  dog.feel(just_it, Set())
  for at_edge in is_at_edge {
    invariant dog.stirs == old dog.stirs + 1 and dog.lingering.has(patch)

    if at_edge { dog.feel(Set(), just_it) } else { dog.feel(just_it, Set()) }
  }

  dog.feel(Set(), Set())
}

// Copy to all changes the collection, and then the scene takes that on.
pub fn copying_only_recuts_the_others(edit scene: Scene, take kept: Collection, source: Hook) {
  proved require every hook: Hook { scene.matches(kept, hook) }

  // It changes something just when it's offered, and leaves nothing more to copy.
  claim (old scene).can_copy(source)
    == any hook: Hook { scene.at(hook).glass != old scene.at(hook).glass }
  claim not scene.can_copy(source)

  // It moves, turns and stops no glass, and changes nothing of the source or of one in the drawer.
  claim every hook: Hook {
    scene.at(hook).position == old scene.at(hook).position
      and scene.arrangement.is_hanging(hook) == old scene.arrangement.is_hanging(hook)
      and identical(scene.at(hook).thread, old scene.at(hook).thread)
  }

  claim every hook: Hook {
    if hook == source or not scene.arrangement.is_hanging(hook) {
      identical(scene.at(hook), old scene.at(hook))
    }
  }

  kept.copy_to_all(source)
  scene.take_on(kept)
}
