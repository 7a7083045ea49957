// The three pieces of glass are kept in the browser, so that a good cut outlasts the visit.
import json { Json }
import storage
import ./rules/pendant { Glass, Hook }

data Collection { glasses: List<Glass> } where glasses.size == 3
Collection is Json

// How often another tab has saved.
pub var outside_changes = 0

live slot = storage.slot(
  "glass",
  Collection { glasses: Hook.all.map(hook => hook.first_glass()) },
  on.outside_change: @outside_changes += 1,
)

pub live glasses = @slot.value.glasses

pub fn keep(hook: Hook, glass: Glass) { @slot.change(it => it.glasses[Int(hook)] = copy glass) }
