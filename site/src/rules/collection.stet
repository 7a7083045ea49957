// The glass on each hook, and the last cut that was made there by hand.
import json { Json }
import ./cut { Cut }
import ./pendant { Glass, Hook }
import ./spectrum { Material }

// `put_away` has what each hook falls back on while a ready-made cut is hanging there.
pub type Collection { pub readonly glasses: List<Glass>, put_away: List<Cut?> = [none, none, none] }
  where glasses.size == 3 and put_away.size == 3

pub Collection is Json

pub fn Collection.new() -> Collection {
  Collection { glasses: Hook.all.map(hook => hook.first_glass()) }
}

pub fn Collection.at(self, hook: Hook) -> read Glass { @glasses[Int(hook)] }

// The last hand-made cut that was finished on a hook, whether or not it's still hanging.
pub fn Collection.mine(self, hook: Hook) -> Cut? {
  if @at(hook).cut.is_hand_made() { @at(hook).cut } else { @put_away[Int(hook)] }
}

pub fn Collection.recut(edit self, hook: Hook, outline: Cut) {
  if outline == @at(hook).cut { return }
  @put_away[Int(hook)] = @mine(hook)
  @glasses[Int(hook)].cut = outline
}

pub fn Collection.hang_mine(edit self, hook: Hook) {
  if @mine(hook) is some(outline) { @recut(hook, outline) }
}

pub fn Collection.make_of(edit self, hook: Hook, material: Material) {
  @glasses[Int(hook)].material = material
}

// Undoes or redoes a step, unless another tab has changed something since, which that would erase.
pub fn Collection.retrace(edit self, from: Collection, to: Collection) {
  if self == from { self = to }
}
