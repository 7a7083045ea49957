// The six glasses, the last cut that was made by hand on each, and where they hang.
import json { Json }
import ./arrangement { Arrangement }
import ./cut { Cut, Shape }
import ./pendant { Glass, Hook }
import ./spectrum { Material }

pub type Collection {
  pub readonly glasses: List<Glass>,
  kept_cuts: List<Cut?>,
  pub arrangement: Arrangement,
} where glasses.size == 6 and kept_cuts.size == 6

pub Collection is Json {
  is_saved = true
  version = 3
  fn upgrade(take old: CollectionV2) -> Collection {
    Collection {
      glasses: old.glasses,
      kept_cuts: Hook.all.map(hook => old.mine(hook)),
      arrangement: old.arrangement,
    }
  }
}

// This is what the page saved while a hand-made cut could only be on the glass that it was made on.
// `put_away` has what each hook falls back on while it has a ready-made cut.
data CollectionV2 { glasses: List<Glass>, put_away: List<Cut?>, arrangement: Arrangement }
  where glasses.size == 6 and put_away.size == 6

fn CollectionV2.mine(self, hook: Hook) -> Cut? {
  outline = @glasses[Int(hook)].cut
  if outline.is_hand_made() { outline } else { @put_away[Int(hook)] }
}

pub CollectionV2 is Json {
  version = 2
  fn upgrade(take old: CollectionV1) -> CollectionV2 {
    first = Collection()
    CollectionV2 {
      glasses: old.glasses + first.glasses[3..],
      put_away: old.put_away + first.kept_cuts[3..],
      arrangement: first.arrangement,
    }
  }
}

// This is what the page saved while it had only glasses 1 to 3.
data CollectionV1 { glasses: List<Glass>, put_away: List<Cut?> = [none, none, none] }
  where glasses.size == 3 and put_away.size == 3

pub CollectionV1 is Json

pub fn Collection.new() -> Collection {
  Collection {
    glasses: Hook.all.map(hook => hook.first_glass()),
    kept_cuts: [none, none, none, none, none, none],
    arrangement: Arrangement(),
  }
}

pub fn Collection.at(self, hook: Hook) -> read Glass { @glasses[Int(hook)] }

// The last hand-made cut that was finished on a hook, whether or not it's still there.
pub fn Collection.mine(self, hook: Hook) -> Cut? { @kept_cuts[Int(hook)] }

// This keeps a cut even if the glass is in the drawer. A tab that hasn't heard of that may just
// have finished one by hand, which mustn't be lost.
pub fn Collection.recut(edit self, hook: Hook, outline: Cut) {
  claim @at(hook) == Glass { cut: outline, material: old @at(hook).material }
  claim if any shape: Shape { outline == shape.cut() } {
    @mine(hook) == old @mine(hook)
  } else {
    @mine(hook) == outline
  }

  claim spares_other_hooks(old self, self, hook)

  if outline.is_hand_made() { @kept_cuts[Int(hook)] = outline }
  @glasses[Int(hook)].cut = outline
}

pub fn Collection.cut_as(edit self, hook: Hook, shape: Shape) {
  claim if @arrangement.is_hanging(hook) {
    @at(hook) == Glass { cut: shape.cut(), material: old @at(hook).material }
  } else {
    self == old self
  }

  claim @mine(hook) == old @mine(hook) and spares_other_hooks(old self, self, hook)

  if @arrangement.is_hanging(hook) { @recut(hook, shape.cut()) }
}

pub fn Collection.cut_as_mine(edit self, hook: Hook) {
  claim if @arrangement.is_hanging(hook) {
    @at(hook).cut == ((old self).mine(hook) else old @at(hook).cut)
  } else {
    self == old self
  }

  claim @at(hook).material == old @at(hook).material
  claim @mine(hook) == old @mine(hook) and spares_other_hooks(old self, self, hook)

  if @arrangement.is_hanging(hook) and @mine(hook) is some(outline) { @recut(hook, outline) }
}

pub fn Collection.make_of(edit self, hook: Hook, material: Material) {
  claim if @arrangement.is_hanging(hook) {
    @at(hook) == Glass { cut: old @at(hook).cut, material }
  } else {
    self == old self
  }

  claim @mine(hook) == old @mine(hook) and spares_other_hooks(old self, self, hook)

  if @arrangement.is_hanging(hook) { @glasses[Int(hook)].material = material }
}

// Gives every other hanging glass this one's cut and material. The cut wasn't made by hand on them,
// so it doesn't replace one that was.
pub fn Collection.copy_to_all(edit self, source: Hook) {
  claim every hook: Hook {
    if @arrangement.is_hanging(source) and @arrangement.is_hanging(hook) {
      @at(hook) == old @at(source)
    } else {
      @at(hook) == old @at(hook)
    }
  }

  // It moves nothing, spares the glass that's copied, and loses no cut that was made by hand.
  claim @arrangement == old @arrangement and @at(source) == old @at(source)
  claim every hook: Hook { @mine(hook) == (old self).mine(hook) }

  if not @arrangement.is_hanging(source) { return }
  @glasses = Hook.all.map(hook => @at(if @arrangement.is_hanging(hook) { source } else { hook }))
}

// Undoes or redoes a step, unless another tab has changed something since, which that would erase.
pub fn Collection.retrace(edit self, from: Collection, to: Collection) {
  claim if old self == from { self == to }

  // It never loses a cut that this tab hasn't heard of.
  claim every hook: Hook {
    (old self).mine(hook) == from.mine(hook) or @mine(hook) == (old self).mine(hook)
  }

  if self == from { self = to }
}

spec fn spares_other_hooks(before: Collection, after: Collection, hook: Hook) -> Bool {
  after.arrangement == before.arrangement and every other: Hook {
    other == hook or after.at(other) == before.at(other) and after.mine(other) == before.mine(other)
  }
}
