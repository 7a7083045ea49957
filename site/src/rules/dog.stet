// When the dog stirs.
import ./pendant { Hook }
import ./route { Route }

// A patch is the same patch for as long as its light takes the same route through the same glass.
pub data PatchId { glass: Hook, route: Route }

// `lingering` has the patches that have arrived on the nose, and haven't yet left it.
pub type Dog { pub readonly stirs: Int, by_glass: List<Int>, pub readonly lingering: Set<PatchId> }
  claim @by_glass.size == 6 and @by_glass.sum() == @stirs

pub fn Dog.new() -> Dog {
  Dog { stirs: 0, by_glass: [0, 0, 0, 0, 0, 0], lingering: Set() }
}

pub fn Dog.stirs_by(self, glass: Hook) -> Int { @by_glass[Int(glass)] }

pub proof fn stirs_add_up(sleeper: Dog) {
  claim Hook.all.sum(glass => sleeper.stirs_by(glass)) == sleeper.stirs
}

// Tells the dog which patches are on its nose now, and which are just beside it. A patch hasn't
// left until it's neither, so one that trembles at the nose's edge arrives only once.
pub fn Dog.feel(edit self, on_nose: Set<PatchId>, beside: Set<PatchId>) {
  claim @stirs == old @stirs + on_nose.count(patch => not (old @lingering).has(patch))
  claim @stirs == old @stirs + @lingering.count(patch => not (old @lingering).has(patch))
  claim every glass: Hook {
    @stirs_by(glass)
      == old @stirs_by(glass)
        + on_nose.count(patch => patch.glass == glass and not (old @lingering).has(patch))
  }

  claim every patch: PatchId {
    @lingering.has(patch)
      == (on_nose.has(patch) or (old @lingering).has(patch) and beside.has(patch))
  }

  var staying = on_nose
  for patch in beside {
    if @lingering.has(patch) { staying.add(patch) }
  }

  @stirs += on_nose.count(patch => not @lingering.has(patch))
  tally(edit @by_glass, on_nose.keys().filter(patch => not @lingering.has(patch)))
  @lingering = staying
}

fn tally(edit by_glass: List<Int>, arrivals: [PatchId]) {
  proved require by_glass.size == 6
  claim by_glass.size == 6 and by_glass.sum() == (old by_glass).sum() + arrivals.size
  claim every glass: Hook {
    by_glass[Int(glass)] == (old by_glass)[Int(glass)] + arrivals.count(it => it.glass == glass)
  }

  for patch in arrivals { by_glass[Int(patch.glass)] += 1 }
}

// She has stirred for each patch that's with her now and wasn't before. Others may have come and
// gone.
pub spec fn has_missed_none(before: Dog, after: Dog) -> Bool {
  after.stirs >= before.stirs + after.lingering.count(patch => not before.lingering.has(patch))
}

pub proof fn arrivals_add_up(first: Dog, second: Dog, third: Dog) {
  require has_missed_none(first, second), has_missed_none(second, third)
  claim has_missed_none(first, third)

  pigeonhole(newcomers(first, third), it => it, newcomers(first, second) + newcomers(second, third))
}

spec fn newcomers(before: Dog, after: Dog) -> [PatchId] {
  after.lingering.keys().filter(patch => not before.lingering.has(patch))
}
