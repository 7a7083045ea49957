// When the dog stirs.
import ./route { Route }

// A patch is the same patch for as long as its light takes the same route through the same glass.
pub data PatchId { glass: Int, route: Route }

// `lingering` has the patches that have arrived on the nose, and haven't yet left it.
pub type Dog { pub readonly stirs: Int, pub readonly lingering: Set<PatchId> }

pub fn Dog.new() -> Dog { Dog { stirs: 0, lingering: Set() } }

// Tells the dog which patches are on its nose now, and which are just beside it. A patch hasn't
// left until it's neither, so one that trembles at the nose's edge arrives only once.
pub fn Dog.feel(edit self, on_nose: Set<PatchId>, beside: Set<PatchId>) {
  claim @stirs == old @stirs + on_nose.count(patch => not (old @lingering).has(patch))
  claim @stirs == old @stirs + @lingering.count(patch => not (old @lingering).has(patch))
  claim every patch: PatchId {
    @lingering.has(patch)
      == (on_nose.has(patch) or (old @lingering).has(patch) and beside.has(patch))
  }

  var staying = on_nose
  for patch in beside {
    if @lingering.has(patch) { staying.add(patch) }
  }

  @stirs += on_nose.count(patch => not @lingering.has(patch))
  @lingering = staying
}

// The same rule for a whole visit, which is here only to be proved. A patch arrives, stays for any
// number of moments on the nose or at its edge, and goes. That's one stir.
pub fn Dog.feel_one_visit(edit self, patch: PatchId, is_at_edge: [Bool]) {
  require not @lingering.has(patch)
  claim @stirs == old @stirs + 1 and not @lingering.has(patch)

  var just_it = Set<PatchId>()
  just_it.add(patch)
  @feel(just_it, Set())
  for at_edge in is_at_edge {
    invariant @stirs == old @stirs + 1 and @lingering.has(patch)

    if at_edge { @feel(Set(), just_it) } else { @feel(just_it, Set()) }
  }

  @feel(Set(), Set())
}
