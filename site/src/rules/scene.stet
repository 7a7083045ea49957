// The sun, the six pendants and the dog, and what a person or time can do to them.
import ./arrangement { Arrangement, moves_no_other }
import ./cast { Cast }
import ./collection { Collection }
import ./cut { Corner, Cut }
import ./dog { Dog, PatchId, arrivals_add_up, has_missed_none }
import ./feeling { has_felt, is_up_to_date, lies, tell }
import ./pendant { Glass, Hook, Pendant, is_cast_by }
import ./plane { Point }
import ./pose { Pose, ticks_between, ticks_in }
import ./position { Position }
import ./slide { casts_while_sliding }
import ./sweep { casts_toward, end_of }
import ./thread { Thread }
import ./tickle
import ./twitch { Twitches, has_caught_up }
import ./way { are_neighbors, is_free_way, straight_way, way_toward }

part scene_steps

// `sun` is the bearing that the sunlight travels along.
pub type Scene {
  pub readonly pendants: List<Pendant>,
  pub readonly arrangement: Arrangement,
  pub readonly dog: Dog,
  pub readonly twitches: Twitches,
  pub readonly sun: F64,
  next_sun: F64,
}
  claim @pendants.size == 6
  claim every hook: Hook { is_in_place(@pendants[Int(hook)], hook, @arrangement) }
  claim is_up_to_date(@dog, @pendants)
  claim @twitches.begun <= @dog.stirs

// A pendant is where the arrangement has it. It casts its own light from there if it's hanging, and
// in the drawer it's dark and still.
spec fn is_in_place(it: Pendant, hook: Hook, arranged: Arrangement) -> Bool {
  it.hook == hook
    and it.position == arranged.position(hook)
    and if arranged.is_hanging(hook) {
      is_cast_by(it.cast, it.glass, it.position)
    } else {
      it.cast.patches.is_empty() and it.thread.motion() == :still
    }
}

pub fn Scene.new(take pendants: List<Pendant>, take arrangement: Arrangement, sun: F64) -> Scene {
  require pendants.map(it => it.hook) == Hook.all
  claim result.dog.stirs == result.dog.lingering.size
  claim every id: PatchId {
    result.dog.lingering.has(id) == lies(result.pendants, id, :on_nose)
  }

  for at in 0..pendants.size {
    invariant pendants.size == 6 and every hook: Hook {
      pendants[Int(hook)].hook == hook
        and if Int(hook) < at { is_in_place(pendants[Int(hook)], hook, arrangement) }
    }

    put_in_place(edit pendants[at], arrangement, sun)
  }

  var sleeper = Dog()
  tell(edit sleeper, pendants)
  Scene { pendants, arrangement, dog: sleeper, twitches: Twitches(), sun, next_sun: sun }
}

pub fn Scene.at(self, hook: Hook) -> read Pendant { @pendants[Int(hook)] }

pub fn Scene.hanging(self) -> List<Pendant> {
  @pendants.filter(it => @arrangement.is_hanging(it.hook))
}

// The light catches up with any change to a thread at the next `advance`.
pub fn Scene.change_thread(edit self, hook: Hook, change: fn(edit Thread)) {
  if @arrangement.is_hanging(hook) { change(edit @pendants[Int(hook)].thread) }
}

// The sun sweeps to this bearing at the next `advance`.
pub fn Scene.move_sun(edit self, bearing: F64) {
  claim identical(@next_sun, bearing)

  @next_sun = bearing
}

// The light that Tickle rests on the nose. The sun may have been moved since the last frame.
pub fn Scene.light_for_tickle(self, hook: Hook) -> Cast? {
  claim if result is some(light) { light.pose.sun == ticks_in(@next_sun) }

  tickle.best_light(@at(hook), @next_sun)
}

// Takes on these glasses and their arrangement, all at once.
pub fn Scene.take_on(edit self, kept: Collection) {
  claim @arrangement == kept.arrangement and every hook: Hook { @at(hook).glass == kept.at(hook) }
  claim has_felt(old @dog, @dog, @pendants)

  // A glass that's the same in both is left alone, and one that stays up keeps its twist and speed.
  claim every hook: Hook {
    if (old self).matches(kept, hook) { identical(@at(hook), old @at(hook)) }
  }

  claim every hook: Hook {
    if @arrangement.is_hanging(hook) { identical(@at(hook).thread, old @at(hook).thread) }
  }

  @pendants = Hook.all.map(hook => @pendant_as_in(kept, hook))
  @arrangement = kept.arrangement
  tell(edit @dog, @pendants)
}

pub fn Scene.matches(self, kept: Collection, hook: Hook) -> Bool {
  @at(hook).glass == kept.at(hook) and @arrangement.agrees_on(kept.arrangement, hook)
}

// Whether this glass is hanging, and so is another that's unlike it.
pub fn Scene.can_copy(self, source: Hook) -> Bool {
  @arrangement.is_hanging(source)
    and Hook.all.any(hook => @arrangement.is_hanging(hook) and @at(hook).glass != @at(source).glass)
}

fn Scene.pendant_as_in(self, kept: Collection, hook: Hook) -> Pendant {
  claim is_in_place(result, hook, kept.arrangement) and result.glass == kept.at(hook)
  claim if @matches(kept, hook) { identical(result, @at(hook)) }
  claim if kept.arrangement.is_hanging(hook) { identical(result.thread, @at(hook).thread) }

  if @matches(kept, hook) { return @at(hook) }
  var changed = Pendant { ..@at(hook), glass: kept.at(hook) }
  put_in_place(edit changed, kept.arrangement, @sun)
  changed
}

fn put_in_place(edit it: Pendant, arranged: Arrangement, sun: F64) {
  claim is_in_place(it, old it.hook, arranged) and identical(it.glass, old it.glass)
  claim if arranged.is_hanging(it.hook) { identical(it.thread, old it.thread) }

  it.position = arranged.position(it.hook)
  if arranged.is_hanging(it.hook) {
    it.cast = it.cast_at(Pose.near(it.thread.angle(), sun))
  } else {
    it.thread.stop()
    it.cast = Cast.dark()
  }
}

// Slides a corner toward `target`. The dog feels the patches that cross her nose on the way.
pub fn Scene.move_corner(edit self, hook: Hook, index: Size, target: Corner) {
  claim has_missed_none(old @dog, @dog)
  claim @at(hook).glass.material == old @at(hook).glass.material
  claim every other: Hook { other == hook or identical(@at(other), old @at(other)) }
  claim if @arrangement.is_hanging(hook) {
    @at(hook).glass.cut == moved(old @at(hook).glass.cut, index, target)
  } else {
    identical(self, old self)
  }

  if not @arrangement.is_hanging(hook) { return }
  var recut = @at(hook).glass.cut
  recut.move_corner(index, target)
  @slide_to(hook, index, recut)
}

spec fn moved(shape: Cut, index: Size, target: Corner) -> Cut {
  var recut = shape
  recut.move_corner(index, target)
  recut
}

// Carries a glass as near as it can get to `target`, which is in centimeters.
pub fn Scene.carry_toward(edit self, hook: Hook, target: Point) {
  claim is_only_carried(old self, self, hook) and has_missed_none(old @dog, @dog)

  @carry_along(hook, way_toward(@at(hook).position, target, @arrangement.others(hook)))
}

// Carries a glass straight to a place, or as far as is free.
pub fn Scene.carry_straight(edit self, hook: Hook, to: Position) {
  claim is_only_carried(old self, self, hook) and has_missed_none(old @dog, @dog)

  @carry_along(hook, straight_way(@at(hook).position, to, @arrangement.others(hook)))
}

// Whether nothing about the glasses differs but where one hangs, and its light.
spec fn is_only_carried(before: Scene, after: Scene, hook: Hook) -> Bool {
  moves_no_other(before.arrangement, after.arrangement, hook)
    and after.arrangement.is_hanging(hook) == before.arrangement.is_hanging(hook)
    and after.at(hook).glass == before.at(hook).glass
    and identical(after.at(hook).thread, before.at(hook).thread)
    and every other: Hook {
      other == hook or identical(after.at(other), before.at(other))
    }
}

pub fn Scene.advance(edit self, seconds: F64) {
  // The light ends up where the glass and the sun are.
  claim identical(@sun, old @next_sun)
  claim every it in @pendants {
    if @arrangement.is_hanging(it.hook) { it.cast.pose == Pose.near(it.thread.angle(), @sun) }
  }

  // A patch that has arrived has stirred her, and light that lies still never does.
  claim has_missed_none(old @dog, @dog)
  claim if every i, pendant in @pendants { pendant.cast.pose == (old @pendants)[i].cast.pose } {
    identical(@dog, old @dog)
  }

  // Every stir so far has had its twitch.
  claim has_caught_up(old @twitches, @twitches, @dog.stirs)

  @sun = @next_sun
  for at, hook in Hook.all {
    invariant every i, pendant in @pendants {
      if i < at and @arrangement.is_hanging(pendant.hook) {
        pendant.cast.pose == Pose.near(pendant.thread.angle(), @sun)
      } else {
        identical(pendant, (old @pendants)[i])
      }
    }

    if not @arrangement.is_hanging(hook) { continue }
    spec before = @dog
    @pendants[Int(hook)].thread.advance(seconds)
    @sweep(hook, Pose.near(@at(hook).thread.angle(), @sun))
    proof arrivals_add_up(old @dog, before, @dog)
  }

  @twitches.advance(seconds, @dog.stirs)
}
