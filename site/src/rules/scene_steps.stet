// The steps by which the scene's light follows a turn, a carry or a moving corner. The dog is told
// at each one, so she feels a patch that only crosses her nose on the way.
part of scene

// Takes one pendant's light through all that has happened to it since the last frame.
fn Scene.sweep(edit self, hook: Hook, goal: Pose) {
  proved require @arrangement.is_hanging(hook)
  claim @arrangement == old @arrangement
  claim @at(hook).cast.pose == goal and is_only_recast(old @pendants, @pendants, hook)
  claim has_missed_none(old @dog, @dog)
  claim if old @at(hook).cast.pose == goal { identical(@dog, old @dog) }

  casts = casts_toward(@at(hook), goal)
  spec way = casts
  for at, next in take casts {
    invariant @at(hook).cast.pose == end_of(old @at(hook).cast.pose, way[..at])
    invariant has_missed_none(old @dog, @dog)

    spec before = @dog
    @show(hook, next)
    proof arrivals_add_up(old @dog, before, @dog)
  }
}

// Moves one glass's light on, by no more than 1.2°.
fn Scene.show(edit self, hook: Hook, take next: Cast) {
  proved require @arrangement.is_hanging(hook)
  proved require is_cast_by(next, @at(hook).glass, @at(hook).position)
  proved require ticks_between(@at(hook).cast.pose, next.pose) <= 120
  claim identical(@at(hook).cast, next) and is_only_recast(old @pendants, @pendants, hook)
  claim has_felt(old @dog, @dog, @pendants)

  @pendants[Int(hook)].cast = next
  tell(edit @dog, @pendants)
}

// Whether nothing differs but one pendant's light.
spec fn is_only_recast(before: [Pendant], after: [Pendant], hook: Hook) -> Bool {
  after.size == before.size and every i, pendant in after {
    if i == Int(hook) {
      identical(pendant, Pendant { ..before[i], cast: pendant.cast })
    } else {
      identical(pendant, before[i])
    }
  }
}

// The dog feels the light from every place on the way.
fn Scene.carry_along(edit self, hook: Hook, places: [Position]) {
  proved require is_free_way(@at(hook).position, places, @arrangement.others(hook))
  claim is_only_carried(old self, self, hook) and has_missed_none(old @dog, @dog)
  claim if @arrangement.is_hanging(hook) {
    @at(hook).position == (places.last() else old @at(hook).position)
  } else {
    identical(self, old self)
  }

  if not @arrangement.is_hanging(hook) { return }
  for at, next in places {
    invariant is_only_carried(old self, self, hook) and has_missed_none(old @dog, @dog)
    invariant @at(hook).position == if at == 0 { old @at(hook).position } else { places[at - 1] }

    spec before = @dog
    @step_to(hook, next)
    proof arrivals_add_up(old @dog, before, @dog)
  }
}

fn Scene.step_to(edit self, hook: Hook, next: Position) {
  proved require @arrangement.is_hanging(hook) and @arrangement.has_room_at(hook, next)
  proved require are_neighbors(@at(hook).position, next)
  claim @at(hook).position == next and is_only_carried(old self, self, hook)
  claim has_felt(old @dog, @dog, @pendants)

  @arrangement.move(hook, next)
  edit carried = @pendants[Int(hook)]
  carried.position = next
  carried.cast = carried.cast_at(carried.cast.pose)
  tell(edit @dog, @pendants)
}

// Slides one corner to where `recut` has it. The dog feels the light all along the way.
fn Scene.slide_to(edit self, hook: Hook, index: Size, take recut: Cut) {
  proved require @arrangement.is_hanging(hook)
  claim has_missed_none(old @dog, @dog)
  claim @arrangement == old @arrangement
  claim @at(hook).glass == Glass { cut: recut, material: old @at(hook).glass.material }
  claim every other: Hook { other == hook or identical(@at(other), old @at(other)) }

  var passing = copy @pendants
  for light in take casts_while_sliding(@at(hook), index, recut.corners[index]) {
    invariant has_missed_none(old @dog, @dog)

    spec before = @dog
    passing[Int(hook)].cast = light
    tell(edit @dog, passing)
    proof arrivals_add_up(old @dog, before, @dog)
  }

  spec before = @dog
  edit pendant = @pendants[Int(hook)]
  pendant.glass.cut = recut
  pendant.cast = pendant.cast_at(pendant.cast.pose)
  tell(edit @dog, @pendants)
  proof arrivals_add_up(old @dog, before, @dog)
}
