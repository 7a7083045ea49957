// Which glasses are hanging, and where.
import json { Json }
import ./pendant { Hook }
import ./position { Position, is_no_worse }

// A glass keeps its place while it's in the drawer, though another may hang there meanwhile.
data Station { position: Position, is_hanging: Bool }

// The `where` is also tested as a saved arrangement is read.
pub type Arrangement { stations: List<Station> } where stations.size == 6 and are_apart(stations)

pub Arrangement is Json

fn are_apart(stations: [Station]) -> Bool {
  every i, a in stations {
    every j, b in stations {
      i == j or not a.is_hanging or not b.is_hanging or a.position.is_clear_of(b.position)
    }
  }
}

pub fn Arrangement.new() -> Arrangement {
  Arrangement {
    stations: Hook.all.map(hook => Station {
      position: hook.first_position(),
      is_hanging: Int(hook) < 3,
    }),
  }
}

pub fn Arrangement.position(self, hook: Hook) -> Position { @stations[Int(hook)].position }

pub fn Arrangement.is_hanging(self, hook: Hook) -> Bool { @stations[Int(hook)].is_hanging }

// Whether both have this glass in the same place, and both have it hanging or neither does.
pub fn Arrangement.agrees_on(self, other: Arrangement, hook: Hook) -> Bool {
  @position(hook) == other.position(hook) and @is_hanging(hook) == other.is_hanging(hook)
}

// Where every glass but this one is hanging.
pub fn Arrangement.others(self, hook: Hook) -> List<Position> {
  claim every place: Position { place.is_free(result) == @has_room_at(hook, place) }

  Hook.all.filter(other => other != hook and @is_hanging(other)).map(other => @position(other))
}

pub fn Arrangement.take_down(edit self, hook: Hook) {
  claim not @is_hanging(hook) and @position(hook) == old @position(hook)
  claim moves_no_other(old self, self, hook)

  @stations[Int(hook)].is_hanging = false
}

// If there's no room, it stays in the drawer.
pub fn Arrangement.hang_up(edit self, hook: Hook) {
  claim if @is_hanging(hook) {
    every place: Position {
      if (old self).has_room_at(hook, place) {
        is_no_worse(old @position(hook), @position(hook), place)
      }
    }
  } else {
    self == old self and every place: Position { not @has_room_at(hook, place) }
  }

  claim moves_no_other(old self, self, hook)

  position = @position(hook).nearest_free(@others(hook)) else return
  @stations[Int(hook)] = Station { position, is_hanging: true }
}

// This does nothing if the glass is in the drawer, or the place isn't free.
pub fn Arrangement.move(edit self, hook: Hook, to: Position) {
  claim if old @is_hanging(hook) and (old self).has_room_at(hook, to) {
    @position(hook) == to and @is_hanging(hook)
  } else {
    self == old self
  }

  claim moves_no_other(old self, self, hook)

  if @is_hanging(hook) and to.is_free(@others(hook)) { @stations[Int(hook)].position = to }
}

// Whether a place is at least 50 cm from every hanging glass but this one.
pub spec fn Arrangement.has_room_at(self, hook: Hook, place: Position) -> Bool {
  every other: Hook {
    spec (right, up) = (place.across - @position(other).across, place.high - @position(other).high)
    other == hook or not @is_hanging(other) or right * right + up * up >= 50 * 50
  }
}

pub spec fn moves_no_other(before: Arrangement, after: Arrangement, hook: Hook) -> Bool {
  every other: Hook { other == hook or after.agrees_on(before, other) }
}

// This holds of any arrangement, however it was made or loaded.
pub proof fn hanging_glasses_keep_their_distance(arranged: Arrangement, hook: Hook) {
  spec place = arranged.position(hook)
  claim -75 <= place.across <= 75 and 100 <= place.high <= 200
  claim if arranged.is_hanging(hook) { arranged.has_room_at(hook, place) }
}
