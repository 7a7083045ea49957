// Which glasses are hanging, and where.
import json { Json }
import ./pendant { Hook }
import ./position { Position }

// A glass keeps its place while it's in the drawer, though another may hang there meanwhile.
data Station { position: Position, is_hanging: Bool }

// The `where` is also tested as a saved arrangement is read.
pub type Arrangement { stations: List<Station> } where stations.size == 6 and are_apart(stations)

pub Arrangement is Json

fn are_apart(stations: [Station]) -> Bool {
  every i, a in stations {
    every j, b in stations {
      i == j or not a.is_hanging or not b.is_hanging or a.position.is_clear_of(b.position)
    }
  }
}

pub fn Arrangement.new() -> Arrangement {
  Arrangement {
    stations: Hook.all.map(hook => Station {
      position: hook.first_position(),
      is_hanging: Int(hook) < 3,
    }),
  }
}

pub fn Arrangement.position(self, hook: Hook) -> Position { @stations[Int(hook)].position }

pub fn Arrangement.is_hanging(self, hook: Hook) -> Bool { @stations[Int(hook)].is_hanging }

// Whether both have this glass in the same place, and both have it hanging or neither does.
pub fn Arrangement.agrees_on(self, other: Arrangement, hook: Hook) -> Bool {
  @position(hook) == other.position(hook) and @is_hanging(hook) == other.is_hanging(hook)
}

// Where every glass but this one is hanging.
pub fn Arrangement.others(self, hook: Hook) -> List<Position> {
  Hook.all.filter(other => other != hook and @is_hanging(other)).map(other => @position(other))
}

pub fn Arrangement.take_down(edit self, hook: Hook) { @stations[Int(hook)].is_hanging = false }

// If there's no room, it stays in the drawer.
pub fn Arrangement.hang_up(edit self, hook: Hook) {
  position = @position(hook).nearest_free(@others(hook)) else return
  @stations[Int(hook)] = Station { position, is_hanging: true }
}

// This does nothing if the glass is in the drawer, or the place isn't free.
pub fn Arrangement.move(edit self, hook: Hook, to: Position) {
  if @is_hanging(hook) and to.is_free(@others(hook)) { @stations[Int(hook)].position = to }
}
