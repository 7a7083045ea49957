// A piece of glass on its thread, with the light that it's casting.
import json { Json }
import ./cast { Cast }
import ./cut { Cut, Shape }
import ./pose { Pose }
import ./position { Across, High, Position }
import ./spectrum { Material }
import ./thread { Thread }

// Each glass has a hook of its own, which goes where it goes. The columns say how each begins.
pub table Hook | label: Str | across: Across | high: High | shape: Shape | material: Material {
  one          | "1"        | -62            | 160        | :kite        | :crystal
  two          | "2"        | 0              | 138        | :prism       | :crystal
  three        | "3"        | 62             | 168        | :wedge       | :crown
  four         | "4"        | 0              | 195        | :gem         | :diamond
  five         | "5"        | -35            | 100        | :drop        | :crystal
  six          | "6"        | 35             | 100        | :prism       | :crown
}

pub data Glass { cut: Cut, material: Material }
pub Glass is Json

pub data Pendant { hook: Hook, glass: Glass, position: Position, thread: Thread, cast: Cast }

// It's at its hook's first place, and has no light yet.
pub fn Pendant.new(hook: Hook, take glass: Glass, thread: Thread) -> Pendant {
  Pendant { hook, glass, position: hook.first_position(), thread, cast: Cast.dark() }
}

pub fn Hook.first_position(self) -> Position { Position { across: @across, high: @high } }

pub fn Hook.first_glass(self) -> Glass { Glass { cut: @shape.cut(), material: @material } }

// Works out the light that the glass would cast in this pose.
pub fn Pendant.cast_at(self, at: Pose) -> Cast {
  claim result.pose == at and is_cast_by(result, @glass, @position)

  Cast(@glass.cut, @glass.material, @position.in_room(), at)
}

// Whether this is the very light that a glass casts from a place, in that pose.
pub spec fn is_cast_by(light: Cast, glass: Glass, from: Position) -> Bool {
  identical(light, Cast(glass.cut, glass.material, from.in_room(), light.pose))
}
