// How large a glass is in the room's picture, and so what a press there catches.
import ./pendant { Hook, Pendant }
import ./plane { Point }

// A glass is drawn up to this far from its middle: to each side, up to its top and down to its tip.
pub const to_side = 42.0
pub const to_top = 50.0
pub const to_tip = 66.0

// A press may miss a glass by this much and still catch it. Sideways, that reaches halfway to the
// next glass when they're at their first places. Above it, the thread can be caught all the way up.
const side_margin = 17.0
const bottom_margin = 34.0

// The pendant that a press at this point of the picture would catch. One whose glass is under the
// press comes before any thread, and otherwise it's the nearest glass or thread that's in reach.
pub fn hook_under(pendants: [Pendant], press: Point) -> Hook? {
  var caught: Hook? = none, best = (true, F64.infinity(), 0.0)
  for pendant in pendants {
    offset = press - pendant.position.in_room().in_picture()
    if offset.x.abs() > to_side + side_margin or offset.y > to_tip + bottom_margin { continue }

    to_glass = max(offset.x.abs() - to_side, max(-to_top - offset.y, offset.y - to_tip))
    to_thread = if offset.y < 0.0 { offset.x.abs() } else { F64.infinity() }
    rank = (to_glass > 0.0, max(min(to_glass, to_thread), 0.0), offset.length())
    if rank < best { (caught, best) = (pendant.hook, rank) }
  }

  caught
}
