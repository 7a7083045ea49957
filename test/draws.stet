// The glasses, places and suns that the scripts' trials are drawn from.
import random { Rng }
import /site/src/rules/cut { Corner, Shape }
import /site/src/rules/pendant { Glass, Hook }
import /site/src/rules/position { Position }
import /site/src/rules/spectrum { Material }

// A round of trials begins with some whose glass is at its first place. The rest hang it somewhere
// new. A longer search runs one round after another.
pub data Round { at_first_place: Int, somewhere_new: Int }

pub fn Round.size(self) -> Int { @at_first_place + @somewhere_new }

pub fn Round.hangs_somewhere_new(self, number: Int) -> Bool { number % @size() >= @at_first_place }

// Any fifteen numbers in a row give each ready-made cut in each material.
pub fn ready_made_glass(number: Int) -> Glass {
  Glass { cut: Shape.all[number % 5].cut(), material: Material.all[number % 3] }
}

// Which of a move's parts is drawn first. Either is as good, but they give different trials.
pub type Order = corner_first | target_first

// The ready-made glass of this number, after `moves` moves of a corner.
pub fn hand_made_glass(edit rng: Rng, number: Int, moves: Int, order: Order) -> Glass {
  var glass = ready_made_glass(number)
  count = glass.cut.corners.size
  for _ in 0..moves {
    early = if order is :corner_first { some(rng.below(count)) } else { none }
    target = Corner { x: rng.below(201) - 100, y: rng.below(201) - 100 }
    glass.cut.move_corner(early else rng.below(count), target)
  }

  glass
}

// One of the three that hang on a first visit.
pub fn hanging_hook(edit rng: Rng) -> Hook { Hook.all[rng.below(3)] }

pub fn position(edit rng: Rng, leftmost: Int = -75) -> Position {
  Position { across: leftmost + rng.below(76 - leftmost), high: 100 + rng.below(101) }
}

// A setting of the sun's slider.
pub fn sun_degrees(edit rng: Rng) -> Int { rng.below(51) - 25 }
