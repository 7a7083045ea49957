// The scene that's on the page, and the things that a person can do to it.
import ./rules/collection { Collection }
import ./rules/cut { Corner }
import ./rules/ledger { Ledger }
import ./rules/pendant { Hook, Pendant }
import ./rules/plane { Point }
import ./rules/position { Position }
import ./rules/scene { Scene }
import ./rules/thread { Thread }
import ./saved

// The sun is set in degrees to the right of the window's middle, so its light goes the other way.
const first_sun = -20

pub var sun_degrees = first_sun

pub var world =
  Scene(Hook.all.map(first_pendant), saved.collection.arrangement, F64(-first_sun).to_radians())

// The controls all act on this pendant.
pub var chosen = Hook.two

pub live stirs = @world.dog.stirs
pub live stirs_by_chosen = @world.dog.stirs_by(@chosen)
pub live glass = @world.at(@chosen).glass
pub live is_hanging = @world.arrangement.is_hanging(@chosen)
pub live can_copy = @world.can_copy(@chosen)
pub live position = @world.at(@chosen).position
pub live light = Ledger(@world.at(@chosen).cast.traced)
pub live motion = @world.at(@chosen).thread.motion()
pub live turns = @world.at(@chosen).thread.turns().abs().round_to(1)

// The glass is already turning when the page opens, unless the person prefers less motion.
fn first_pendant(hook: Hook) -> Pendant {
  (degrees, twist) =
    [(84.0, -0.6), (256.0, 0.45), (240.0, 0.8), (20.0, -0.5), (140.0, 0.7), (70.0, -0.4)][Int(hook)]
  is_calm = Window.matches_media("(prefers-reduced-motion: reduce)")
  Pendant(
    hook,
    saved.collection.at(hook),
    Thread(degrees.to_radians(), turns: if is_calm { 0.0 } else { twist }),
  )
}

pub fn advance(seconds: F64) { @world.advance(seconds) }

pub fn move_sun(degrees: Int) {
  @sun_degrees = degrees
  @world.move_sun(F64(-degrees).to_radians())
}

pub fn choose(hook: Hook) { @chosen = hook }

pub fn take_on(kept: Collection) { @world.take_on(kept) }

pub fn move_corner(index: Size, target: Corner) { @world.move_corner(@chosen, index, target) }

pub fn carry_toward(target: Point) { @world.carry_toward(@chosen, target) }

// `by` is in centimeters, to the right and up.
pub fn carry_by(by: Point) {
  @world.carry_straight(@chosen, Position.near(@position.point() + by))
}

pub fn angle() -> F64 { @world.at(@chosen).thread.angle() }

pub fn hold(goal: F64) { @world.change_thread(@chosen, (edit it) => it.hold(goal)) }

pub fn wind(hook: Hook) { @world.change_thread(hook, (edit it) => it.wind()) }

pub fn turn_to(goal: F64) { @world.change_thread(@chosen, (edit it) => it.turn_to(goal)) }

pub fn turn_by(by: F64) { @world.change_thread(@chosen, (edit it) => it.turn_by(by)) }

pub fn let_go() { @world.change_thread(@chosen, (edit it) => it.let_go()) }
