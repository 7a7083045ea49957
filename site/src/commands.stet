// Everything that a button or a key can do to the glass.
import widgets/toasts
import ./hand
import ./play
import ./rules/cut { Shape }
import ./rules/pendant { Hook }
import ./rules/plane { Point }
import ./rules/pose { angle_of }
import ./rules/spectrum { Material }
import ./workshop

pub type Command =
  | choose(Hook)
  | wind
  | wind_all
  | steady
  | turn_clockwise(degrees: F64)
  | tickle
  | cut_as(Shape)
  | cut_as_mine
  | make_of(Material)
  | copy_to_all
  | nudge(corner: Size, by: Point)
  | carry(by: Point)
  | take_down
  | hang_up
  | undo
  | redo

pub fn run(command: Command) {
  if command is :copy_to_all and not play.can_copy { return }

  // A drag that went on would undo the command, or carry over to another pendant. But a copy
  // mustn't set a glass turning, so a hand that only winds or turns one keeps hold of it.
  if command is not :copy_to_all or hand.has_unfinished_step { hand.release() }

  match command {
    :choose(hook) => play.choose(hook)
    :wind => play.wind(play.chosen)
    :wind_all => for hook in Hook.all { play.wind(hook) }
    :steady => play.turn_to(play.angle())
    // An angle grows counterclockwise in the slice.
    :turn_clockwise(degrees) => play.turn_by(-degrees.to_radians())
    :tickle => tickle()
    :cut_as(shape) => workshop.change((edit it, hook) => it.cut_as(hook, shape))
    :cut_as_mine => workshop.change((edit it, hook) => it.cut_as_mine(hook))
    :make_of(material) => workshop.change((edit it, hook) => it.make_of(hook, material))
    :copy_to_all => workshop.change((edit it, hook) => it.copy_to_all(hook))
    :nudge(corner, by) => workshop.nudge_corner(corner, by)
    :carry(by) => {
      play.carry_by(by)
      workshop.finish_carry()
    }
    :take_down => workshop.change((edit it, hook) => it.arrangement.take_down(hook))
    :hang_up => hang_up()
    :undo => workshop.step_back()
    :redo => workshop.step_forward()
  }
}

fn hang_up() {
  workshop.change((edit it, hook) => it.arrangement.hang_up(hook))
  if not play.is_hanging { toasts.show("There's no room. Move a glass first.") }
}

fn tickle() {
  if not play.is_hanging { return }
  light = play.world.light_for_tickle(play.chosen) else {
    toasts.show("This cut can't reach the nose. Try moving a corner, or the sun.")
    return
  }

  play.turn_to(angle_of(light.pose.glass))
  if not light.has_rainbow_on_nose() {
    toasts.show("Only plain sunlight reaches her nose. Try another cut, or move the sun.")
  }
}
