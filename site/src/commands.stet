// Everything that a button or a key can do to the glass.
import widgets/toasts
import ./arrows { Arrow }
import ./hand
import ./play
import ./rules/cut { Shape }
import ./rules/pendant { Hook }
import ./rules/pose { angle_of }
import ./rules/spectrum { Material }
import ./workshop

pub type Command =
  | choose(Hook)
  | wind
  | wind_all
  | steady
  | turn_clockwise(degrees: F64)
  | tickle
  | cut_as(Shape)
  | cut_as_mine
  | make_of(Material)
  | copy_to_all
  | nudge_corner(corner: Size, arrow: Arrow)
  | nudge_glass(Arrow)
  | take_down
  | hang_up
  | undo
  | redo

// `unfinished_step` is a drag that moves a corner or carries the glass.
type Drags = no_drag | unfinished_step | any_drag

// A drag that went on would undo the command, or carry over to another pendant. But a copy mustn't
// set a glass turning, so a hand that only winds or turns one keeps hold of it.
table drags_ended_by(command: Command, can_copy: Bool) -> Drags {
  :copy_to_all | false => :no_drag
  :copy_to_all | true  => :unfinished_step
  _            | _     => :any_drag
}

pub fn run(command: Command) {
  match drags_ended_by(command, play.can_copy) {
    :no_drag => {}
    :unfinished_step => if hand.has_unfinished_step { hand.release() }
    :any_drag => hand.release()
  }

  match command {
    :choose(hook) => play.choose(hook)
    :wind => play.wind(play.chosen)
    :wind_all => for hook in Hook.all { play.wind(hook) }
    :steady => play.turn_to(play.angle())
    // An angle grows counterclockwise in the slice.
    :turn_clockwise(degrees) => play.turn_by(-degrees.to_radians())
    :tickle => tickle()
    :cut_as(shape) => workshop.change((edit it, hook) => it.cut_as(hook, shape))
    :cut_as_mine => workshop.change((edit it, hook) => it.cut_as_mine(hook))
    :make_of(material) => workshop.change((edit it, hook) => it.make_of(hook, material))
    :copy_to_all => copy_to_all()
    :nudge_corner(corner, arrow) => workshop.nudge_corner(corner, arrow)
    :nudge_glass(arrow) => workshop.nudge_glass(arrow)
    :take_down => workshop.change((edit it, hook) => it.arrangement.take_down(hook))
    :hang_up => hang_up()
    :undo => workshop.step_back()
    :redo => workshop.step_forward()
  }
}

fn copy_to_all() {
  if play.can_copy { workshop.change((edit it, hook) => it.copy_to_all(hook)) }
}

fn hang_up() {
  workshop.change((edit it, hook) => it.arrangement.hang_up(hook))
  if not play.is_hanging { toasts.show("There's no room. Move a glass first.") }
}

fn tickle() {
  if not play.is_hanging { return }
  light = play.world.light_for_tickle(play.chosen) else {
    toasts.show("This cut can't reach the nose. Try moving a corner, or the sun.")
    return
  }

  play.turn_to(angle_of(light.pose.glass))
  if not light.has_rainbow_on_nose() {
    toasts.show("Only plain sunlight reaches her nose. Try another cut, or move the sun.")
  }
}
