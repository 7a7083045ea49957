// Everything that a button or a key can do to the glass.
import ./hand
import ./play
import ./rules/pendant { Hook }

pub type Command = choose(Hook) | wind | wind_all | steady

pub fn run(command: Command) {
  // A drag that went on would undo the command, or carry over to another pendant.
  hand.release()

  match command {
    :choose(hook) => play.choose(hook)
    :wind => play.wind(play.chosen)
    :wind_all => for hook in Hook.all { play.wind(hook) }
    :steady => play.place(play.angle())
  }
}
