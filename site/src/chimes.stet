// A soft note when the dog stirs, for those who turn it on.
import browser
import icons { Icon }
import ./play

// These are from one pentatonic scale, so they sound well together however fast they come.
const pitches = [523.25, 783.99, 659.25, 880.0, 587.33, 1046.5, 783.99]
const ring_seconds = 1.8

var is_on = false
var audio: AudioContext? = none

pub view ChimesButton() {
  <button
    class="icon ghost"
    aria-label="Chimes"
    data-tip="Chime when the dog stirs"
    aria-pressed={@is_on}
    on.click={toggle()}
  >
    <Icon name={if @is_on { icons.volume_2 } else { icons.volume_x }}/>
  </button>
}

// A browser allows sound only after a click or a key press, so this is where it's set up.
fn toggle() {
  if @audio is none and window.supports("AudioContext") { @audio = AudioContext() }
  @is_on = not @is_on
}

task ring {
  run while @is_on
  restart on play.stirs

  context = @audio else return
  now = context.current_time
  tone = OscillatorNode(context, frequency: pitches[play.stirs % pitches.size])
  volume = GainNode(context)
  volume.gain.set_value_at_time(0.0, now)
  volume.gain.linear_ramp_to_value_at_time(0.07, now + 0.008)
  volume.gain.exponential_ramp_to_value_at_time(0.0005, now + ring_seconds)
  tone.connect(volume)
  volume.connect(context.destination)
  tone.start(now)
  tone.stop(now + ring_seconds)
}
