// A sunny window, with glass that twirls on threads and throws rainbows on a sleeping dog.
import icons { Icon }
import widgets/toasts
import widgets/tooltips
import ./bench { Bench }
import ./chimes { ChimesButton }
import ./commands { run }
import ./hand
import ./keys { Help }
import ./play
import ./room_view { Room }

view Page() {
  <main class="app dark" on.keydown={keys.press(event)}>
    <header class="title">
      <h1>"Rainbows on the Dog"</h1>
      <p>
        if hand.is_arranging {
          "Drag a glass to carry it to a new place."
        } else {
          "Drag a glass sideways to wind it up, then let go."
        }
      </p>
    </header>
    <div class="stage"><Room/></div>
    <RoomBar/>
    <Bench/>
    <toasts.ToastList/>
    <tooltips.Tooltips popup_class="tip"/>
  </main>
}

view RoomBar() {
  var shows_help = false

  <div class="room-bar">
    <p class="stirs">
      "Biscuit has stirred " <strong>{play.stirs.with_noun("time", "times")}</strong>
    </p>
    <label class="arrange">
      <input
        type="checkbox"
        role="switch"
        checked={hand.is_arranging}
        on.change={hand.set_arranging(checked)}
      />
      "Arrange"
    </label>
    <label class="sun" data-tip="Move the sun">
      <Icon name={icons.sun}/>
      <input
        type="range"
        aria-label="Move the sun"
        min="-25"
        max="25"
        value={play.sun_degrees}
        on.input={play.move_sun(value)}
      />
    </label>
    <button on.click={run(:wind_all)}><Icon name={icons.sparkles}/>"Wind them all"</button>
    <ChimesButton/>
    <button
      class="icon ghost"
      aria-label="Help"
      data-tip="Help and keys"
      on.click={@shows_help = true}
    >
      <Icon name={icons.circle_question_mark}/>
    </button>
    if @shows_help { <Help on.close={@shows_help = false}/> }
  </div>
}
