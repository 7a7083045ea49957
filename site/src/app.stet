// A sunny window, with glass that twirls on threads and throws rainbows on a sleeping dog.
import ./play
import ./room_view { Room }

view Page() {
  <main class="app dark">
    <section class="stage">
      <h1>"Rainbows on the Dog"</h1>
      <Room/>
      <p class="twist">"{play.motion.label}, with {play.turns.to_fixed(1)} turns of twist"</p>
      <p class="stirs">
        "Biscuit has stirred " <strong>{play.stirs.with_noun("time", "times")}</strong>
      </p>
    </section>
  </main>
}
