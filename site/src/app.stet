// A sunny window, with glass that twirls on threads and throws rainbows on a sleeping dog.
import ./room_view { Room }

view Page() {
  <main class="app dark">
    <section class="stage">
      <h1>"Rainbows on the Dog"</h1>
      <Room/>
    </section>
  </main>
}
