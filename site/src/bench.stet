// The panel where one pendant is looked at closely and worked on.
import browser
import icons { Icon }
import widgets/tabs
import ./commands { run }
import ./paint/pen { match_screen, pen_of }
import ./paint/slice
import ./play
import ./rules/pendant { Hook }

pub view Bench() {
  <aside class="bench" aria-label="The glass">
    <tabs.Tabs
      id="pendants"
      aria-label="Which glass"
      items={Hook.all}
      selected={play.chosen}
      on.select={run(:choose(value))}
    >
      view label(hook) { {hook.label} }
    </tabs.Tabs>
    <tabs.Panel id="pendants" class="pendant">
      <Spin/>
      <Slice/>
    </tabs.Panel>
  </aside>
}

view Spin() {
  <section>
    <div class="buttons">
      <button class="primary" on.click={run(:wind)}>
        <Icon name={icons.rotate_cw}/>"Wind it up"
      </button>
      <button on.click={run(:steady)}>"Steady"</button>
    </div>
    <p class="twist">"{play.motion.label}, with {play.turns.to_fixed(1)} turns of twist"</p>
  </section>
}

view Slice() {
  <section>
    <canvas
      id="slice"
      role="img"
      aria-label="A slice through the glass, from above"
      on.mount={await keep_painting(element)}
    ></canvas>
  </section>
}

fn keep_painting(canvas: HTMLCanvasElement) {
  loop {
    _ = await Window.next_frame()
    match_screen(canvas)
    slice.paint(pen_of(canvas), play.world.at(play.chosen), play.world.sun)
  }
}
