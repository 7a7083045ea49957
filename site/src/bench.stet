// The panel where one pendant is looked at closely and worked on.
import icons { Icon }
import widgets/tabs
import ./commands { run }
import ./play
import ./rules/cut { Shape }
import ./rules/ledger { Fate }
import ./rules/pendant { Hook }
import ./rules/spectrum { Material }
import ./slice_view { Slice }
import ./workshop

pub view Bench() {
  <aside class="bench" aria-label="The glass">
    <tabs.Tabs
      id="pendants"
      aria-label="Which glass"
      items={Hook.all}
      selected={play.chosen}
      on.select={run(:choose(value))}
    >
      view label(hook) {
        <b>{hook.label}</b>
        " "
        if play.world.arrangement.is_hanging(hook) {
          <small>"hanging"</small>
        } else {
          <small class="in-drawer">"drawer"</small>
        }
      }
    </tabs.Tabs>
    <tabs.Panel id="pendants" class="pendant">
      <Whereabouts/>
      <Spin/>
      <section><Slice/></section>
      <Cuts/>
      <Light/>
    </tabs.Panel>
  </aside>
}

view Whereabouts() {
  <div class="whereabouts">
    <div>
      <p class="place">"{play.position.across} cm across, {play.position.high} cm high"</p>
      <p class="own-stirs">
        "It has stirred her {play.stirs_by_chosen.with_noun("time", "times")}"
      </p>
    </div>
    <button
      class.primary={not play.is_hanging}
      on.click={run(if play.is_hanging { :take_down } else { :hang_up })}
    >
      if play.is_hanging { "Take down" } else { "Hang up" }
    </button>
  </div>
}

view Spin() {
  <section>
    <div class="buttons">
      <button class.primary={play.is_hanging} disabled={not play.is_hanging} on.click={run(:wind)}>
        <Icon name={icons.rotate_cw}/>"Wind it up"
      </button>
      <button data-tip="Stop it where it is" disabled={not play.is_hanging} on.click={run(:steady)}>
        "Steady"
      </button>
      <button
        data-tip="Rest a rainbow on the dog's nose"
        disabled={not play.is_hanging}
        on.click={run(:tickle)}
      >
        "Tickle"
      </button>
    </div>
    <p class="twist">
      if play.is_hanging {
        "{play.motion.label}, with {play.turns.to_fixed(1)} turns of twist"
      } else {
        "In the drawer"
      }
    </p>
  </section>
}

view Cuts() {
  <section>
    <div class="segmented" role="group" aria-label="Cut">
      for shape in Shape.all {
        <button
          aria-pressed={play.glass.cut == shape.cut()}
          disabled={not play.is_hanging}
          on.click={run(:cut_as(shape))}
        >
          {shape.label}
        </button>
      }
      <button
        data-tip="The last cut that you made by hand on this glass"
        data-tip-side="top"
        aria-pressed={workshop.mine == play.glass.cut}
        disabled={workshop.mine is none or not play.is_hanging}
        on.click={run(:cut_as_mine)}
      >
        "Mine"
      </button>
    </div>
    <div class="buttons">
      <div class="segmented" role="group" aria-label="Material">
        for material in Material.all {
          <button
            aria-pressed={play.glass.material == material}
            disabled={not play.is_hanging}
            on.click={run(:make_of(material))}
          >
            {material.label}
          </button>
        }
      </div>
      <button
        class="icon ghost"
        aria-label="Undo"
        data-tip="Undo"
        disabled={not workshop.can_undo}
        on.click={run(:undo)}
      >
        <Icon name={icons.undo_2}/>
      </button>
      <button
        class="icon ghost"
        aria-label="Redo"
        data-tip="Redo"
        disabled={not workshop.can_redo}
        on.click={run(:redo)}
      >
        <Icon name={icons.redo_2}/>
      </button>
    </div>
    <button
      data-tip="Give every other hanging glass this cut and material"
      disabled={not play.can_copy}
      on.click={run(:copy_to_all)}
    >
      "Copy to all"
    </button>
  </section>
}

view Light() {
  <section>
    <h2>"Where its light goes"</h2>
    if not play.is_hanging {
      <p>"No light reaches it in the drawer."</p>
      return
    }

    <div class="light-bar">
      for fate in Fate.all {
        <span class="fate-{fate.name}" style.width="{play.light.percent(fate)}%"></span>
      }
    </div>
    <ul class="fates">
      for fate in Fate.all {
        <li class="fate-{fate.name}">"{fate.label} " <b>"{play.light.percent(fate)}%"</b></li>
      }
    </ul>
  </section>
}
