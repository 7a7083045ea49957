// The keyboard's shortcuts, and the help that lists them.
import widgets/dialog
import widgets/shortcuts { Keys }
import ./commands { Command, run }

const all: List<shortcuts.Command<Command>> = [
  shortcut("1", "Choose glass 1", :choose(:one)),
  shortcut("2", "Choose glass 2", :choose(:two)),
  shortcut("3", "Choose glass 3", :choose(:three)),
  shortcut("4", "Choose glass 4", :choose(:four)),
  shortcut("5", "Choose glass 5", :choose(:five)),
  shortcut("6", "Choose glass 6", :choose(:six)),
  shortcut("w", "Wind it up", :wind),
  shortcut("a", "Wind them all", :wind_all),
  shortcut("s", "Steady it", :steady),
  shortcut("e", "Turn it 1° clockwise", :turn_clockwise(1.0)),
  shortcut("q", "Turn it 1° counterclockwise", :turn_clockwise(-1.0)),
  shortcut("t", "Tickle the dog's nose", :tickle),
  shortcut("c", "Copy it to all the hanging glasses", :copy_to_all),
  shortcut("mod+z", "Undo a change", :undo),
  shortcut("mod+shift+z", "Redo a change", :redo),
]

var listener = shortcuts.Listener()

pub fn press(event: KeyEvent) {
  command = @listener.press(event, all) else return

  // Tickle's search takes longer than a key takes to repeat, so repeats would pile up behind it.
  if event.repeat and command is :tickle { return }
  run(command)
}

pub view Help(on.close) {
  <dialog.Dialog aria-label="Help" class="help" on.close={on.close()}>
    <h2>"A sunny window of your own"</h2>
    <p>
      "Seven colors of sunlight are traced through each glass. Violet bends the most, and is the "
      "first to be trapped inside. Biscuit stirs once for each patch that reaches her nose."
    </p>
    <p>
      "While Arrange is on, a drag carries a glass instead of winding it, and glasses stay 50 cm "
      "apart. Or tab to the room, and the arrows carry the chosen glass 5 cm. Take down puts a "
      "glass in the drawer, and Hang up brings it back."
    </p>
    <div>
      // A Sheet has a row for each key, so the row that six of them share is written here.
      <dl class="shortcuts">
        <div>
          <dt>"Choose a glass"</dt>
          <dd><shortcuts.KeyCaps keys="1"/>" to "<shortcuts.KeyCaps keys="6"/></dd>
        </div>
      </dl>
      <shortcuts.Sheet commands={all.filter(it => it.id is not :choose(_))}/>
    </div>
    <p>"To recut by keyboard, tab to the slice. Space picks a corner, and the arrows move it."</p>
    <button class="primary" on.click={on.close()}>"Back to the room"</button>
  </dialog.Dialog>
}

fn shortcut(take keys: Keys, label: Str, id: Command) -> shortcuts.Command<Command> {
  shortcuts.Command { id, label, keys }
}
