// The toolbar, and the keys that do the same things.
import icons { Icon }
import widgets/shortcuts { Command }
import widgets/tooltips { Tooltips }
import ./brushes { Brush }
import ./easel
import ./studio

type Shortcut = undo | redo | abandon | choose(Brush)

const keys: List<Command<Shortcut>> = [
  Command { id: :undo, label: "Undo", keys: "mod+z" },
  Command { id: :redo, label: "Redo", keys: "mod+shift+z" },
  Command { id: :abandon, label: "Drop the stroke", keys: "escape" },
  Command { id: :choose(:by_pace), label: "Paint by pace", keys: "b" },
  Command { id: :choose(:stalls), label: "Paint stalls", keys: "s" },
  Command { id: :choose(:walkers), label: "Paint walkers", keys: "w" },
  Command { id: :choose(:groups), label: "Paint groups", keys: "g" },
  Command { id: :choose(:eraser), label: "Erase", keys: "e" },
]

var listener = shortcuts.Listener()

pub fn press(event: KeyEvent) {
  shortcut = @listener.press(event, keys) else return
  match shortcut {
    :undo => studio.step_back()
    :redo => studio.step_forward()
    :abandon => easel.abandon()
    :choose(brush) => brushes.choose(brush)
  }
}

pub view Toolbar() {
  <div class="toolbar">
    <button
      class="ghost icon"
      aria-label="Undo"
      data-tip="Undo"
      disabled={not studio.can_undo}
      on.click={studio.step_back()}
    >
      <Icon name={icons.undo_2}/>
    </button>
    <button
      class="ghost icon"
      aria-label="Redo"
      data-tip="Redo"
      disabled={not studio.can_redo}
      on.click={studio.step_forward()}
    >
      <Icon name={icons.redo_2}/>
    </button>
    <button class="ghost" disabled={studio.sketch.figures.is_empty()} on.click={studio.clear()}>
      "Clear"
    </button>
    <Tooltips/>
  </div>
}
