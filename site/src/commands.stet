// The toolbar, and the keys that do the same things.
import icons { Icon }
import widgets/dialog { Dialog }
import widgets/shortcuts { Command }
import widgets/tooltips { Tooltips }
import ./brushes { Brush }
import ./demonstration
import ./download
import ./easel
import ./keyboard
import ./studio

type Order = undo | redo | clear | abandon | choose(Brush)

const keys: List<Command<Order>> = [
  Command { id: :undo, label: "Undo", keys: "mod+z" },
  Command { id: :redo, label: "Redo", keys: "mod+shift+z" },
  Command { id: :abandon, label: "Drop the stroke", keys: "escape" },
  Command { id: :choose(:by_pace), label: "Paint by pace", keys: "b" },
  Command { id: :choose(:stalls), label: "Paint stalls", keys: "s" },
  Command { id: :choose(:walkers), label: "Paint walkers", keys: "w" },
  Command { id: :choose(:groups), label: "Paint groups", keys: "g" },
  Command { id: :choose(:eraser), label: "Erase", keys: "e" },
  Command { id: :choose(:lane), label: "Paint lanes", keys: "l" },
  Command { id: :choose(:sand), label: "Turn lanes back to sand", keys: "n" },
  Command { id: :choose(:turn), label: "Turn a stall", keys: "t" },
]

var listener = shortcuts.Listener()

pub fn press(event: KeyEvent) { carry_out(@listener.press(event, keys) else return) }

fn carry_out(order: Order) {
  demonstration.stop()
  match order {
    :undo => studio.step_back()
    :redo => studio.step_forward()
    :clear => studio.clear()
    :abandon => easel.abandon()
    :choose(brush) => brushes.choose(brush)
  }
}

pub view Toolbar() {
  <div class="toolbar">
    <button
      class="ghost icon"
      aria-label="Undo"
      data-tip="Undo"
      disabled={not studio.can_undo}
      on.click={carry_out(:undo)}
    >
      <Icon name={icons.undo_2}/>
    </button>
    <button
      class="ghost icon"
      aria-label="Redo"
      data-tip="Redo"
      disabled={not studio.can_redo}
      on.click={carry_out(:redo)}
    >
      <Icon name={icons.redo_2}/>
    </button>
    <button class="ghost" disabled={studio.sketch.is_empty()} on.click={carry_out(:clear)}>
      "Clear"
    </button>
    <button
      class="demonstrate"
      on.click={
        if demonstration.play.running { demonstration.stop() } else { demonstration.play() }
      }
    >
      if demonstration.play.running { "Stop" } else { "Paint for me" }
    </button>
    <button class="primary" on.click={download.save_picture()}>"Save picture"</button>
    <Tooltips/>
  </div>
}

pub view KeyHelp() {
  var is_open = false

  <button class="link" on.click={@is_open = true}>"Paint with the keyboard"</button>
  if @is_open {
    <Dialog aria-label="Keys" on.close={@is_open = false}>
      <h2>"Keys"</h2>
      <p>"Tab to the picture. {keyboard.instructions}"</p>
      <shortcuts.Sheet commands={keys}/>
      <footer><button on.click={@is_open = false}>"Close"</button></footer>
    </Dialog>
  }
}
