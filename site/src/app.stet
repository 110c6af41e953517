import extra/undo { History }
import ./brushes { BrushPicker }
import ./commands { KeyHelp, Toolbar }
import ./easel { Easel }
import ./plan { Plan }
import ./remarks
import ./skies { SkyPicker }
import ./studio

// No handler moves through the history except by these functions, which each claim to save.
claim never uses History.record except [studio.keep_change]
claim never uses History.undo except [studio.step_back]
claim never uses History.redo except [studio.step_forward]

// A stroke that's dropped can't be brought back, so only Undo, Escape or an interruption may ask
// that.
claim never uses studio.cancel_stroke except [studio.step_back, easel.abandon]

view Page() {
  <main class="light" on.keydown={commands.press(event)}>
    <header>
      <hgroup>
        <h1>"Brush In Market Day"</h1>
        <p>"Monday at the Great Mosque, Djenné, Mali"</p>
      </hgroup>
      <Toolbar/>
    </header>
    <section class="sheet">
      <Easel/>
      <footer>
        <p id="remark" role="status">{studio.remark}</p>
        <p id="tally">{remarks.tally(studio.sketch.figures)}</p>
      </footer>
    </section>
    <aside>
      <BrushPicker/>
      <SkyPicker/>
      <Plan/>
      <KeyHelp/>
    </aside>
  </main>
}
