// The sketch that's being painted, and the stroke that's under way.
import extra/undo
import ./ground { Cell }
import ./market { Market }
import ./remarks
import ./stroke { Mark, Stroke }

pub var sketch = Market()
pub var remark: Text = remarks.welcome

// `before` is the sketch as it was when the stroke began.
data WetPaint { stroke: Stroke, before: Market }

var wet: WetPaint? = none
var history = undo.History<Market>.new(max_steps: 200)

pub live is_painting = @wet is not none
pub live can_undo = @history.can_undo()
pub live can_redo = @history.can_redo()

pub fn begin_stroke(mark: Mark, start: Cell) {
  finish_stroke()
  @wet = WetPaint { stroke: Stroke(mark, start, Random.below(1 << 30)), before: @sketch }
}

pub fn sweep(to: Cell) {
  if edit @wet is some(wet) { wet.stroke.sweep(edit @sketch, to) }
}

pub fn finish_stroke() {
  var paint = @wet.take() else return
  paint.stroke.finish(edit @sketch)
  @remark = remarks.about(paint.stroke)
  keep_change(paint.before)
}

pub fn cancel_stroke() {
  paint = @wet.take() else return
  @sketch = paint.before
}

pub fn clear() {
  cancel_stroke()
  keep_change(replace(edit @sketch, Market()))
  @remark = "The square is empty again. Undo brings the market back."
}

// In the middle of a stroke, this takes back just that stroke.
pub fn step_back() {
  if @is_painting { cancel_stroke() } else if @history.undo(edit @sketch) { @remark = "Undone." }
}

pub fn step_forward() {
  cancel_stroke()
  if @history.redo(edit @sketch) { @remark = "Redone." }
}

fn keep_change(before: Market) {
  if before == @sketch { return }
  @history.record(before)
}
