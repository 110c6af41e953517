// The sketch that's being painted, and the stroke that's under way.
import ./ground { Cell }
import ./market { Market }
import ./remarks
import ./stroke { Mark, Stroke }

pub var sketch = Market()
pub var remark: Text = remarks.welcome

// `before` is the sketch as it was when the stroke began.
data WetPaint { stroke: Stroke, before: Market }

var wet: WetPaint? = none

pub live is_painting = @wet is not none

pub fn begin_stroke(mark: Mark, start: Cell) {
  finish_stroke()
  @wet = WetPaint { stroke: Stroke(mark, start, Random.below(1 << 30)), before: @sketch }
}

pub fn sweep(to: Cell) {
  if edit @wet is some(wet) { wet.stroke.sweep(edit @sketch, to) }
}

pub fn finish_stroke() {
  var paint = @wet.take() else return
  paint.stroke.finish(edit @sketch)
  @remark = remarks.about(paint.stroke)
}

pub fn cancel_stroke() {
  paint = @wet.take() else return
  @sketch = paint.before
}
