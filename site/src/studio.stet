// The sketch that's being painted, and the stroke that's under way.
import json { Json }
import router
import storage
import extra/undo { History }
import ./figure { Figure }
import ./ground { Cell }
import ./market { Market }
import ./remarks
import ./stroke { Mark, Stroke }

data Saved { figures: List<Figure> = [], lanes: List<Cell> = [] }
Saved is Json

fn Saved.market(self) -> Market? { Market.of(@figures, lanes: Set.of(@lanes)) }

// Only :unsent outlasts a crash. Until something is saved there, the page opens any market that an
// earlier version left in :local.
live saved = storage.slot(
  "market",
  Saved {},
  from_text: read_saved,
  area: :unsent,
  on.outside_change: follow_saved(),
)

live left_over = storage.slot("market", Saved {}, from_text: read_saved)
live has_saved = @saved.found is not none or @saved.is_unreadable
live is_unreadable = if @has_saved { @saved.is_unreadable } else { @left_over.is_unreadable }

// What storage held when this tab last read or wrote it.
var last_seen = @saved.found

pub var sketch = saved_market()
pub var remark: Text = if @is_unreadable { remarks.unreadable } else { remarks.welcome }
pub var brush_at: Cell? = none

// The stroke that has just been finished, for as long as its traces show.
var drying: Stroke? = none

// `before` is the sketch as it was when the stroke began. `pointer` is the one that's making it, if
// any, so whatever ends a stroke ends its press too.
data WetPaint { stroke: Stroke, before: Market, pointer: Int? }

var wet: WetPaint? = none
var history = History<Market>.new(max_steps: 200)

pub live is_painting = @wet is not none
pub live pointer = @wet?.pointer
pub live latest_stroke: Stroke? = if @wet is some(wet) { wet.stroke } else { @drying }
pub live can_undo = @history.can_undo()
pub live can_redo = @history.can_redo()

// Apart from a stroke that's under way, what's shown is what's saved. This is tried after every
// event of every page test.
tested claim @saved.has_failed or (@wet?.before else @sketch) == saved_market()

task guard_unsaved_work {
  run while @saved.has_failed or @is_painting

  await router.ask_before_leaving("Leave without saving?")
}

pub fn point_at(cell: Cell?) { @brush_at = cell }

pub fn begin_stroke(mark: Mark, start: Cell, by_pointer: Int? = none) {
  finish_stroke()
  stroke = Stroke(mark, start, Random.below(1 << 30))
  @wet = WetPaint { stroke, before: @sketch, pointer: by_pointer }
}

pub fn change_mark(mark: Mark) {
  if edit @wet is some(wet) { wet.stroke.change_mark(mark) }
}

pub fn sweep(to: Cell) {
  if edit @wet is some(wet) { wet.stroke.sweep(edit @sketch, to) }
}

pub fn finish_stroke() {
  claim after Stroke.finish returned _ { keep_change called }

  var paint = @wet.take() else return
  paint.stroke.finish(edit @sketch)
  @remark = remarks.about(paint.stroke)
  keep_change(paint.before)
  let_dry(paint.stroke)
}

action let_dry(stroke: Stroke) {
  restart if running

  @drying = stroke
  await sleep(2500ms)
  @drying = none
}

pub fn cancel_stroke() {
  paint = @wet.take() else return
  @sketch = paint.before
}

pub fn clear() {
  claim keep_change called

  finish_stroke()
  @remark = "The square is empty again. Undo brings the market back."
  keep_change(replace(edit @sketch, Market()))
}

// In the middle of a stroke, this takes back just that stroke.
pub fn step_back() {
  claim after History.undo returned true { save called }

  if @is_painting {
    cancel_stroke()
  } else if @history.undo(edit @sketch) {
    @remark = "Undone."
    save()
  }
}

pub fn step_forward() {
  claim after History.redo returned true { save called }

  if not @is_painting and @history.redo(edit @sketch) {
    @remark = "Redone."
    save()
  }
}

fn keep_change(before: Market) {
  claim after History.record returned _ { save called }

  if before == @sketch { return }
  @history.record(before)
  save()
}

// This never saves over a market that the tab hasn't shown. It looks in storage for itself, since
// the claims above can't be proved of code that calls a slot's `change` or `read_again`.
fn save() {
  if in_storage() is some(theirs) and theirs != @last_seen {
    if @saved.has_failed {
      @remark = remarks.stranded
    } else {
      @saved.set(theirs)
      follow_saved()
    }

    return
  }

  @saved.set(Saved { figures: @sketch.figures, lanes: @sketch.lanes.keys() })
  if not @saved.has_failed { @last_seen = @saved.found }
}

fn in_storage() -> Saved? { read_saved(try Storage.get(:unsent, "market")) }

// What's saved may have been edited by hand, so it's held to the rules like anything else. A slot
// keeps a copy of any text that's refused here.
fn read_saved(text: Str) -> Saved? {
  found = try json.try_decode<Saved>(text)
  if found.market() is none { none } else { found }
}

fn saved_market() -> Market {
  latest = if @has_saved { @saved.value } else { @left_over.value }
  latest.market() else panic("a market that breaks a rule was read or saved")
}

// Takes up what another tab has saved, or what has come back after a crash. The history is dropped,
// or else Undo would erase that.
fn follow_saved() {
  @wet = none
  @sketch = saved_market()
  @last_seen = @saved.found
  @history.clear()
  @remark = if @is_unreadable { remarks.unreadable } else { remarks.caught_up }
}
