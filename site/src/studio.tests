// Two tabs take turns with the keys, and are compared with a plain model after every step.
import test_tabs { BrowserTab, css, open_tab }

with test_tabs

type Step = paint | start_erasing | lift | escape | undo | redo | clear | reload | switch_tabs

// With no more steps than this, the brush never reaches a wall.
type Steps = List<Step> where it.size <= 16

// The brush keeps to one row, so a market is just the columns that its walkers stand in.
type Columns = List<Int>

data Desk {
  brush: Int = 0,
  wet: Columns? = none,
  past: List<Columns> = [],
  future: List<Columns> = [],
}

data Model { kept: Columns = [], here: Desk = Desk {}, there: Desk = Desk {} }

fn Model.keep(edit self, columns: Columns) {
  @kept = columns
  @there = Desk { brush: @there.brush }
}

fn Model.change(edit self, columns: Columns) {
  if columns == @kept { return }
  @here.past.push(@kept)
  @here.future = []
  @keep(columns)
}

fn Model.follow(edit self, step: Step) {
  // Clicking Clear takes the focus from the easel, which lifts the brush.
  if step is :paint | :lift | :clear and @here.wet.take() is some(wet) { @change(wet) }
  brush = @here.brush
  match step {
    :paint => {
      if not @kept.has(brush) { @change(@kept + [brush]) }
      @here.brush += 1
    }
    :start_erasing => {
      @here.wet = @kept.filter(column => column < brush - 2 or column > brush + 1)
      @here.brush -= 1
    }
    :lift | :escape => @here.wet = none
    :undo => if @here.wet.take() is none and @here.past.pop() is some(earlier) {
      @here.future.push(@kept)
      @keep(earlier)
    }
    :redo => if @here.wet is none and @here.future.pop() is some(later) {
      @here.past.push(@kept)
      @keep(later)
    }
    :clear => @change([])
    :reload => @here = Desk {}
    :switch_tabs => (@here, @there) = (@there, @here)
  }
}

// Space does one thing or the other, and Clear is disabled while the square looks empty.
fn Model.allows(self, step: Step) -> Bool {
  match step {
    :start_erasing => @here.wet is none
    :lift => @here.wet is not none
    :clear => not (@here.wet else @kept).is_empty()
    else => true
  }
}

table keys_for(step: Step) -> List<Text> {
  :paint         => ["w", "enter", "right"]
  :start_erasing => ["e", "space", "left"]
  :lift          => ["space"]
  :escape        => ["escape"]
  :undo          => ["ctrl+z"]
  :redo          => ["ctrl+shift+z"]
  else           => []
}

fn expect_to_show(tab: BrowserTab, desk: Desk, kept: Columns) {
  shown = desk.wet else kept
  expect tab.count(css(".walker")) == shown.size
  expect shown.all(column => tab.count(css(".visitor[cx='{column}']")) == 1)
  expect tab.is_disabled("Undo") == desk.past.is_empty()
  expect tab.is_disabled("Redo") == desk.future.is_empty()
}

fn play(steps: [Step]) {
  var here = open_tab("/"), there = open_tab("/"), model = Model {}
  for step in steps {
    if not model.allows(step) { continue }
    model.follow(step)
    match step {
      :clear => here.click("Clear")
      :reload => here.reload()
      :switch_tabs => (here, there) = (there, here)
      else => for key in keys_for(step) { here.press_in(css("#easel"), key) }
    }

    expect_to_show(here, model.here, model.kept)
    expect_to_show(there, model.there, model.kept)
  }
}

// After these, there's something to erase, something to undo and something to redo.
const opening: List<Step> = [:paint, :paint, :paint, :paint, :undo]

test "painting, Undo, Redo, Clear and reloads in two tabs agree with a plain model" (steps: Steps) {
  set_time_limit(120s)
  play(opening + steps)
}

test "each step agrees with the model in the middle of this tab's stroke, or of the other's" {
  set_time_limit(120s)
  stroke: List<Step> = each([:start_erasing], [:start_erasing, :switch_tabs])
  play(opening + stroke + [Step.all[each(0..Step.all.size)], :undo, :redo, :reload])
}

test "of two strokes that are under way at once, the first to be lifted is kept" {
  play(opening + [:start_erasing, :switch_tabs, :start_erasing, :lift, :switch_tabs, :paint, :undo])
}
