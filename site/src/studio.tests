// Two tabs take turns with the keys, and are compared with a plain model after every step.
import test_tabs { BrowserTab, css, open_tab }
import ./eye { lanes_in_plan }
import ./helpers { block, cell }

with test_tabs

type Step =
  | paint
  | start_erasing
  | lay_lane
  | start_sanding
  | lift
  | escape
  | undo
  | redo
  | clear
  | reload
  | switch_tabs

// With no more steps than this, the brush never reaches a wall.
type Steps = List<Step> where it.size <= 16

// The brush keeps to one row, so a market is just the columns of its walkers and of its lanes.
data Columns { walkers: List<Int> = [], lanes: Set<Int> = Set() }

data Desk {
  brush: Int = 0,
  wet: Columns? = none,
  past: List<Columns> = [],
  future: List<Columns> = [],
}

data Model { kept: Columns = Columns {}, here: Desk = Desk {}, there: Desk = Desk {} }

fn Model.keep(edit self, columns: Columns) {
  @kept = columns
  @there = Desk { brush: @there.brush }
}

fn Model.change(edit self, columns: Columns) {
  if columns == @kept { return }
  @here.past.push(@kept)
  @here.future = []
  @keep(columns)
}

fn Model.follow(edit self, step: Step) {
  // Clicking Clear takes the focus from the easel, which lifts the brush.
  if step is :paint | :lay_lane | :lift | :clear and @here.wet.take() is some(wet) { @change(wet) }
  brush = @here.brush
  match step {
    :paint => {
      if not @kept.walkers.has(brush) {
        @change(Columns { ..@kept, walkers: @kept.walkers + [brush] })
      }

      @here.brush += 1
    }
    :start_erasing => {
      @here.wet = Columns {
        ..@kept,
        walkers: @kept.walkers.filter(it => it < brush - 2 or it > brush + 1),
      }

      @here.brush -= 1
    }
    :lay_lane =>
      @change(Columns { ..@kept, lanes: @kept.lanes.union(Set.of([brush - 1, brush, brush + 1])) })
    :start_sanding => {
      @here.wet = Columns {
        ..@kept,
        lanes: @kept.lanes.filter(it => it < brush - 2 or it > brush + 1),
      }

      @here.brush -= 1
    }
    :lift | :escape => @here.wet = none
    :undo => if @here.wet.take() is none and @here.past.pop() is some(earlier) {
      @here.future.push(@kept)
      @keep(earlier)
    }
    :redo => if @here.wet is none and @here.future.pop() is some(later) {
      @here.past.push(@kept)
      @keep(later)
    }
    :clear => @change(Columns {})
    :reload => @here = Desk {}
    :switch_tabs => (@here, @there) = (@there, @here)
  }
}

// Space does one thing or the other, and Clear is disabled while the square looks empty.
fn Model.allows(self, step: Step) -> Bool {
  match step {
    :start_erasing | :start_sanding => @here.wet is none
    :lift => @here.wet is not none
    :clear => (@here.wet else @kept) != Columns {}
    else => true
  }
}

table keys_for(step: Step) -> List<Text> {
  :paint         => ["w", "enter", "right"]
  :start_erasing => ["e", "space", "left"]
  :lay_lane      => ["l", "enter"]
  :start_sanding => ["n", "space", "left"]
  :lift          => ["space"]
  :escape        => ["escape"]
  :undo          => ["ctrl+z"]
  :redo          => ["ctrl+shift+z"]
  else           => []
}

fn expect_to_show(tab: BrowserTab, desk: Desk, kept: Columns) {
  shown = desk.wet else kept
  expect tab.count(css(".walker")) == shown.walkers.size
  expect shown.walkers.all(column => tab.count(css(".visitor[cx='{column}']")) == 1)
  lanes = lanes_in_plan(tab, among: block(cell(-20, 12), cell(20, 12)))
  expect Set.of(lanes.map(it => it.column)) == shown.lanes
  expect tab.is_disabled("Undo") == desk.past.is_empty()
  expect tab.is_disabled("Redo") == desk.future.is_empty()
}

fn play(steps: [Step]) {
  var here = open_tab("/"), there = open_tab("/"), model = Model {}
  for step in steps {
    if not model.allows(step) { continue }
    model.follow(step)
    match step {
      :clear => here.click("Clear")
      :reload => here.reload()
      :switch_tabs => (here, there) = (there, here)
      else => for key in keys_for(step) { here.press_in(css("#easel"), key) }
    }

    expect_to_show(here, model.here, model.kept)
    expect_to_show(there, model.there, model.kept)
  }
}

// After these, there's something to erase, to turn back to sand, to undo and to redo.
const opening: List<Step> = [:paint, :paint, :lay_lane, :paint, :paint, :undo]

test "painting, Undo, Redo, Clear and reloads in two tabs agree with a plain model" (steps: Steps) {
  set_time_limit(120s)
  play(opening + steps)
}

test "each step agrees with the model in the middle of this tab's stroke, or of the other's" {
  set_time_limit(120s)
  stroke: List<Step> = each([:start_erasing], [:start_erasing, :switch_tabs])
  play(opening + stroke + [Step.all[each(0..Step.all.size)], :undo, :redo, :reload])
}

test "of two strokes that are under way at once, the first to be lifted is kept" {
  play(opening + [:start_erasing, :switch_tabs, :start_erasing, :lift, :switch_tabs, :paint, :undo])
}
