// The captions under the picture.
import ./figure { Figure }
import ./ground { Cell }
import ./marks/lane { Lane }
import ./stroke { Stroke }

pub const welcome = "Sweep the brush across the sand to bring in the market."
pub const unreadable = "The saved market couldn't be opened, so this is a fresh square."
pub const caught_up = "This is the latest market, from another tab or visit."
pub const stranded = "This market can't be kept, since another tab has saved a different one."

const no_room = "There's no room there."
const outside = "That's outside the square. Paint on the sand between the walls."

// Each stall has a seller, who isn't counted as a visitor.
pub fn tally(figures: [Figure]) -> Text {
  stalls = figures.count(figure => figure.kind == :stall)
  visitors = figures.size - stalls
  "{stalls.with_noun("stall", "stalls")} · {visitors.with_noun("visitor", "visitors")}"
}

// Each brush says what it changed, or else why it changed nothing.
pub fn about(stroke: Stroke) -> Text {
  match stroke.work {
    :stalls(_) => about_figures(stroke, "stall", "stalls", "opened")
    :walkers(_) => about_figures(stroke, "walker", "walkers", "set off")
    :groups(_) => about_figures(stroke, "person", "people", "stopped to chat")
    :eraser(eraser) if eraser.erased > 0 =>
      "Rubbed out {eraser.erased.with_noun("figure", "figures")}."
    :eraser(_) => "There's nothing there to rub out. Aim for the feet."
    :lane(lane) => about_lane(lane, stroke.trail.cells)
    :sand(sand) if sand.has_rubbed_out => "Lane rubbed out."
    :sand(_) => "There's no lane there to rub out."
    :turn(:turned) => "Turned 1 seller."
    :turn(:stuck) => "That stall has no other side to face."
    :turn(:missed) => "There's no stall there to turn. Aim for the mat."
  }
}

fn about_figures(stroke: Stroke, one: Str, many: Str, did: Str) -> Text {
  // Shoppers come by themselves, so they aren't counted.
  placed = stroke.placed().count(figure => figure.kind != :shopper)
  skipped = stroke.skipped().size
  if placed == 0 and skipped == 0 {
    return if stroke.trail.cells.any(cell => cell.is_in_square()) { no_room } else { outside }
  }

  var sentences = List<Text>()
  if placed > 0 { sentences.push("{placed.with_noun(one, many)} {did}.") }
  if skipped > 0 {
    what = if stroke.mark() == :stalls {
      skipped.with_noun("stall", "stalls")
    } else {
      skipped.with_noun("person", "people")
    }

    sentences.push("Skipped {what} to leave a way through.")
  }

  sentences.join(" ")
}

fn about_lane(lane: Lane, trail: [Cell]) -> Text {
  // A stroke may turn sellers without laying a cell, but it can't clear a stall without one.
  if lane.new_cells > 0 or lane.sellers_turned > 0 {
    return "Lane laid."
      + also("Cleared", lane.stalls_cleared, "stall", "stalls")
      + also("Turned", lane.sellers_turned, "seller", "sellers")
  }

  // From just outside the wall, the brush still reaches in.
  reaches_the_square = trail.any(cell => not cell.surroundings().is_empty())
  if reaches_the_square { "There's a lane there already." } else { outside }
}

fn also(verb: Str, count: Int, one: Str, many: Str) -> Text {
  if count == 0 { "" } else { " {verb} {count.with_noun(one, many)}." }
}
