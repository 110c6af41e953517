// The captions under the picture.
import ./figure { Figure }
import ./stroke { Stroke }

pub const welcome = "Sweep the brush across the sand to bring in the market."
pub const unreadable = "The saved market couldn't be opened, so this is a fresh square."
pub const caught_up = "This is the latest market, from another tab or visit."
pub const stranded = "This market can't be kept, since another tab has saved a different one."

// Each stall has a seller, who isn't counted as a visitor.
pub fn tally(figures: [Figure]) -> Text {
  stalls = figures.count(figure => figure.kind == :stall)
  visitors = figures.size - stalls
  "{stalls.with_noun("stall", "stalls")} · {visitors.with_noun("visitor", "visitors")}"
}

pub fn about(stroke: Stroke) -> Text {
  sentences = [what_changed(stroke), what_was_skipped(stroke)].filter_map(sentence => sentence)
  if sentences.is_empty() { why_nothing_changed(stroke) } else { sentences.join(" ") }
}

fn what_changed(stroke: Stroke) -> Text? {
  count = match stroke.work {
    :eraser(eraser) => eraser.erased
    :lane(lane) => lane.new_cells + lane.sellers_turned
    :sand(sand) => if sand.has_rubbed_out { 1 } else { 0 }
    :turn(outcome) => if outcome == :turned { 1 } else { 0 }
    else => stroke.placed().count(figure => figure.kind != :shopper)
  }

  if count == 0 { return none }
  match stroke.work {
    :stalls(_) => "{count.with_noun("stall", "stalls")} opened."
    :walkers(_) => "{count.with_noun("walker", "walkers")} set off."
    :groups(_) => "{count} people stopped to chat."
    :eraser(_) => "Rubbed out {count.with_noun("figure", "figures")}."
    :lane(lane) => "Lane laid."
      + also("Cleared", lane.stalls_cleared, "stall", "stalls")
      + also("Turned", lane.sellers_turned, "seller", "sellers")
    :sand(_) => "Lane rubbed out."
    :turn(_) => "Turned 1 seller."
  }
}

fn also(verb: Str, count: Int, one: Str, many: Str) -> Text {
  if count == 0 { "" } else { " {verb} {count.with_noun(one, many)}." }
}

fn what_was_skipped(stroke: Stroke) -> Text? {
  count = stroke.skipped().size
  if count == 0 { return none }
  what = if stroke.mark() == :stalls {
    count.with_noun("stall", "stalls")
  } else {
    count.with_noun("person", "people")
  }

  "Skipped {what} to leave a way through."
}

fn why_nothing_changed(stroke: Stroke) -> Text {
  if stroke.mark() == :eraser { return "There's nothing there to rub out. Aim for the feet." }
  if stroke.mark() == :sand { return "There's no lane there to rub out." }
  if stroke.work is :turn(:stuck) { return "That stall has no other side to face." }
  if stroke.mark() == :turn { return "There's no stall there to turn. Aim for the mat." }
  if stroke.mark() == :lane and stroke.trail.cells.any(cell => not cell.surroundings().is_empty()) {
    return "There's a lane there already."
  }

  if stroke.trail.cells.any(cell => cell.is_in_square()) { return "There's no room there." }
  "That's outside the square. Paint on the sand between the walls."
}
